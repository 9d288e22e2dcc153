// A plan's topics, which can be added, removed, put in order and given minutes.
import icons { Icon }
import extra/sortable { Sortable }
import ../rules/plan { Plan }
import ../rules/ranges
import ./number_field { NumberField }

// The form keeps what's `typed`, so that it can add a topic that was never entered.
pub view AgendaField(edit plan: Plan, edit typed: Text, on.add) {
  live share = @plan.blank_share()
  live total = @plan.total_minutes(@plan.topics)

  <div class="agenda">
    <label for="topic">"Topics"</label>
    if not @plan.topics.is_empty() {
      <Sortable
        items={@plan.topics}
        id={topic => topic}
        name={topic => topic}
        label="Agenda"
        on.move={value.apply(edit @plan.topics, topic => topic)}
      >
        view row(topic) {
          <span class="topic">{topic}</span>
          <span class="minutes input">
            <NumberField
              aria-label="Minutes for {topic}"
              placeholder={@share.map(it => "{it}")}
              number={@plan.topic_minutes.get(topic)}
              range={ranges.minutes}
              may_be_blank={true}
              on.change={@plan.set_minutes(topic, value)}
              on.clear={@plan.set_minutes(topic, none)}
            />
            <span>"min"</span>
          </span>
          <button
            type="button"
            class="ghost icon small"
            aria-label="Remove {topic}"
            on.click={@plan.set_topics(@plan.topics.filter(other => other != topic))}
          >
            <Icon name={icons.x}/>
          </button>
        }
      </Sortable>
    }
    <div class="adding">
      <input
        id="topic"
        placeholder="Add a topic, if there are several"
        value={edit @typed}
        on.keydown.enter.prevent={on.add()}
      />
      <button type="button" disabled={@typed.is_blank()} on.click={on.add()}>"Add"</button>
    </div>
    if @share is some(minutes) {
      <small class="share muted">
        "Each blank topic gets {minutes.with_noun("minute", "minutes")}."
      </small>
    } else if not @plan.topics.is_empty() and not @plan.is_timed() {
      <small class="muted">"Give a topic minutes, and the others share the rest."</small>
    }
    if @total > @plan.minutes {
      <p class="alert warning" role="alert">
        "The topics total {@total.with_commas()} minutes, "
        "and the meeting has {@plan.minutes.with_commas()}."
      </p>
    }
  </div>
}
