// A plan's topics, which can be added, removed and put in order.
import icons { Icon }
import extra/sortable { Sortable }

// The form keeps what's `typed`, so that it can add a topic that was never entered.
pub view AgendaField(edit topics: List<Text>, edit typed: Text, on.add) {
  <div class="agenda">
    <label for="topic">"Topics"</label>
    if not @topics.is_empty() {
      <Sortable
        items={@topics}
        id={topic => topic}
        name={topic => topic}
        label="Agenda"
        on.move={value.apply(edit @topics, topic => topic)}
      >
        view row(topic) {
          <span class="topic">{topic}</span>
          <button
            type="button"
            class="ghost icon small"
            aria-label="Remove {topic}"
            on.click={@topics.retain(other => other != topic)}
          >
            <Icon name={icons.x}/>
          </button>
        }
      </Sortable>
    }
    <div class="adding">
      <input
        id="topic"
        placeholder="Add a topic, if there are several"
        value={edit @typed}
        on.keydown.enter.prevent={on.add()}
      />
      <button type="button" disabled={@typed.is_blank()} on.click={on.add()}>"Add"</button>
    </div>
  </div>
}
