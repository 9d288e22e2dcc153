// The fields of a plan, for setting a meeting up or changing it later.
import widgets/combobox
import ../rules/names { distinct_names }
import ../rules/plan { Plan }
import ../rules/ranges
import ./agenda_field { AgendaField }
import ./number_field { NumberField }

// The children are the form's buttons.
pub view PlanForm(edit plan: Plan, on.submit, children: view()) {
  var was_sent = false
  var typed_topic = ""

  fn add_topic() {
    @plan.set_topics(distinct_names(@plan.topics + [@typed_topic]))
    @typed_topic = ""
  }

  fn submit() {
    add_topic()
    @was_sent = true
    if @plan.people.is_empty() { return Window.focus("people") }
    on.submit()
  }

  <form on.submit={submit()}>
    <label>"Meeting" <input placeholder="Today's discussion" value={edit @plan.title}/></label>
    <div class="group">
      <label for="people">"People"</label>
      <combobox.MultiSelect
        id="people"
        placeholder="Type or paste names"
        allows_custom={true}
        options={[]}
        chosen={@plan.people.map(name => combobox.Option { value: name, label: name })}
        on.change={@plan.people = distinct_names(value.map(option => option.value))}
      />
      if @was_sent and @plan.people.is_empty() {
        <small class="danger" role="alert">"Add at least one name."</small>
      } else {
        <small class="muted">"Put commas between names, and give namesakes an initial."</small>
      }
    </div>
    <AgendaField plan={edit @plan} typed={edit @typed_topic} on.add={add_topic()}/>
    <div class="numbers">
      <label>
        "Minutes in all"
        <NumberField
          number={@plan.minutes}
          range={ranges.minutes}
          on.change={@plan.minutes = value}
        />
      </label>
      <label>
        "Replies in a row"
        <NumberField
          number={@plan.reply_limit}
          range={ranges.reply_limit}
          on.change={@plan.reply_limit = value}
        />
      </label>
      <label>
        "Seconds for a point"
        <NumberField
          number={@plan.point_seconds}
          range={ranges.allowance}
          on.change={@plan.point_seconds = value}
        />
      </label>
      <label>
        "Seconds for a reply"
        <NumberField
          number={@plan.reply_seconds}
          range={ranges.allowance}
          on.change={@plan.reply_seconds = value}
        />
      </label>
    </div>
    <footer>children()</footer>
  </form>
}
