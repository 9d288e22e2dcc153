// The fields of a plan, for setting a meeting up or changing it later.
import widgets/combobox
import ../rules/plan { Plan, distinct_names }
import ./agenda_field { AgendaField }

// The children are the form's buttons.
pub view PlanForm(edit plan: Plan, on.submit, children: view()) {
  var was_sent = false
  var typed_topic = ""

  fn add_topic() {
    @plan.set_topics(distinct_names(@plan.topics + [@typed_topic]))
    @typed_topic = ""
  }

  fn submit() {
    add_topic()
    @was_sent = true
    if @plan.people.is_empty() { return Window.focus("people") }
    on.submit()
  }

  <form on.submit={submit()}>
    <label>"Meeting" <input placeholder="Today's discussion" value={edit @plan.title}/></label>
    <div class="group">
      <label for="people">"People"</label>
      <combobox.MultiSelect
        id="people"
        placeholder="Type or paste names"
        allows_custom={true}
        options={[]}
        chosen={@plan.people.map(name => combobox.Option { value: name, label: name })}
        on.change={@plan.people = distinct_names(value.map(option => option.value))}
      />
      if @was_sent and @plan.people.is_empty() {
        <small class="danger" role="alert">"Add at least one name."</small>
      } else {
        <small class="muted">"Put commas between names, and give namesakes an initial."</small>
      }
    </div>
    <AgendaField plan={edit @plan} typed={edit @typed_topic} on.add={add_topic()}/>
    <div class="numbers">
      <label>"Minutes in all" <input inputmode="numeric" value={edit @plan.minutes}/></label>
      <label>"Replies in a row" <input inputmode="numeric" value={edit @plan.reply_limit}/></label>
      <label>
        "Seconds for a point" <input inputmode="numeric" value={edit @plan.point_seconds}/>
      </label>
      <label>
        "Seconds for a reply" <input inputmode="numeric" value={edit @plan.reply_seconds}/>
      </label>
    </div>
    <footer>children()</footer>
  </form>
}
