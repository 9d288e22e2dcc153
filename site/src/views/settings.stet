// Changes the plan of a meeting that's under way, as when someone comes late or more time is found.
import widgets/dialog
import ../rules/meeting { Meeting }
import ../rules/merging { merged_plans }
import ../state
import ./plan_form { PlanForm }

pub view Settings(meeting: Meeting, on.close) {
  var plan = meeting.plan
  var base = meeting.plan
  live missing = meeting.missing_from(@plan)

  // Save would otherwise put back whatever another tab has changed since this opened.
  task follow_other_tabs {
    restart on meeting.plan

    @plan = merged_plans(@base, @plan, meeting.plan)
    @base = meeting.plan
  }

  fn save() {
    if @missing is not none { return }
    state.tap(:replan(@plan))
    on.close()
  }

  // With an AlertDialog, a stray tap outside doesn't throw away what has been typed.
  <dialog.AlertDialog class="settings" aria-label="People, topics and time" on.close={on.close()}>
    <h2>"People, topics and time"</h2>
    <PlanForm plan={edit @plan} on.submit={save()}>
      if @missing is some(name) {
        <p class="danger" role="alert">"“{name}” already has a hand or a turn, and has to stay."</p>
      }
      <button type="button" on.click={on.close()}>"Cancel"</button>
      <button class="primary" disabled={@missing is not none}>"Save"</button>
    </PlanForm>
  </dialog.AlertDialog>
}
