// The first screen, which explains the page and asks who is in the room.
import icons { Icon }
import ../rules/meeting { Meeting }
import ../sample { sample_meeting }
import ../state
import ./kinds { KindIcon }
import ./plan_form { PlanForm }

pub view Setup() {
  var plan = state.draft

  task remember_draft {
    restart on @plan

    if @plan != state.draft { state.keep_draft(@plan) }
  }

  // Each change is saved as it's made, so there's nothing here for another tab's to overwrite.
  task follow_other_tabs {
    restart on state.draft

    @plan = state.draft
  }

  action open_floor() {
    skip if running

    // This lets the task above save the form's last change.
    await next_draw()
    state.open(Meeting(@plan))
  }

  <main>
    if state.is_save_unreadable {
      <p class="alert warning" role="alert">
        "The saved meeting couldn't be read, so it hasn't been opened. You can start a new one."
      </p>
    }
    <div class="pitch">
      <h1>"Who speaks " <em>"next?"</em></h1>
      <p class="lead">
        "Tap a name when a hand goes up, and again when they start talking. "
        "The queue keeps itself fair, and tells you who will fit before time runs out."
      </p>
      <ul>
        <li class="kind-point">
          <span><KindIcon kind={:point}/></span>
          <p><b>"New voices go first."</b>" After them, the earlier hand wins."</p>
        </li>
        <li class="kind-reply">
          <span><KindIcon kind={:reply}/></span>
          <p><b>"Direct replies jump the queue,"</b>" until they reach your limit."</p>
        </li>
        <li class="kind-procedure">
          <span><KindIcon kind={:procedure}/></span>
          <p><b>"Procedural questions"</b>" come before everything else."</p>
        </li>
      </ul>
      <button class="outlined" on.click={state.open(sample_meeting(Clock.now()))}>
        <Icon name={icons.play}/>"Try a sample meeting"
      </button>
      if state.can_redo {
        <button class="ghost" on.click={state.redo()}>
          <Icon name={icons.redo_2}/>"Back to the meeting"
        </button>
      }
    </div>
    <div class="panel">
      <PlanForm plan={edit @plan} on.submit={open_floor()}>
        <small class="muted">"Nothing leaves this browser."</small>
        <button class="primary">"Open the floor" <Icon name={icons.arrow_right}/></button>
      </PlanForm>
    </div>
  </main>
}
