// A display for a projector, which follows the chair's tab and has no controls.
import ../rules/meeting { Meeting }
import ../state
import ../words { reason_for, wait_for }
import ./kinds { KindIcon }
import ./speaker { NowSpeaking }
import ./timeline { Timeline }
import ./top_bar { TimeLeft, TopicTimeLeft }

const names_shown = 5

pub view Room() {
  <main class="dark">
    match state.meeting {
      none => <h1 class="notice">"The meeting hasn't begun."</h1>
      some(meeting) if meeting.is_over => <h1 class="notice">"The meeting has ended."</h1>
      some(meeting) => <Display meeting={meeting}/>
    }
  </main>
}

view Display(meeting: Meeting) {
  live shown = state.slots.first_items(min(state.queue.size, names_shown)).list()

  <header>
    <h1>{meeting.floor.topic}</h1>
    <TopicTimeLeft topic={meeting.floor.topic}/>
    <TimeLeft meeting={meeting}/>
  </header>
  <div class="floor"><NowSpeaking meeting={meeting}/></div>
  <section>
    <h2 class="eyebrow muted">"Who speaks next"</h2>
    <ol class="queue">
      for slot in @shown key slot.place.turn.hand.number {
        <li class="kind-{slot.place.turn.kind.name}">
          <b>{slot.place.turn.hand.person}</b>
          <span class="wait muted">{wait_for(slot, state.elapsed)}</span>
          <small>
            <KindIcon kind={slot.place.turn.kind}/>{reason_for(slot.place, meeting.floor)}
          </small>
        </li>
      }
    </ol>
    if not state.is_any_hand_up {
      <p class="muted">"Raise a hand to join the queue."</p>
    } else if state.queue.is_empty() {
      <p class="muted">"No hands are up on this topic. Raise one to join the queue."</p>
    }
    if state.queue.size > names_shown {
      <p class="muted">"and {state.queue.size - names_shown} more"</p>
    }
  </section>
  <footer><Timeline meeting={meeting} slots={state.slots} periods={state.periods}/></footer>
}
