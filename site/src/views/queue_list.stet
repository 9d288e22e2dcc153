// Every hand that's up: the queue and the parked hands, with the reason for each place and
// where time runs out, and then those left behind.
import icons { Icon }
import ../rules/forecast { Period, Slot, point_length_to_fit }
import ../rules/hands { Turn }
import ../rules/meeting { Meeting }
import ../state
import ../words { minutes_and_seconds, reason_for, wait_for }
import ./kinds { KindIcon }

pub view QueueList(meeting: Meeting) {
  live is_timed = meeting.plan.is_timed()

  <section class="panel" tabindex="-1" aria-label="Queue">
    <Outlook
      slots={state.slots}
      left={state.left_behind.size}
      deadline={meeting.plan.seconds()}
      period={state.periods.first()}
    />
    if state.queue.is_empty() {
      scope = if state.is_any_hand_up { " on this topic" } else { "" }
      <p class="nobody">"No hands are up{scope}. Tap a name when one rises."</p>
    }
    for topic in meeting.plan.topics {
      if not state.slots.any(slot => slot.place.turn.hand.topic == topic) { continue }
      is_parked = topic != meeting.floor.topic
      first_misfit = state.slots.find_where(slot => {
        slot.fit != :fits and (slot.place.turn.hand.topic == topic or not @is_timed)
      })

      if is_parked { <h3 class="eyebrow muted">"Parked for {topic}"</h3> }
      <ol class={if is_parked { "parked" } else { "queue" }}>
        for i, slot in state.slots key slot.place.turn.hand.number {
          if slot.place.turn.hand.topic != topic { continue }
          if i == first_misfit { <li class="runs-out eyebrow">"Time runs out"</li> }
          <Row
            turn={slot.place.turn}
            reason={reason_for(slot.place, meeting.floor)}
            slot={slot}
            position={if is_parked { none } else { i + 1 }}
          />
        }
      </ol>
    }
    for topic in meeting.plan.topics {
      hands = state.left_behind.filter(hand => hand.topic == topic)
      if hands.is_empty() { continue }
      <div class="left-on">
        <h3 class="eyebrow muted">"Left on {topic}"</h3>
        <button
          class="outlined small"
          aria-label="Bring here: {topic}"
          disabled={not meeting.can_bring(topic)}
          on.click={state.click(event, :bring(topic))}
        >
          "Bring here"
        </button>
      </div>
      <ol class="left">
        for hand in hands {
          // Whether a reply is direct, held or cut off is only known once it's back in a queue.
          label = if hand.kind == :reply { "Reply" } else { hand.kind.label }
          obstacle = if meeting.floor.has_room_for(hand) { "" } else { " · already has one here" }
          <Row turn={Turn { hand, kind: hand.kind }} reason="{label}{obstacle}"/>
        }
      </ol>
    }
  </section>
}

// The period is the current topic's, if the meeting is timed.
view Outlook(slots: List<Slot>, left: Int, deadline: Int, period: Period?) {
  live fitting = slots.count(slot => slot.fit == :fits)

  <div class="outlook">
    <h2>
      if slots.is_empty() {
        if left > 0 { "This topic's queue is empty" } else { "The queue is empty" }
      } else if @fitting == slots.size {
        if left > 0 { "The rest will fit" } else { "Everyone will fit" }
      } else {
        "{@fitting} of {slots.size.with_noun("hand", "hands")} will fit"
      }
    </h2>
    if period is some(here) {
      queued = slots.filter(slot => slot.place.turn.hand.topic == here.topic)
      <Margin slots={queued} deadline={here.end} scope=" on {here.topic}"/>
    } else {
      <Margin slots={slots} deadline={deadline} scope=""/>
    }
    if left > 0 {
      <p class="behind">"{left.with_noun("hand", "hands")} left behind"</p>
    }
  </div>
}

// How much time these hands leave over, or else what would let them all in.
view Margin(slots: List<Slot>, deadline: Int, scope: Text) {
  last = slots.last() else return
  spare = deadline - last.start - last.length

  if spare >= 0 {
    <p>"{minutes_and_seconds(spare)} to spare{scope}"</p>
  } else if point_length_to_fit(slots, deadline) is some(length) {
    <p>"All{scope} would, at {minutes_and_seconds(length)} a point"</p>
  }
}

// Only a hand in the queue has a position, and one that's left behind has no slot either.
view Row(turn: Turn, reason: Text, slot: Slot? = none, position: Int? = none) {
  live hand = turn.hand
  live wait = slot.map(it => wait_for(it, state.elapsed))
  live whose = "{@hand.person}'s "
    + if position is none {
      "{@hand.kind.noun} on {@hand.topic}"
    } else {
      @hand.kind.label.lower_ascii()
    }

  <li class="kind-{turn.kind.name}" class.misfit={slot is some(it) and it.fit != :fits}>
    <button
      class="plain call"
      disabled={position is none}
      aria-label="Start {@whose}"
      aria-description={if @wait is some(wait) { "{reason}, {wait}" } else { reason }}
      on.click={state.click(event, :call(@hand))}
    >
      <span class="position">
        if position is some(number) { "{number}" } else { <Icon name={icons.bookmark}/> }
      </span>
      <span class="who">
        <b>{@hand.person}</b>
        <small class="reason"><KindIcon kind={turn.kind}/>{reason}</small>
      </span>
      if @wait is some(wait) { <small class="wait">{wait}</small> }
    </button>
    <button
      class="ghost icon"
      aria-label="Lower {@whose}"
      data-tip="Lower this hand"
      on.click={state.click(event, :lower(@hand))}
    >
      <Icon name={icons.x}/>
    </button>
  </li>
}
