// The queue and the parked hands, with the reason for each place and the point where time runs out.
import icons { Icon }
import ../rules/forecast { Slot, point_length_to_fit }
import ../rules/meeting { Meeting }
import ../state
import ../words { minutes_and_seconds, reason_for, wait_for }
import ./kinds { KindIcon }

pub view QueueList(meeting: Meeting) {
  live first_misfit = state.slots.find_where(slot => slot.fit != :fits)

  <section class="panel" tabindex="-1" aria-label="Queue">
    <Outlook slots={state.slots} deadline={meeting.plan.seconds()}/>
    if state.queue.is_empty() {
      <p class="nobody">"No hands are up. Tap a name when one rises."</p>
    }
    for topic in meeting.plan.topics {
      if not state.slots.any(slot => slot.place.turn.hand.topic == topic) { continue }
      is_parked = topic != meeting.floor.topic
      if is_parked { <h3 class="eyebrow muted">"Parked for {topic}"</h3> }
      <ol class={if is_parked { "parked" } else { "queue" }}>
        for i, slot in state.slots key slot.place.turn.hand.number {
          if slot.place.turn.hand.topic != topic { continue }
          if i == @first_misfit { <li class="cutoff eyebrow">"Time runs out"</li> }
          <Row slot={slot} position={i + 1} is_parked={is_parked}/>
        }
      </ol>
    }
  </section>
}

view Outlook(slots: List<Slot>, deadline: Int) {
  live fitting = slots.count(slot => slot.fit == :fits)

  <div class="outlook">
    if slots.last() is some(last) {
      if @fitting == slots.size {
        <h2>"Everyone will fit"</h2>
        <p>"{minutes_and_seconds(deadline - last.start - last.length)} to spare"</p>
      } else {
        <h2>"{@fitting} of {slots.size.with_noun("hand", "hands")} will fit"</h2>
        if point_length_to_fit(slots, deadline) is some(length) {
          <p>"All would, at {minutes_and_seconds(length)} a point"</p>
        }
      }
    } else {
      <h2>"The queue is empty"</h2>
    }
  </div>
}

view Row(slot: Slot, position: Int, is_parked: Bool) {
  live turn = slot.place.turn
  live whose = "{@turn.hand.person}'s "
    + if is_parked { "point on {@turn.hand.topic}" } else { @turn.hand.kind.label.lower_ascii() }

  <li class="kind-{@turn.kind.name}" class.misfit={slot.fit != :fits}>
    <button
      class="plain call"
      disabled={is_parked}
      aria-label="Start {@whose}"
      aria-description="{reason_for(slot.place)}, {wait_for(slot, state.elapsed)}"
      on.click={state.click(event, :call(@turn.hand))}
    >
      <span class="position">
        if is_parked { <Icon name={icons.bookmark}/> } else { "{position}" }
      </span>
      <span class="who">
        <b>{@turn.hand.person}</b>
        <small class="reason"><KindIcon kind={@turn.kind}/>{reason_for(slot.place)}</small>
      </span>
      <small class="wait">{wait_for(slot, state.elapsed)}</small>
    </button>
    <button
      class="ghost icon"
      aria-label="Lower {@whose}"
      data-tip="Lower this hand"
      on.click={state.click(event, :lower(@turn.hand))}
    >
      <Icon name={icons.x}/>
    </button>
  </li>
}
