// The queue, with the reason for each place.
import icons { Icon }
import ../rules/queue { Place }
import ../state
import ../words { reason_for }
import ./kinds { KindIcon }

pub view QueueList() {
  <section class="panel" tabindex="-1" aria-label="Queue">
    <h2 class="eyebrow muted">"Queue"</h2>
    if state.queue.is_empty() {
      <p class="nobody">"No hands are up. Tap a name when one rises."</p>
    }
    <ol class="queue">
      for i, place in state.queue key place.turn.hand.number {
        <Row place={place} position={i + 1}/>
      }
    </ol>
  </section>
}

view Row(place: Place, position: Int) {
  live hand = place.turn.hand
  live whose = "{@hand.person}'s {@hand.kind.label.lower_ascii()}"

  <li class="kind-{place.turn.kind.name}">
    <button
      class="plain call"
      aria-label="Start {@whose}"
      on.click={state.click(event, :call(@hand))}
    >
      <span class="position">"{position}"</span>
      <span class="who">
        <b>{@hand.person}</b>
        <small class="reason"><KindIcon kind={place.turn.kind}/>{reason_for(place)}</small>
      </span>
    </button>
    <button
      class="ghost icon"
      aria-label="Lower {@whose}"
      data-tip="Lower this hand"
      on.click={state.click(event, :lower(@hand))}
    >
      <Icon name={icons.x}/>
    </button>
  </li>
}
