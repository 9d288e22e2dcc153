// Every hand that's up: the queue and the parked hands, with the reason for each place and
// where time runs out, and then those left behind.
import icons { Icon }
import ../rules/hand_list { Outlook, Row, outlook, topics_ahead, topics_behind }
import ../rules/meeting { Meeting }
import ../state
import ../words { heading_for, margin_for, name_of, reason_in, wait_in }
import ./kinds { KindIcon }

pub view QueueList(meeting: Meeting) {
  live ahead = topics_ahead(meeting, state.slots, state.periods)
  live behind = topics_behind(meeting, state.left_behind)

  <section class="panel" tabindex="-1" aria-label="Queue">
    <Heading outlook={outlook(meeting, state.slots, state.periods, state.left_behind)}/>
    if state.queue.is_empty() {
      scope = if state.is_any_hand_up { " on this topic" } else { "" }
      <p class="nobody">"No hands are up{scope}. Tap a name when one rises."</p>
    }
    for group in @ahead {
      if not group.is_current { <h3 class="eyebrow muted">"Parked for {group.topic}"</h3> }
      <ol class={if group.is_current { "queue" } else { "parked" }}>
        for i, row in group.rows key row.hand().number {
          if i == group.runs_out_at { <li class="runs-out eyebrow">"Time runs out"</li> }
          <HandRow row={row} reason={reason_in(row, meeting.floor)}/>
        }
      </ol>
    }
    for group in @behind {
      <div class="left-on">
        <h3 class="eyebrow muted">"Left on {group.topic}"</h3>
        <button
          class="outlined small"
          aria-label="Bring here: {group.topic}"
          disabled={not group.can_bring}
          on.click={state.click(event, :bring(group.topic))}
        >
          "Bring here"
        </button>
      </div>
      <ol class="left">
        for row in group.rows key row.hand().number {
          <HandRow row={row} reason={reason_in(row, meeting.floor)}/>
        }
      </ol>
    }
  </section>
}

view Heading(outlook: Outlook) {
  <div class="outlook">
    <h2>{heading_for(outlook)}</h2>
    if margin_for(outlook) is some(margin) { <p>{margin}</p> }
    if outlook.left_behind > 0 {
      <p class="behind">"{outlook.left_behind.with_noun("hand", "hands")} left behind"</p>
    }
  </div>
}

view HandRow(row: Row, reason: Text) {
  live hand = row.hand()
  live name = name_of(row)
  live wait = wait_in(row, state.elapsed)

  <li class="kind-{row.kind().name}" class.misfit={row.is_misfit()}>
    <button
      class="plain call"
      disabled={row is not :queued(_, _)}
      aria-label="Start {@name}"
      aria-description={if @wait is some(wait) { "{reason}, {wait}" } else { reason }}
      on.click={state.click(event, :call(@hand))}
    >
      <span class="position">
        if row is :queued(_, position) { "{position}" } else { <Icon name={icons.bookmark}/> }
      </span>
      <span class="who">
        <b>{@hand.person}</b>
        <small class="reason"><KindIcon kind={row.kind()}/>{reason}</small>
      </span>
      if @wait is some(wait) { <small class="wait">{wait}</small> }
    </button>
    <button
      class="ghost icon"
      aria-label="Lower {@name}"
      data-tip="Lower this hand"
      on.click={state.click(event, :lower(@hand))}
    >
      <Icon name={icons.x}/>
    </button>
  </li>
}
