// Who has the floor and for how long, with the button that hands it on.
import icons { Icon }
import ../rules/chains { chain_length, debate_in }
import ../rules/meeting { Meeting }
import ../state
import ../words { minutes_and_seconds }

pub view SpeakerCard(meeting: Meeting) {
  <section aria-label="The floor">
    <NowSpeaking meeting={meeting}/>
    <div class="buttons">
      <button
        class="next"
        disabled={state.next_tap is none}
        on.click={if state.next_tap is some(tap) { state.click(event, tap) }}
      >
        <Icon
          name={if state.next_tap is some(:move_to(_)) { icons.arrow_right } else { icons.mic }}
        />
        <span>
          match state.next_tap {
            some(:call(hand)) => "Next: {hand.person}"
            some(:move_to(topic)) => "Next topic: {topic}"
            else => if state.is_any_hand_up { "Nobody on this topic" } else { "Nobody is waiting" }
          }
        </span>
      </button>
      <button disabled={meeting.floor.speaker is none} on.click={state.tap(:finish)}>
        "Finish"
      </button>
    </div>
  </section>
}

pub view NowSpeaking(meeting: Meeting) {
  live replies = chain_length(debate_in(meeting.floor.turns()))
  live speech = meeting.floor.speaker?.speech_until(state.elapsed)
  live length = @speech?.length else 0
  live allowance = meeting.plan.allowance(@speech?.turn.kind else :point)

  <div class="now" class.over={@length > @allowance} class.open={@speech is none}>
    <p class="eyebrow">
      if @speech is some(speech) { {speech.turn.kind.label} } else { "Nobody is speaking" }
    </p>
    <p class="chain">"Replies: {@replies} of {meeting.plan.reply_limit}"</p>
    <h2 aria-live="polite">{@speech?.turn.hand.person else "The floor is open"}</h2>
    if @speech is not none {
      <p class="length">
        <b>{minutes_and_seconds(@length)}</b>" of {minutes_and_seconds(@allowance)}"
      </p>
    }
    <div class="bar"><div style.width="{min(@length * 100 / @allowance, 100)}%"></div></div>
  </div>
}
