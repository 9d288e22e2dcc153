// The whole meeting as one strip: the speeches so far, then the forecast, and the deadline.
import ../rules/forecast { Slot }
import ../rules/hands { Turn }
import ../rules/meeting { Meeting }
import ../state
import ../words { minutes_and_seconds }

pub view Timeline(meeting: Meeting, slots: List<Slot>) {
  live deadline = meeting.plan.seconds()
  live end = slots.last().map(slot => slot.start + slot.length) else state.elapsed
  live span = if meeting.is_over { max(@end, 1) } else { max(@end, @deadline) }

  <div class="timeline" role="img" aria-label="Timeline of the speakers">
    for speech in meeting.floor.speeches(state.elapsed) key speech.turn.hand.number {
      <Block
        class="spoken"
        turn={speech.turn}
        start={speech.start}
        length={speech.length}
        span={@span}
      />
    }
    for slot in slots key slot.place.turn.hand.number {
      <Block
        class="expected"
        turn={slot.place.turn}
        start={slot.start}
        length={slot.length}
        span={@span}
      />
    }
    if @span > @deadline {
      <div class="overtime" style.left="{percent(@deadline, @span)}%"></div>
    }
    if not meeting.is_over {
      <div class="needle" style.left="{percent(state.elapsed, @span)}%"></div>
    }
  </div>
}

view Block(turn: Turn, start: Int, length: Int, span: Int, ...div) {
  <div
    class="block kind-{turn.kind.name}"
    style.left="{percent(start, span)}%"
    style.width="{percent(length, span)}%"
    data-tip="{turn.hand.person} · {turn.kind.label} · {minutes_and_seconds(length)}"
    ...
  >
    <span>{turn.hand.person}</span>
  </div>
}

fn percent(seconds: Int, span: Int) -> F64 { F64(seconds) * 100.0 / F64(span) }
