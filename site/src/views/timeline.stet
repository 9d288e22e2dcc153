// The whole meeting as one strip: the speeches so far, then the forecast, and the deadlines.
import widgets/list_keys
import ../rules/floor { Speech }
import ../rules/forecast { Period, Slot, without_overlaps }
import ../rules/hands { Turn }
import ../rules/meeting { Meeting }
import ../state
import ../words { minutes_and_seconds }

data Stretch { turn: Turn, start: Int, length: Int, is_spoken: Bool }

fn spoken(speech: Speech) -> Stretch {
  Stretch { turn: speech.turn, start: speech.start, length: speech.length, is_spoken: true }
}

fn expected(slot: Slot) -> Stretch {
  Stretch { turn: slot.place.turn, start: slot.start, length: slot.length, is_spoken: false }
}

pub view Timeline(meeting: Meeting, slots: List<Slot>, periods: List<Period>) {
  live deadline = meeting.plan.seconds()
  live drawn = without_overlaps(slots, periods)
  live end = @drawn.last().map(slot => slot.start + slot.length) else state.elapsed
  live span = if meeting.is_over { max(@end, 1) } else { max(@end, @deadline) }
  live stretches = meeting.floor.speeches(state.elapsed).map(spoken) + @drawn.map(expected)

  // Tab stops at just this turn, and the arrows reach the others.
  var focused: Size = 0
  live tab_stop = if @focused < @stretches.size { @focused } else { 0 }

  fn move_focus(key: KeyEvent, from: Size) {
    move = list_keys.move_for(key.key, :row) else return
    to = list_keys.item_after(move, from, @stretches.size, :stop, _ => true) else return
    key.prevent_default()
    Window.focus("turn-{to}")
  }

  <div class="timeline" role="group" aria-label="Timeline of the speakers">
    for i, stretch in @stretches key stretch.turn.hand.number {
      <Block
        stretch={stretch}
        span={@span}
        id="turn-{i}"
        tabindex={if i == @tab_stop { 0 } else { -1 }}
        on.focus={@focused = i}
        on.keydown={move_focus(event, i)}
      />
    }
    if @span > @deadline {
      <div class="overtime" style.left="{percent(@deadline, @span)}%"></div>
    }
    for i, period in periods {
      from = if i == 0 { 0 } else { periods[i - 1].end }
      <div
        class="topic-end"
        style.left="{percent(from, @span)}%"
        style.width="{percent(period.end - from, @span)}%"
        role="img"
        aria-label="{period.topic} ends at {minutes_and_seconds(period.end)}"
      >
        <span>{period.topic}</span>
      </div>
    }
    if not meeting.is_over {
      <div class="needle" style.left="{percent(state.elapsed, @span)}%"></div>
    }
  </div>
}

view Block(stretch: Stretch, span: Int, ...div) {
  live turn = stretch.turn
  live tip = "{@turn.hand.person} · {@turn.kind.label} · {minutes_and_seconds(stretch.length)}"

  <div
    class="block kind-{@turn.kind.name}"
    class.spoken={stretch.is_spoken}
    class.expected={not stretch.is_spoken}
    style.left="{percent(stretch.start, span)}%"
    style.width="{percent(stretch.length, span)}%"
    role="img"
    aria-label={@tip}
    data-tip={@tip}
    ...
  >
    <span>{@turn.hand.person}</span>
  </div>
}

fn percent(seconds: Int, span: Int) -> F64 { F64(seconds) * 100.0 / F64(span) }
