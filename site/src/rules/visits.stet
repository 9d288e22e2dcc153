// Which topic each second on the meeting's clock counts to. Only the moves are recorded, so the
// current topic's time needs no ticks, and Undo gives it back to the old topic by forgetting one.
import json { Json }
import ./hands { Seconds }

// A stay on a topic, from the end of the one before until the meeting moved on.
pub data Visit is Json { topic: Text, end: Seconds }

// The topic that this second counts to. Those since the last move count to the current one.
pub spec fn topic_at(second: Int, visits: [Visit], current: Text) -> Text {
  visits.first_where(visit => second < visit.end)?.topic else current
}

// How many of the seconds before `now` count to this topic.
pub fn seconds_on(topic: Text, visits: [Visit], current: Text, now: Seconds) -> Seconds {
  claim result == range_list(0, now).count(second => topic_at(second, visits, current) == topic)

  var used = 0, counted = 0
  for i, visit in visits {
    // The seconds that have been counted are just those of the visits so far.
    invariant 0 <= counted <= now and every done in visits[..i] { min(done.end, now) <= counted }
    invariant used == range_list(0, counted).count(it => topic_at(it, visits, current) == topic)

    // A device's clock can be put back to before a move.
    end = max(counted, min(visit.end, now))
    proof counts_stay(topic, visits, current, counted, end, visit.topic)
    if visit.topic == topic { used += end - counted }
    counted = end
  }

  proof counts_stay(topic, visits, current, counted, now, current)
  if current == topic { used + now - counted } else { used }
}

// A run of seconds on one topic adds its length to that topic, and nothing to any other.
proof fn counts_stay(topic: Text, visits: [Visit], current: Text, from: Size, to: Size, on: Text) {
  require from <= to and every second in from..to { topic_at(second, visits, current) == on }
  claim range_list(0, to).count(it => topic_at(it, visits, current) == topic)
    == range_list(0, from).count(it => topic_at(it, visits, current) == topic)
      + (if on == topic { to - from } else { 0 })

  if from < to { counts_stay(topic, visits, current, from, to - 1, on) }
}

// Records a move away from `current`. If the device's clock has been put back, the seconds that it
// will read again go to the next topic too.
pub fn end_visit(edit visits: List<Visit>, current: Text, now: Seconds) {
  claim every second: Int {
    every next: Text {
      topic_at(second, visits, next)
        == if second < now { topic_at(second, old visits, current) } else { next }
    }
  }

  visits = visits.map(visit => Visit { ..visit, end: min(visit.end, now) })
  visits.push(Visit { topic: current, end: now })
}

test "a clock that's put back leaves no topic with less than nothing" {
  var visits: List<Visit> = []
  end_visit(edit visits, "Rent", 300)
  expect ["Rent", "Roof"].map(topic => seconds_on(topic, visits, "Roof", 100)) == [100, 0]
  end_visit(edit visits, "Roof", 100)
  expect ["Rent", "Roof", "Bins"].map(it => seconds_on(it, visits, "Bins", 400)) == [100, 0, 300]
}
