import ./plan { Plan }
import ./ranges { Minutes }

const start = Moment.epoch()

// A 40-minute meeting on topics a, b, c and d, after stays of so many minutes on some of them.
fn after(minutes: [Minutes], stays: [(Text, Int)]) -> (Meeting, Seconds) {
  var plan = Plan { people: ["Ana"], topics: ["a", "b", "c", "d"] }
  for i, given in minutes { plan.set_minutes(copy plan.topics[i], given) }
  var meeting = Meeting(plan), now = start
  meeting.apply(:run_clock, now)
  for (topic, length) in stays {
    meeting.apply(:move_to(topic), now)
    now += 1m * length
  }

  elapsed = meeting.clock.elapsed(now)
  (meeting, elapsed)
}

fn minutes_left(minutes: [Minutes], stays: [(Text, Int)]) -> Int? {
  (meeting, now) = after(minutes, stays)
  time_left(meeting, now).map(seconds => seconds / 60)
}

test "savings are the earlier topics' in total, and never negative" {
  expect minutes_left([10], [("a", 4), ("b", 12), ("c", 1)]) == 13
  expect minutes_left([10], [("a", 12), ("b", 4), ("c", 1)]) == 13
  expect minutes_left([10], [("a", 14), ("b", 9), ("c", 1)]) == 9
}

test "a topic that was skipped saves all its minutes, and a later one saves nothing" {
  expect minutes_left([10], [("c", 1)]) == 29
  expect minutes_left([10], [("c", 1), ("a", 2)]) == 8
}

test "no topic runs past the meeting's end, and the last always runs to it" {
  expect minutes_left([30, 15], [("a", 32), ("b", 1)]) == 7
  expect minutes_left([30, 15], [("a", 42), ("b", 1)]) == -3
  expect minutes_left([1, 1, 1, 1], [("a", 5), ("d", 5)]) == 30
}

test "a removed topic gives no savings, and has its time again if it's put back" {
  (planned, now) = after([10, 10, 10, 10], [("a", 4), ("b", 1)])
  var meeting = copy planned
  meeting.apply(:replan(Plan { ..planned.plan, topics: ["b", "c", "d"] }), start + 5m)
  expect time_left(meeting, now) == 9 * 60
  meeting.apply(:replan(planned.plan), start + 5m)
  expect time_left(meeting, now) == 15 * 60
}
