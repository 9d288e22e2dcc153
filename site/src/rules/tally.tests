import json
import ./meeting { Meeting }
import ./random_taps { Move, small_plan, tap_for }

expect [share(1, 3), share(2, 3), share(0, 0)] == [33, 67, 0]

test "someone is never reached only if they asked and didn't speak" {
  var meeting = Meeting(small_plan)
  for i, name in ["ana", "ana", "ana", "ana", "bo"] {
    meeting.apply(:name(name), Moment.epoch() + 10s * i)
  }

  meeting.apply(:toggle("cy", :point, "roof"), Moment.epoch() + 1m)
  expect meeting.tallies(60).map(it => (it.seconds, it.outcome))
    == [(10, :spoke), (0, :never_reached), (0, :never_reached), (0, :silent)]
}

test "any meeting's times add up, and it can be saved and read back" (moves: List<(Move, u8)>) {
  var meeting = Meeting(small_plan), now = Moment.epoch(), talking = 0
  for (move, seconds) in moves {
    meeting.apply(tap_for(move, meeting), now)
    now += 1s * Int(seconds)
    if meeting.floor.speaker is not none and meeting.clock.is_running() { talking += seconds }
  }

  expect meeting.tallies(meeting.clock.elapsed(now)).sum(it => it.seconds) == talking
  expect json.try_decode<Meeting>(json.encode(meeting)) == meeting
}
