import ./rules/random_taps { Move, small_plan, tap_for }

const noon = Moment.epoch() + 12h

// The generated moves are for small_plan's people and topics, so those join first.
fn played_on(take meeting: Meeting, moves: [Move]) -> Meeting {
  people = example.people + small_plan.people
  topics = example.topics + small_plan.topics
  meeting.apply(:replan(Plan { ..small_plan, people, topics }), noon)
  for i, move in moves { meeting.apply(tap_for(move, meeting), noon + 3s * i) }
  meeting
}

test "whatever is done to it, the sample stays a sample, and a real meeting never becomes one" (
  moves: List<Move>,
) {
  (sample, real) = (sample_meeting(noon), Meeting(example))
  expect is_sample(sample) and is_sample(played_on(sample, moves))
  expect not is_sample(real) and not is_sample(played_on(real, moves))
}
