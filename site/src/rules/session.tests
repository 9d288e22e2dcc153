import ./random_taps { Move, small_plan, tap_for }

test "Undo goes back through every queue that there was, and Redo forward" (
  moves: List<(Move, u8)>,
) {
  var session = Session(Meeting(small_plan)), now = Moment.epoch()
  var earlier = List<Meeting>()
  for (move, seconds) in moves {
    before = copy (session.current.meeting else panic("no tap removes the meeting"))
    now += 1s * Int(seconds)
    if session.tap(tap_for(move, before), now) { earlier.push(before) }
  }

  last = copy session.current
  for meeting in earlier.reversed() {
    session.undo()
    expect session.current.meeting == meeting
    expect session.current.meeting?.queue() == meeting.queue()
  }

  expect not session.can_undo()
  for _ in earlier { session.redo() }
  expect session.current == last
}

test "each step says what it did, and a tap that does nothing is no step" {
  var session = Session(Meeting(small_plan))
  steps: List<(Tap, Text)> = [
    (:name("ana"), "ana has a new point"),
    (:finish, "ana has a new point"),
    (:move_to("rent"), "ana has a new point"),
    (:toggle("ana", :reply, "rent"), "ana has a direct reply"),
    (:name("ana"), "ana started speaking"),
    (:name("ana"), "ana finished"),
    (:toggle("bo", :point, "roof"), "bo is parked for “roof”"),
    (:toggle("bo", :point, "roof"), "bo lowered a hand"),
    (:finish, "bo lowered a hand"),
  ]
  for (tap, caption) in steps {
    session.tap(tap, Moment.epoch())
    expect session.current.caption == caption
  }
}
