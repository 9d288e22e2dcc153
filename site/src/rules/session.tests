import ./plan { Plan }
import ./random_taps { Move, small_plan, tap_for }

test "Undo goes back through every queue that there was, and Redo forward" (
  moves: List<(Move, u8)>,
) {
  var session = Session(Meeting(small_plan)), now = Moment.epoch()
  var earlier = List<Meeting>()
  for (move, seconds) in moves {
    before = copy (session.current.meeting else panic("no tap removes the meeting"))
    now += 1s * Int(seconds)
    if session.tap(tap_for(move, before), now) { earlier.push(before) }
  }

  last = copy session.current
  for meeting in earlier.reversed() {
    session.undo()
    expect session.current.meeting == meeting
    expect session.current.meeting?.queue() == meeting.queue()
  }

  expect not session.can_undo()
  for _ in earlier { session.redo() }
  expect session.current == last
}

type Press = tap(Move) | undo | redo

test "any mix of taps, Undo and Redo moves along a plain list of versions" (presses: List<Press>) {
  var session = Session(Meeting(small_plan))
  var versions: List<Version> = [session.current], at = 0
  for i, press in presses {
    match press {
      :tap(move) => {
        before = copy (versions[at].meeting else panic("no tap removes the meeting"))
        if session.tap(tap_for(move, before), Moment.epoch() + 3s * i) {
          at += 1
          versions.truncate(at)
          versions.push(session.current)
        }
      }
      :undo => {
        session.undo()
        at = max(at - 1, 0)
      }
      :redo => {
        session.redo()
        at = min(at + 1, versions.size - 1)
      }
    }

    expect session.current == versions[at]
    expect session.can_undo() == (at > 0) and session.can_redo() == (at < versions.size - 1)
  }
}

test "in a long meeting, Undo goes back through just the last 500 taps, and Redo forward" {
  var session = Session(Meeting(small_plan)), versions = List<Version>()
  for i in 0..520 {
    versions.push(session.current)
    session.tap(:name(small_plan.people[i % 4]), Moment.epoch() + 7s * i)
  }

  last = copy session.current
  for version in reverse versions[20..] {
    session.undo()
    expect session.current == version
  }

  expect not session.can_undo()
  for version in versions[21..].list() + [last] {
    session.redo()
    expect session.current == version
  }
}

test "each step says what it did, and a tap that does nothing is no step" {
  var session = Session(Meeting(small_plan))
  steps: List<(Tap, Text)> = [
    (:name("ana"), "ana has a new point"),
    (:finish, "ana has a new point"),
    (:move_to("rent"), "ana has a new point"),
    (:toggle("ana", :reply, "rent"), "ana has a direct reply"),
    (:name("ana"), "ana started speaking"),
    (:name("ana"), "ana finished"),
    (:toggle("bo", :point, "roof"), "bo is parked for “roof”"),
    (:toggle("bo", :point, "roof"), "bo lowered a hand"),
    (:finish, "bo lowered a hand"),
    (:name("bo"), "bo has a new point"),
    (:name("bo"), "bo started speaking"),
    (:toggle("cy", :procedure, "rent"), "cy has a procedural question"),
    (:name("cy"), "cy started speaking"),
    (:name("di"), "di has a new point"),
    (:stop_clock, "Paused the clock"),
    (:run_clock, "Started the clock"),
    (:move_to("roof"), "Moved to “roof”"),
    (:bring("roof"), "Moved to “roof”"),
    (:bring("rent"), "Brought the hands left on “rent”"),
    (:replan(Plan { ..small_plan, minutes: 20 }), "Changed the settings"),
    (:close, "Ended the meeting"),
    (:reopen, "Reopened the meeting"),
  ]
  for (tap, caption) in steps {
    session.tap(tap, Moment.epoch())
    expect session.current.caption == caption
  }
}
