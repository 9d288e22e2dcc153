import ./next { next_tap }
import ./random_taps { Move, Person, SmallLimit, Topic, small_plan, tap_for }

const start = Moment.epoch()
const example = Plan { people: ["Ana", "Bo", "Cy"], topics: ["Rent", "Roof"] }

fn after(taps: [(Duration, Tap)]) -> Meeting {
  var meeting = Meeting(example)
  for (at, tap) in taps { meeting.apply(tap, start + at) }
  meeting
}

fn raised(meeting: Meeting) -> List<Text> {
  meeting.floor.hands.map(hand => "{hand.person} {hand.kind.name} {hand.topic}")
}

fn lengths(meeting: Meeting) -> List<Int> {
  meeting.floor.finished.map(speech => Int(speech.length))
}

fn hands_after(take meeting: Meeting, tap: Tap, now: Moment) -> List<Hand> {
  meeting.apply(tap, now)
  meeting.floor.hands
}

fn points_and_replies(meeting: Meeting) -> List<Place> {
  meeting.places_ahead().filter(place => place.turn.hand.kind != :procedure)
}

test "three taps on a name raise the hand, start the turn and end it" {
  meeting = after([(0s, :name("Ana")), (20s, :name("Ana")), (65s, :name("Ana"))])
  expect lengths(meeting) == [45] and raised(meeting).is_empty()
  expect meeting.clock.elapsed(start + 80s) == 60
}

test "a hand that has just risen is marked, and an older one is kept" {
  reply = Tap.toggle("Ana", :reply, "Rent")
  expect raised(after([(0s, :name("Ana")), (4s, reply)])) == ["Ana reply Rent"]
  expect raised(after([(0s, :name("Ana")), (5s, reply)])) == ["Ana point Rent", "Ana reply Rent"]
  expect raised(after([(0s, :name("Bo")), (1s, reply)])) == ["Bo point Rent", "Ana reply Rent"]
  expect raised(after([(0s, reply), (1s, reply)])).is_empty()
}

test "a hand that's been marked, lowered or called isn't marked again" {
  ask = Tap.toggle("Ana", :procedure, "Rent")
  cases: List<(Tap, List<Text>)> = [
    (:toggle("Ana", :reply, "Rent"), ["Ana reply Rent", "Ana procedure Rent"]),
    (:toggle("Ana", :point, "Roof"), ["Ana point Roof", "Ana procedure Rent"]),
    (:toggle("Ana", :point, "Rent"), ["Ana procedure Rent"]),
    (:name("Ana"), ["Ana procedure Rent"]),
  ]
  for (tap, hands) in cases {
    expect raised(after([(0s, :name("Ana")), (1s, tap), (2s, ask)])) == hands
  }
}

test "a mark that can't be made leaves the hand up" {
  for mark in [Tap.toggle("Ana", :reply, "Roof"), :toggle("Ana", :point, "Bins")] {
    expect raised(after([(0s, :name("Ana")), (1s, mark)])) == ["Ana point Rent"]
  }
}

test "Reply renews a cut-off reply, and doesn't mark that name's fresh hand on another topic" {
  reply = Tap.toggle("Ana", :reply, "Rent")
  meeting = after([
    (0s, reply),
    (1s, :move_to("Roof")),
    (2s, :name("Bo")),
    (3s, :name("Bo")),
    (4s, :name("Ana")),
    (5s, :move_to("Rent")),
    (6s, reply),
  ])
  expect raised(meeting) == ["Ana reply Rent", "Ana point Roof"]
  expect meeting.queue().map(place => place.standing) == [:reply]
}

test "only the hands on the earlier topic that's named are brought" {
  var meeting = Meeting(Plan { ..example, topics: ["a", "b", "c", "d"] })
  for (person, topic) in [("Ana", "a"), ("Bo", "b"), ("Cy", "d")] {
    meeting.apply(:toggle(person, :point, topic), start)
  }

  meeting.apply(:move_to("c"), start)
  for topic in ["c", "d", "unlisted"] {
    expect hands_after(meeting, :bring(topic), start) == meeting.floor.hands
  }

  meeting.apply(:bring("b"), start)
  expect raised(meeting) == ["Ana point a", "Bo point c", "Cy point d"]
}

test "a hand stays behind if its person has one of that kind here, and the others come" {
  meeting = after([
    (0s, :name("Ana")),
    (0s, :name("Bo")),
    (10s, :toggle("Ana", :reply, "Rent")),
    (10s, :toggle("Bo", :reply, "Rent")),
    (20s, :move_to("Roof")),
    (20s, :name("Ana")),
    (20s, :toggle("Bo", :reply, "Roof")),
    (30s, :bring("Rent")),
  ])
  expect raised(meeting) == [
    "Ana point Rent", "Bo point Roof", "Ana reply Roof", "Bo reply Rent", "Ana point Roof",
    "Bo reply Roof",
  ]
}

test "a hand that's brought keeps what's left of its five seconds" {
  taps: List<(Duration, Tap)> = [(0s, :name("Ana")), (1s, :move_to("Roof")), (2s, :bring("Rent"))]
  reply = Tap.toggle("Ana", :reply, "Roof")
  expect raised(after(taps + [(4s, reply)])) == ["Ana reply Roof"]
  expect raised(after(taps + [(5s, reply)])) == ["Ana point Roof", "Ana reply Roof"]
}

test "a hand that's parked and then brought back to where it rose isn't marked again" {
  meeting = after([
    (0s, :move_to("Roof")),
    (0s, :name("Ana")),
    (1s, :toggle("Ana", :point, "Rent")),
    (2s, :bring("Rent")),
    (3s, :toggle("Ana", :reply, "Roof")),
  ])
  expect raised(meeting) == ["Ana point Roof", "Ana reply Roof"]
}

test "bringing no hand changes nothing, and so leaves nothing to undo" {
  taps: List<(Duration, Tap)> = [
    (0s, :name("Bo")),
    (0s, :name("Bo")),
    (0s, :name("Ana")),
    (9s, :move_to("Roof")),
    (9s, :name("Ana")),
  ]
  expect after(taps + [(10s, Tap.bring("Rent"))]) == after(taps)
}

test "a name with two hands up starts the one that's first in the queue" {
  meeting = after([(0s, :name("Ana")), (9s, :toggle("Ana", :reply, "Rent")), (10s, :name("Ana"))])
  expect raised(meeting) == ["Ana point Rent"]
}

test "a pause isn't speaking time, and closing ends the last speech" {
  meeting = after([
    (0s, :name("Ana")),
    (0s, :name("Ana")),
    (10s, :stop_clock),
    (70s, :run_clock),
    (75s, :close),
    (80s, :name("Bo")),
  ])
  expect lengths(meeting) == [15] and raised(meeting).is_empty()
  expect meeting.clock.elapsed(start + 1h) == 15
}

test "a new plan can't drop a person or a topic that's in use" {
  for plan in [Plan { ..example, people: ["Bo"] }, Plan { ..example, topics: ["Roof"] }] {
    expect after([(0s, :name("Ana")), (1s, :replan(plan))]).plan == example
    expect after([(0s, :name("Ana")), (0s, :name("Ana")), (1s, :replan(plan))]).plan == example
    expect after([(0s, :replan(plan))]).plan == plan
  }

  expect after([(0s, :replan(Plan { ..example, topics: [] }))]).floor.topic == "Open discussion"
}

test "a removed topic gives way to the first that followed it, or else to the last that's listed" {
  for (agenda, expected) in [
    ("a c d", "c"),
    ("a d", "d"),
    ("d c a", "c"),
    ("a new c d", "c"),
    ("c new", "c"),
    ("a", "a"),
    ("a new", "new"),
    ("new a", "a"),
  ] {
    var meeting = Meeting(Plan { ..example, topics: ["a", "b", "c", "d"] })
    meeting.apply(:move_to("b"), start)
    meeting.apply(
      :replan(Plan { ..example, topics: agenda.words().list().map(it => Text(it)) }),
      start,
    )
    expect meeting.floor.topic == expected
  }
}

test "two people who always answer back get just the limit of replies while a third waits" {
  (limit, have_points_too) = (each(1..=9), each(false, true))
  var meeting = Meeting(Plan { ..example, reply_limit: limit })

  // Cy has spoken already and has the latest hand, so nothing but the limit is on Cy's side.
  for name in ["Cy", "Cy", "Bo", "Bo", "Ana", "Ana"] { meeting.apply(:name(name), start) }
  for name in ["Ana", "Bo"] {
    if have_points_too { meeting.apply(:toggle(name, :point, "Rent"), start) }
  }

  meeting.apply(:name("Cy"), start)
  for _ in 0..=limit + (if have_points_too { 2 } else { 0 }) {
    listener = if meeting.floor.is_speaking("Ana") { "Bo" } else { "Ana" }
    if meeting.floor.find_hand(listener, :reply, "Rent") is none {
      meeting.apply(:toggle(listener, :reply, "Rent"), start)
    }

    meeting.apply(:call(meeting.queue()[0].turn.hand), start)
  }

  expect meeting.floor.is_speaking("Cy")
  expect meeting.floor.turns().count(turn => turn.hand.kind == :reply) == limit
}

// Before each reply, the meeting goes through some topics, and may bring the hands left on Rent.
test "wherever the meeting goes, a point and a pair get just the limit of replies while Cy waits" (
  limit: SmallLimit,
  is_pair: Bool,
  detours: [List<(Topic, Bool)>; 4],
) {
  var meeting = Meeting(Plan { ..small_plan, reply_limit: limit })
  for name in ["cy", "cy", "ana", "ana"] { meeting.apply(:name(name), start) }
  for topic in Topic.all { meeting.apply(:toggle("cy", :point, topic.name), start) }

  repliers: List<Text> = if is_pair { ["bo", "ana"] } else { ["bo", "di", "ana"] }
  for round in 0..=limit {
    person = repliers[round % repliers.size]
    meeting.apply(:toggle(person, :reply, meeting.floor.topic), start)
    for (topic, brings) in detours[round] {
      meeting.apply(:move_to(topic.name), start)
      if brings { meeting.apply(:bring("rent"), start) }
    }

    // A reply that has ended up on another topic is asked for again here.
    hand = meeting.floor.hands.first_where(it => it.kind == :reply) else panic("a hand was lost")
    if hand.topic != meeting.floor.topic {
      meeting.apply(:lower(hand), start)
      meeting.apply(:toggle(person, :reply, meeting.floor.topic), start)
    }

    meeting.apply(next_tap(meeting, false) else panic("hands are up"), start)
    expect meeting.floor.is_speaking(if round < limit { person } else { "cy" })
  }
}

test "calling the next hand again and again follows the queue that was shown" (moves: List<Move>) {
  var meeting = Meeting(small_plan)
  for i, move in moves { meeting.apply(tap_for(move, meeting), start + 3s * i) }

  shown = meeting.queue()
  for i, place in shown {
    expect meeting.queue() == shown[i..]
    meeting.apply(:call(place.turn.hand), start + 24h)
  }

  expect meeting.queue().is_empty()
}

test "a question moves no point or reply on any topic, whether it's waiting, going on or over" (
  moves: List<Move>,
) {
  var before = Meeting(small_plan)
  for i, move in moves { before.apply(tap_for(move, before), start + 3s * i) }

  for person in before.plan.people {
    var meeting = copy before
    meeting.apply(:toggle(person, :procedure, before.floor.topic), start + 24h)
    expect points_and_replies(meeting) == points_and_replies(before)

    calls = meeting.floor.hands.filter(hand => hand.kind == :procedure).map(hand => Tap.call(hand))
    for tap in calls + [Tap.finish] {
      meeting.apply(tap, start + 24h)
      expect points_and_replies(meeting) == points_and_replies(before)
    }
  }
}

test "a mark in time changes only what that hand is for, whatever was tapped in between" (
  earlier: List<Move>,
  person: Person,
  between: List<Move>,
) {
  var before = Meeting(small_plan)
  for move in earlier { before.apply(tap_for(move, before), start) }
  already_up = copy before.floor.hands
  tapped = start + 1s
  before.apply(:name(person.name), tapped)
  var risen = copy (before.floor.hands.first_where(hand => not already_up.has(hand)) else return)

  for move in between {
    hands_up = before.floor.hands.size
    before.apply(tap_for(move, before), tapped + 1s)
    hands = copy before.floor.hands
    if move is :bring(_) {
      risen = hands.first_where(it => it.number == risen.number) else panic("a hand was lost")
    }

    // The five seconds end if the hand comes down, or if another tap on the name raises a new one.
    is_replaced = move == :name(person) and hands.size > hands_up
    if is_replaced or not hands.has(risen) { return }

    here = copy before.floor.topic
    for (kind, topic) in [
      (Kind.reply, here),
      (Kind.procedure, here),
      (:point, "rent"),
      (:point, "roof"),
    ] {
      mark = Tap.toggle(person.name, kind, topic)
      in_time = hands_after(before, mark, tapped + 4999ms)
      too_late = hands_after(before, mark, tapped + 5s)
      if before.floor.find_hand(person.name, kind, topic) is some(on) {
        points = before.floor.turns().count(turn => turn.kind == :point)
        expected = if kind == :reply and on.points_before < points {
          hands.map(it => if it == on { Hand { ..it, points_before: points } } else { it })
        } else {
          hands.filter(hand => hand != on)
        }

        expect in_time == expected and too_late == in_time
      } else {
        expect in_time == hands.map(it => if it == risen { Hand { ..it, kind, topic } } else { it })
        expect too_late.size == hands.size + 1 and too_late.starts_with(hands)
      }
    }
  }
}
