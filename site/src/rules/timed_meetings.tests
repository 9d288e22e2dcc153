// Generated meetings, checked against a slow model that counts every second by hand.
import json
import ./forecast { Fit, expected_length, forecast, timetable, without_overlaps }
import ./hands { Hand }
import ./meeting { Meeting, Tap }
import ./next { next_tap }
import ./plan { Plan }
import ./random_taps { Move, small_plan, tap_for }
import ./session { Session }
import ./topic_time { is_time_up, time_left, topic_times }

type Item = rent | roof | bins | yard
type FewMinutes = Int where 1 <= it <= 6
type Pause = Int where 0 <= it <= 45

type Step =
  | tap(Move)
  | visit(Item)
  | bring(Item)
  | give(Item, FewMinutes?)
  | put_first(Item)
  | remove(Item)
  | end_or_reopen
  | undo
  | redo
  | reload

fn tap_at(step: Step, meeting: Meeting, now: Moment) -> Tap {
  var plan = copy meeting.plan
  match step {
    // Dropping someone would put the agenda back as it began.
    :tap(:drop(_)) => return :run_clock
    :tap(move) => return tap_for(move, meeting, now: meeting.clock.elapsed(now))
    :visit(item) => return :move_to(item.name)
    :bring(item) => return :bring(item.name)
    :give(item, minutes) => plan.set_minutes(item.name, minutes.map(it => it))
    :put_first(item) =>
      plan.set_topics([Text(item.name)] + plan.topics.filter(it => it != item.name))
    :remove(item) => plan.set_topics(plan.topics.filter(it => it != item.name))
    else => return if meeting.is_over { :reopen } else { :close }
  }

  :replan(plan)
}

// A meeting, with the topic of each second on its clock.
data Ledger { meeting: Meeting, seconds: List<Text> = [] }

fn Ledger.used(self, topic: Text) -> Int { @seconds.count(it => it == topic) }

// The topic's minutes in seconds, with the spare ones dealt out a round at a time.
fn Ledger.allowed(self, topic: Text) -> Int {
  plan = @meeting.plan
  if plan.topic_minutes.get(topic) is some(given) { return given * 60 }
  var share = 1
  while plan.topics.sum(
    it => Int(plan.topic_minutes.get(it) else 0)
      + (if plan.topic_minutes.has(it) { 0 } else { share + 1 })
  ) <= plan.minutes {
    share += 1
  }

  share * 60
}

// The start and fit of each hand, and the ends of this topic and the later ones.
fn Ledger.outlook(self) -> (List<(Int, Fit)>, List<Int>) {
  (plan, floor) = (@meeting.plan, @meeting.floor)
  (now, deadline) = (@seconds.size, plan.minutes * 60)
  var hands = List<(Int, Fit)>(), ends = List<Int>(), begins = now, savings = 0
  if floor.speaker is some(it) {
    begins = max(now, it.start + expected_length(it.turn.kind, plan, floor.finished))
  }

  for topic in plan.topics {
    unused = @allowed(topic) - @used(topic)
    if ends.is_empty() and topic != floor.topic {
      savings += unused
      continue
    }

    var end = if ends.is_empty() { now + unused + max(savings, 0) } else { begins + max(unused, 0) }
    if end > deadline or topic == plan.topics.last() { end = deadline }
    var start = begins
    for place in @meeting.places_ahead().filter(it => it.turn.hand.topic == topic) {
      is_question = place.turn.kind == :procedure
      done = start + expected_length(place.turn.kind, plan, floor.finished)
      due = if is_question { deadline } else { end }
      hands.push(
        (start, if done <= due { :fits } else if start < due { :cut_short } else { :too_late })
      )
      if is_question { begins = done }
      start = done
    }

    ends.push(end)
    begins = max(begins, end)
  }

  (hands, ends)
}

// The hands once those on this topic have been brought, one at a time.
fn brought(meeting: Meeting, topic: Text) -> List<Hand> {
  var hands = copy meeting.floor.hands
  for left in meeting.left_behind() {
    if left.topic != topic or meeting.is_over { continue }
    moved = Hand { ..left, topic: meeting.floor.topic }
    if hands.any(it => (it.person, it.kind, it.topic) == (moved.person, moved.kind, moved.topic)) {
      continue
    }

    hands = hands.map(it => if it == left { moved } else { it })
  }

  hands
}

fn expect_as_counted(meeting: Meeting, now: Moment, ledger: Ledger) {
  elapsed = meeting.clock.elapsed(now)
  report = topic_times(meeting, elapsed)
  expect meeting == ledger.meeting and report.sum(line => Int(line.used)) == elapsed
  for line in report { expect line.used == ledger.used(line.topic) }

  periods = timetable(meeting, elapsed)
  slots = forecast(meeting, meeting.places_ahead(), elapsed)
  turns = meeting.floor.speeches(elapsed).map(it => (Int(it.start), it.start + it.length))
    + without_overlaps(slots, periods).map(it => (it.start, it.start + it.length))
  for i in 1..turns.size { expect turns[i - 1].1 <= turns[i].0 }

  if not meeting.plan.topics.any(topic => meeting.plan.topic_minutes.has(topic)) {
    expect periods.is_empty() and time_left(meeting, elapsed) is none
    return
  }

  (hands, ends) = ledger.outlook()
  expect slots.map(slot => (slot.start, slot.fit)) == hands and periods.map(it => it.end) == ends
  expect time_left(meeting, elapsed) == ends[0] - elapsed
  if next_tap(meeting, is_time_up(meeting, elapsed)) is some(:call(hand)) {
    expect hand.kind == :procedure or ends[0] > elapsed or ends.size == 1
  }
}

test "every second counts to one topic, and the time left and the forecast follow from that" (
  first: FewMinutes?,
  is_crowded: Bool,
  steps: List<(Step, Pause)>,
) {
  set_time_limit(120s)
  var plan = Plan { ..small_plan, topics: ["rent", "bins", "roof"], point_seconds: 50 }
  plan.set_minutes("rent", first.map(it => it))
  var meeting = Meeting(plan), now = Moment.epoch()
  meeting.apply(:run_clock, now)

  // Steps alone seldom fill two topics in a row, but a topic with a hand can't be removed.
  for topic in plan.topics {
    for person in plan.people {
      if is_crowded { meeting.apply(:toggle(person, :point, topic), now) }
    }
  }

  // Each version's clock goes on as if the taps after it had never happened.
  var session = Session(meeting), versions: List<Ledger> = [Ledger { meeting }], at = 0
  for (step, pause) in steps {
    match step {
      :undo => {
        session.undo()
        at = max(at - 1, 0)
      }
      :redo => {
        session.redo()
        at = min(at + 1, versions.size - 1)
      }
      :reload => {
        session = Session(json.decode<Meeting>(json.encode(meeting)))
        (versions, at) = ([versions[at]], 0)
      }
      else => if session.tap(tap_at(step, meeting, now), now) {
        versions.truncate(at + 1)
        versions.push(Ledger { ..versions[at], meeting: session.current.meeting else meeting })
        at += 1
      }
    }

    if step is :bring(item) {
      expect versions[at].meeting.floor.hands == brought(meeting, item.name)
    }

    now += 1s * pause
    for edit it in versions {
      if it.meeting.clock.is_running() { it.seconds += List.filled(pause, it.meeting.floor.topic) }
    }

    meeting = session.current.meeting else panic("no step removes the meeting")
    expect_as_counted(meeting, now, versions[at])
  }
}
