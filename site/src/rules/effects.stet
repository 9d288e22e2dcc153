// What each tap does, as the README tells the chair. These are only for proofs, and Meeting.apply
// claims them. `time` is what the meeting's clock reads.
import ./fairness { is_cut_off, kind_taken }
import ./floor { Floor }
import ./hands { Hand, Kind, Seconds }
import ./meeting { Meeting, Tap }
import ./plan { Plan }

// What each tap does to the hands and the speeches, in a meeting that isn't over.
pub spec fn changes_floor(before: Meeting, after: Meeting, tap: Tap, now: Moment) -> Bool {
  (plan, floor, time) = (before.plan, before.floor, before.clock.elapsed(now))
  match tap {
    :name(person) => if before.is_consistent() and plan.people.has(person) {
      taps_name(before, after, person, now)
    }
    :toggle(person, kind, topic) => {
      can_be_up = topic == floor.topic or (kind == :point and plan.topics.has(topic))
      if before.is_consistent() and plan.people.has(person) and can_be_up {
        toggles(before, after, person, kind, topic, now)
      }
    }
    :call(hand) => if floor.hands_on(floor.topic).has(hand) {
      calls(floor, after.floor, hand, time)
    }
    :lower(hand) => lowers(floor, after.floor, hand)
    :finish | :close => finishes(floor, after.floor, time)
    :bring(topic) => brings(before, after, topic)
    :move_to(_) | :replan(_) | :run_clock | :stop_clock | :reopen => keeps_hands(floor, after.floor)
  }
}

// One hand is added, which is later than the others and answers the latest point.
spec fn raises(
  before: Floor,
  after: Floor,
  person: Str,
  kind: Kind,
  topic: Str,
  time: Seconds,
) -> Bool {
  hand = after.hands.last() else return false
  after.hands == before.hands + [hand]
    and hand.person == person
    and hand.kind == kind
    and hand.topic == topic
    and hand.raised_at == time
    and hand.points_before == before.record().count(turn => turn.kind == :point)
    and keeps_speeches(before, after)
}

spec fn marks(before: Floor, after: Floor, hand: Hand, kind: Kind, topic: Text) -> Bool {
  after.hands == before.hands.map(it => if it == hand { Hand { ..it, kind, topic } } else { it })
    and keeps_speeches(before, after)
}

// That one hand now answers the latest point, and nothing else changes.
spec fn renews(before: Floor, after: Floor, hand: Hand) -> Bool {
  renewed = after.hands.first_where(it => it.number == hand.number) else return false
  after.hands == before.hands.map(it => if it == hand { renewed } else { it })
    and Hand { ..renewed, points_before: hand.points_before } == hand
    and renewed.points_before == before.record().count(turn => turn.kind == :point)
    and keeps_speeches(before, after)
}

spec fn lowers(before: Floor, after: Floor, hand: Hand) -> Bool {
  after.hands == before.hands.filter(it => it.number != hand.number)
    and keeps_speeches(before, after)
}

pub spec fn calls(before: Floor, after: Floor, hand: Hand, time: Seconds) -> Bool {
  speaker = after.speaker else return false
  speaker.turn.hand == hand
    and speaker.turn.kind == kind_taken(hand, before.record())
    and speaker.start == time
    and after.finished == before.speeches(time)
    and after.hands == before.hands.filter(it => it.number != hand.number)
}

spec fn finishes(before: Floor, after: Floor, time: Seconds) -> Bool {
  after.speaker is none and after.finished == before.speeches(time) and after.hands == before.hands
}

pub spec fn keeps_speeches(before: Floor, after: Floor) -> Bool {
  after.speaker == before.speaker and after.finished == before.finished
}

// Only procedural questions follow the meeting to another topic.
spec fn keeps_hands(before: Floor, after: Floor) -> Bool {
  after.hands.size == before.hands.size and every i, hand in before.hands {
    after.hands[i]
      == if hand.kind == :procedure { Hand { ..hand, topic: after.topic } } else { hand }
  }
}

// Each hand on this topic goes to the current one, if this is an earlier topic and its person has
// none of that kind there. Nothing else about any hand changes.
spec fn brings(before: Meeting, after: Meeting, topic: Text) -> Bool {
  (hands, here) = (before.floor.hands, before.floor.topic)
  is_earlier = before.plan.topics_before(here).has(topic)
  moves_just_those = after.floor.hands.size == hands.size and every i, hand in hands {
    comes =
      is_earlier and hand.topic == topic and not before.floor.has_hand(hand.person, hand.kind, here)
    after.floor.hands[i] == if comes { Hand { ..hand, topic: here } } else { hand }
  }

  // It costs nobody their place or their turn, and no topic any of its time.
  does_no_harm = after.floor.hands.map(it => (it.person, it.number, it.raised_at))
      == hands.map(it => (it.person, it.number, it.raised_at))
    and after.floor.speaker == before.floor.speaker
    and after.floor.topic == here
    and (after.plan, after.clock, after.visits) == (before.plan, before.clock, before.visits)

  moves_just_those and does_no_harm
}

// A name ends that person's turn, or else calls their first hand in the queue, or else raises a
// point and starts its five seconds.
pub spec fn taps_name(before: Meeting, after: Meeting, person: Text, now: Moment) -> Bool {
  time = before.clock.elapsed(now)
  if before.floor.speaker?.turn.hand.person == person {
    finishes(before.floor, after.floor, time)
  } else if before.queue().first_where(it => it.turn.hand.person == person) is some(place) {
    calls(before.floor, after.floor, place.turn.hand, time)
  } else {
    raises(before.floor, after.floor, person, :point, before.floor.topic, time)
      and after.floor.hands.last() is some(hand)
      and after.marking.tapped_at(hand) == now
  }
}

// Reply, Procedure or the bookmark lowers such a hand if it's up, or renews it if it's been cut
// off. Otherwise it marks one that's within its five seconds, or else raises another.
spec fn toggles(
  before: Meeting,
  after: Meeting,
  person: Text,
  kind: Kind,
  topic: Text,
  now: Moment,
) -> Bool {
  hands = before.floor.hands
  if hands.first_where(it => it.person == person and it.kind == kind and it.topic == topic)
      is some(hand) {
    if is_cut_off(hand, before.floor.record()) {
      renews(before.floor, after.floor, hand)
    } else {
      lowers(before.floor, after.floor, hand)
    }
  } else if hands.first_where(it => it.person == person and is_fresh(it, before, now))
      is some(hand) {
    marks(before.floor, after.floor, hand, kind, topic)
  } else {
    raises(before.floor, after.floor, person, kind, topic, before.clock.elapsed(now))
  }
}

spec fn is_fresh(hand: Hand, meeting: Meeting, now: Moment) -> Bool {
  meeting.marking.tapped_at(hand) is some(tapped) and 0s <= now - tapped < 5s
}

// The plan, the topic, the clock and the meeting's end each change at their own taps, and no
// others.
pub spec fn steers(before: Meeting, after: Meeting, tap: Tap) -> Bool {
  is_plan_right = match tap {
    :replan(plan) if before.fits_in(plan.people, plan.agenda()) => after.plan
      == Plan { ..plan, topics: plan.agenda() }
    else => after.plan == before.plan
  }

  is_topic_right = match tap {
    :move_to(topic) if before.plan.topics.has(topic) => after.floor.topic == topic
    :replan(_) if not after.plan.topics.has(before.floor.topic) => {
      followers = before.plan.topics_after(before.floor.topic)
      match followers.first_where(topic => after.plan.topics.has(topic)) {
        some(topic) => after.floor.topic == topic
        none => after.plan.topics.last() == after.floor.topic
      }
    }
    else => after.floor.topic == before.floor.topic
  }

  is_clock_right = match tap {
    :run_clock | :call(_) => after.clock.is_running()
    :stop_clock | :close => not after.clock.is_running()
    :name(_) if after.floor.record().size > before.floor.record().size => after.clock.is_running()
    else => after.clock == before.clock
  }

  is_plan_right and is_topic_right and is_clock_right and after.is_over == (tap == :close)
}

// Whatever is tapped in between, and wherever it's brought, a hand keeps its five seconds until
// it's marked or its name raises another. One that's been marked has none.
pub spec fn keeps_marking_time(before: Meeting, after: Meeting, tap: Tap) -> Bool {
  every hand: Hand {
    raises_another = tap == :name(hand.person) and after.floor.hands.size > before.floor.hands.size
    if tap is :toggle(_, _, _) and is_marked(hand, before.floor, after.floor) {
      after.marking.tapped_at(hand) is none
    } else {
      raises_another or after.marking.tapped_at(hand) == before.marking.tapped_at(hand)
    }
  }
}

// Whether this person's hand of this number is still up, but for something else.
spec fn is_marked(hand: Hand, before: Floor, after: Floor) -> Bool {
  any was in before.hands {
    (was.person, was.number) == (hand.person, hand.number) and any it in after.hands {
      it.number == was.number and (it.kind, it.topic) != (was.kind, was.topic)
    }
  }
}

// A second that has passed stays with its topic. Those to come go to the new topic if the meeting
// has moved, whichever tap moved it.
pub spec fn keeps_topic_time(before: Meeting, after: Meeting, time: Seconds) -> Bool {
  has_moved = after.floor.topic != before.floor.topic
  every second: Int {
    after.topic_at(second)
      == if has_moved and second >= time { after.floor.topic } else { before.topic_at(second) }
  }
}

// A hand stays up, as early as it was, until it gets its turn or the chair lowers that very hand.
// A cut-off reply's button is off, so pressing it isn't asking for that.
pub spec fn loses_no_hand(before: Floor, after: Floor, tap: Tap) -> Bool {
  every hand in before.hands {
    is_kept_if_cut_off = if is_cut_off(hand, before.record()) {
      any it in after.hands { Hand { ..it, points_before: hand.points_before } == hand }
    }

    (any it in after.hands { Hand { ..it, kind: hand.kind, topic: hand.topic } == hand })
      or after.speaker?.turn.hand == hand
      or (tap is :lower(lowered) and lowered.number == hand.number)
      or (tap == :toggle(hand.person, hand.kind, hand.topic) and is_kept_if_cut_off)
  }
}
