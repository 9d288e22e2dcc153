// What the Next button offers: a hand, the next topic or nothing.
import ./chains { is_third_person_among }
import ./fairness { has_third_person, overlooks_someone }
import ./hands { Kind, Seconds }
import ./meeting { Meeting, Tap }
import ./topic_time { is_time_up, time_left }

// The tap that Next makes, if there's anything for it to do. It isn't given the time itself, so
// that the page needn't work out the queue again every second.
pub fn next_tap(meeting: Meeting, is_out_of_time: Bool) -> Tap? {
  spec later = meeting.plan.topics_after(meeting.floor.topic)
  spec waiting =
    meeting.floor.hands.filter(hand => hand.topic == meeting.floor.topic or later.has(hand.topic))
  spec must_move_on = is_out_of_time and not later.is_empty()

  // A pair get no reply past their limit while a third person waits, here or on a later topic.
  claim if result is some(:call(hand)) {
    not overlooks_someone(hand, waiting, meeting.floor.record(), meeting.plan.reply_limit)
  }

  // It has something to offer whenever anyone is waiting, or the topic has to give way.
  claim (result is none) == (waiting.is_empty() and not must_move_on)

  // No procedural question is passed over, whatever the time.
  claim if any hand in meeting.floor.hands { hand.kind == :procedure } {
    result is some(:call(hand)) and hand.kind == :procedure
  }

  // It's the first hand, unless there's none, or time is up and it's no question, or it's a pair's,
  // held while a third person is parked.
  claim result == match meeting.queue().first() {
    none if must_move_on => some(Tap.move_to(later[0]))
    some(first) if must_move_on and first.turn.hand.kind != :procedure =>
      some(Tap.move_to(later[0]))
    none => if waiting.is_empty() { none } else { some(Tap.move_to(later[0])) }
    some(first) => {
      parked = meeting.floor.hands.filter(hand => later.has(hand.topic))
      gives_way = first.standing == :pair_held
        and has_third_person(parked, meeting.floor.record(), meeting.plan.reply_limit)
      some(if gives_way { Tap.move_to(later[0]) } else { Tap.call(first.turn.hand) })
    }
  }

  to_come = meeting.plan.topics_after(meeting.floor.topic)
  places = meeting.queue()
  is_question_first = places.first()?.turn.hand.kind == Kind.procedure
  if is_out_of_time and not to_come.is_empty() and not is_question_first {
    return :move_to(to_come[0])
  }

  parked = meeting.floor.hands.filter(hand => to_come.has(hand.topic))
  if places.first() is some(first) {
    gives_way = first.standing == :pair_held
      and is_third_person_among(parked, meeting.floor.turns(), meeting.plan.reply_limit)
    if not gives_way { return :call(first.turn.hand) }
  }

  if parked.is_empty() { none } else { :move_to(to_come[0]) }
}

// Next offers no point or reply on a topic whose time is up, unless it's the last. At any other
// time, it takes no notice of the minutes.
pub proof fn next_keeps_to_time(meeting: Meeting, now: Seconds) {
  spec offer = next_tap(meeting, is_time_up(meeting, now))
  spec left = time_left(meeting, now)
  spec is_last = meeting.plan.topics_after(meeting.floor.topic).is_empty()
  claim if left is some(seconds) and seconds <= 0 and not is_last {
    offer is some(:move_to(_)) or (offer is some(:call(hand)) and hand.kind == :procedure)
  }

  claim if left is none or (left is some(seconds) and seconds > 0) or is_last {
    offer == next_tap(meeting, false)
  }
}
