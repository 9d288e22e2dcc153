// How the page writes times and reasons.
import ./rules/fairness { is_cut_off }
import ./rules/floor { Floor }
import ./rules/forecast { Slot }
import ./rules/hand_list { Outlook, Row }
import ./rules/hands { Kind }
import ./rules/queue { Place }
import ./rules/tally { Tally }
import ./rules/topic_time { TopicTime }

pub fn minutes_and_seconds(seconds: Int) -> Text { "{seconds / 60}:{(seconds % 60).zero_pad(2)}" }

expect [0, 65, 3600].map(minutes_and_seconds) == ["0:00", "1:05", "60:00"]

// A place's standing is the one that it will have at its turn, and the floor is as it is now.
pub fn reason_for(place: Place, floor: Floor) -> Text {
  spec hand = place.turn.hand
  spec is_among_points = place.standing is :new_voice | :heard_before

  // The chair presses Reply to renew a hand that's called cut off, and that would lower any other.
  claim if result.contains("cut off") { is_cut_off(hand, floor.record()) }

  // A reply that waits among the points says whether a point has begun since it rose.
  claim if is_among_points and hand.kind == :reply {
    result.starts_with(
      if is_cut_off(hand, floor.record()) { "Reply cut off" } else { "Reply held" }
    )
  }

  match place.standing {
    :procedure => "Procedural question"
    :reply => "Direct reply"
    :new_voice | :heard_before if place.turn.hand.is_cut_off(floor.turns()) =>
      "Reply cut off · now a point"
    :new_voice | :heard_before if place.turn.hand.kind == :reply => "Reply held · will be a point"
    :new_voice => "New point · new voice"
    :heard_before => "New point · another turn"
    :chain_held => "Reply held · limit reached"
    :pair_held => "Reply held · same two people"
  }
}

// A forecast isn't good to the second, so this rounds to the nearest minute.
pub fn wait_for(slot: Slot, now: Int) -> Text {
  minutes = (slot.start - now + 30) / 60
  match slot.fit {
    :fits => if minutes == 0 { "soon" } else { "in {minutes} min" }
    :cut_short => "cut short"
    :too_late => "won't fit"
  }
}

pub fn reason_in(row: Row, floor: Floor) -> Text {
  match row {
    :queued(slot, _) | :parked(slot) => reason_for(slot.place, floor)
    :left_behind(hand, has_room_here) => {
      // Whether a reply is direct, held or cut off is only known once it's back in a queue.
      label = if hand.kind == :reply { "Reply" } else { hand.kind.label }
      if has_room_here { label } else { "{label} · already has one here" }
    }
  }
}

pub fn wait_in(row: Row, now: Int) -> Text? {
  if row is :queued(slot, _) | :parked(slot) { wait_for(slot, now) } else { none }
}

// What a row's buttons call its hand.
pub fn name_of(row: Row) -> Text {
  hand = row.hand()
  match row {
    :queued(_, _) => "{hand.person}'s {hand.kind.label.lower_ascii()}"
    :parked(_) | :left_behind(_, _) => "{hand.person}'s {hand.kind.noun} on {hand.topic}"
  }
}

pub fn heading_for(outlook: Outlook) -> Text {
  if outlook.ahead == 0 {
    if outlook.left_behind > 0 { "This topic's queue is empty" } else { "The queue is empty" }
  } else if outlook.fitting == outlook.ahead {
    if outlook.left_behind > 0 { "The rest will fit" } else { "Everyone will fit" }
  } else {
    "{outlook.fitting} of {outlook.ahead.with_noun("hand", "hands")} will fit"
  }
}

pub fn margin_for(outlook: Outlook) -> Text? {
  scope = outlook.margin_topic.map(topic => " on {topic}") else ""
  match try outlook.margin {
    :to_spare(seconds) => "{minutes_and_seconds(seconds)} to spare{scope}"
    :point_length(seconds) => "All{scope} would, at {minutes_and_seconds(seconds)} a point"
  }
}

pub fn use_of(time: TopicTime) -> Text {
  used = minutes_and_seconds(time.used)
  minutes = time.minutes else return used
  "{used} of {minutes.with_noun("minute", "minutes")}"
}

pub fn turns_of(tally: Tally) -> Text {
  var parts = List<Text>()
  for kind in Kind.all {
    count = tally.kinds.count(it => it == kind)
    if count > 0 { parts.push(count.with_noun(kind.noun, kind.plural)) }
  }

  parts.join(", ")
}

// Someone who only asked questions has turns, and may still never have been reached.
pub fn detail_of(tally: Tally) -> Text {
  turns = turns_of(tally)
  match tally.outcome {
    :never_reached => if turns.is_empty() { "Never reached" } else { "{turns} · Never reached" }
    :silent if turns.is_empty() => "Didn't speak"
    else => turns
  }
}
