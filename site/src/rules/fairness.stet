// The brief's rules, as someone who's waiting would put them. Each says when `first` may be called
// after `turns` while `other` is left waiting. They're only for proofs, and order.stet claims them.
// None of them looks at a topic, so no change of topic and no hand that's brought gets round one.
import ./hands { Hand, Kind, Turn }
import ./order { Standing }
import ./queue { Place }

// A reply is cut off once a point has been made since its hand rose.
pub spec fn is_cut_off(hand: Hand, turns: [Turn]) -> Bool {
  hand.kind == :reply and turns.count(turn => turn.kind == :point) > hand.points_before
}

// The kind that a hand's turn counts as. Both limits go by this, so it has to be claimed too.
pub spec fn kind_taken(hand: Hand, turns: [Turn]) -> Kind {
  if is_cut_off(hand, turns) { :point } else { hand.kind }
}

// Only a point or a direct reply counts as having spoken.
spec fn is_new_voice(person: Str, turns: [Turn]) -> Bool {
  every turn in turns { turn.hand.person != person or turn.kind == :procedure }
}

// Among new points, someone who hasn't spoken goes first, and ties go to the earlier hand. A
// cut-off reply waits as one of them, except that it may lose a tie while its pair are at their
// limit. holds_only_for_others adds that a third person then has to be waiting.
pub spec fn puts_new_voices_first(turns: [Turn], first: Hand, other: Hand, limit: Int) -> Bool {
  is_new = is_new_voice(first.person, turns)
  is_tie = is_new == is_new_voice(other.person, turns)
  if kind_taken(first, turns) == :point and kind_taken(other, turns) == :point {
    if is_tie {
      first.number <= other.number or is_past_pair_limit(other, turns, limit)
    } else {
      is_new
    }
  }
}

pub spec fn puts_procedure_first(first: Hand, other: Hand) -> Bool {
  if other.kind == :procedure { first.kind == :procedure and first.number <= other.number }
}

// Whether these turns are all by the same two people, and each has had one.
pub spec fn is_by_pair(turns: [Turn], a: Str, b: Str) -> Bool {
  a != b
    and (every turn in turns { turn.hand.person == a or turn.hand.person == b })
    and (any turn in turns { turn.hand.person == a })
    and (any turn in turns { turn.hand.person == b })
}

// Whether this is one of a pair who have had all their replies.
spec fn is_in_pair_at_limit(person: Str, turns: [Turn], limit: Int) -> Bool {
  debate = turns.filter(turn => turn.kind != :procedure)
  any start in 0..debate.size {
    any rival: Text {
      is_by_pair(debate[start..], person, rival)
        and debate[start..].count(turn => turn.kind == :reply) >= limit
    }
  }
}

// Whether this is a reply from one of them.
pub spec fn is_past_pair_limit(hand: Hand, turns: [Turn], limit: Int) -> Bool {
  hand.kind == :reply and is_in_pair_at_limit(hand.person, turns, limit)
}

pub spec fn has_third_person(waiting: [Hand], turns: [Turn], limit: Int) -> Bool {
  any hand in waiting { not is_in_pair_at_limit(hand.person, turns, limit) }
}

// Whether this is a direct reply past a pair's limit, while a third person has one of these hands.
pub spec fn overlooks_someone(hand: Hand, waiting: [Hand], turns: [Turn], limit: Int) -> Bool {
  is_past_pair_limit(hand, turns, limit)
    and not is_cut_off(hand, turns)
    and has_third_person(waiting, turns, limit)
}

// Someone who has spoken makes a point ahead of an earlier point or cut-off reply only while a
// third person waits. So one of a pair can't keep the other out.
pub spec fn holds_only_for_others(turns: [Turn], first: Hand, waiting: [Hand], limit: Int) -> Bool {
  every other in waiting {
    are_points = kind_taken(first, turns) == :point and kind_taken(other, turns) == :point
    if are_points and other.number < first.number and not is_new_voice(first.person, turns) {
      has_third_person(waiting, turns, limit)
    }
  }
}

// It doesn't matter how the waiting hands are listed.
pub proof fn holds_in_any_order(
  turns: [Turn],
  first: Hand,
  waiting: [Hand],
  reordered: [Hand],
  limit: Int,
) {
  require is_permutation(waiting, reordered) and holds_only_for_others(turns, first, waiting, limit)
  claim holds_only_for_others(turns, first, reordered, limit)
}

// Once two people have had the floor to themselves for as many replies as the limit, neither gets
// another while a third person waits, whatever that person is waiting to say. A cut-off reply that
// was taken as a point isn't one of those replies.
pub spec fn limits_pairs(debate: [Turn], first: Hand, other: Hand, limit: Int) -> Bool {
  every start in 0..debate.size {
    every rival: Text {
      if first.kind == :reply and is_by_pair(debate[start..], first.person, rival) {
        debate[start..].count(turn => turn.kind == :reply) < limit
          or other.person == first.person
          or other.person == rival
      }
    }
  }
}

// However many people join in, a new point never waits for more direct replies than the limit.
pub spec fn limits_chains(debate: [Turn], first: Hand, other: Hand, limit: Int) -> Bool {
  if first.kind == :reply and other.kind == :point and 0 <= limit <= debate.size {
    any i in debate.size - limit..debate.size { debate[i].kind != :reply }
  }
}

// No reply is held early. While neither limit has been reached, a reply to the latest point waits
// only for procedural questions, and for earlier replies to that point.
pub spec fn allows_replies(turns: [Turn], first: Hand, other: Hand, limit: Int) -> Bool {
  debate = turns.filter(turn => turn.kind != :procedure)
  points = turns.count(turn => turn.kind == :point)
  chain_has_room = not (0 <= limit <= debate.size)
    or any i in debate.size - limit..debate.size { debate[i].kind != :reply }
  pair_has_room = every start in 0..debate.size {
    every rival: Text {
      if is_by_pair(debate[start..], other.person, rival) {
        debate[start..].count(turn => turn.kind == :reply) < limit
      }
    }
  }

  if other.kind == :reply and other.points_before >= points and chain_has_room and pair_has_room {
    first.kind == :procedure
      or (first.kind == :reply and first.points_before >= points and first.number <= other.number)
  }
}

// Held replies to the latest point come last, in the order raised, with those of a pair at their
// limit last of all.
pub spec fn holds_replies_back(turns: [Turn], first: Hand, other: Hand, limit: Int) -> Bool {
  is_first_held = is_true_of(:chain_held, first, [], turns, limit)
  is_other_held = is_true_of(:chain_held, other, [], turns, limit)
  is_earlier = first.number <= other.number
  if is_past_pair_limit(first, turns, limit) and not is_cut_off(first, turns) {
    is_past_pair_limit(other, turns, limit) and is_earlier
  } else {
    if is_first_held {
      is_past_pair_limit(other, turns, limit) or (is_other_held and is_earlier)
    }
  }
}

pub spec fn is_fair(turns: [Turn], first: Hand, other: Hand, limit: Int) -> Bool {
  debate = turns.filter(turn => turn.kind != :procedure)
  answers_latest_point = first.points_before >= turns.count(turn => turn.kind == :point)

  puts_new_voices_first(turns, first, other, limit)
    and puts_procedure_first(first, other)
    and allows_replies(turns, first, other, limit)
    and holds_replies_back(turns, first, other, limit)
    and limits_pairs(debate, first, other, limit)
    and (if answers_latest_point { limits_chains(debate, first, other, limit) })
}

// Whether the reason that's shown beside a hand is so.
pub spec fn is_true_of(
  standing: Standing,
  hand: Hand,
  waiting: [Hand],
  turns: [Turn],
  limit: Int,
) -> Bool {
  kind = kind_taken(hand, turns)
  debate = turns.filter(turn => turn.kind != :procedure)
  is_pair_held = is_past_pair_limit(hand, turns, limit)
    and (kind == :reply or has_third_person(waiting, turns, limit))
  is_chain_full = 0 <= limit <= debate.size
    and every i in debate.size - limit..debate.size { debate[i].kind == :reply }

  match standing {
    :procedure => kind == :procedure
    :reply => kind == :reply and not is_pair_held and not is_chain_full
    :new_voice => kind == :point and not is_pair_held and is_new_voice(hand.person, turns)
    :heard_before => kind == :point and not is_pair_held and not is_new_voice(hand.person, turns)
    :chain_held => kind == :reply and not is_pair_held and is_chain_full
    :pair_held => is_pair_held
  }
}

// Whether `places` is the queue for these hands, if they're taken after the turns in `past`.
pub spec fn is_queue_for(places: [Place], hands: [Hand], past: [Turn], limit: Int) -> Bool {
  turns = places.map(place => place.turn)
  in_order = turns.map(turn => turn.hand)
  has_each_hand_once = is_permutation(in_order, hands)
  has_right_kinds = every i, turn in turns { turn.kind == kind_taken(turn.hand, past + turns[..i]) }
  gives_true_reasons = every i, place in places {
    is_true_of(place.standing, place.turn.hand, in_order[i..], past + turns[..i], limit)
  }

  // Each place is fair to everyone behind it, once those in front have spoken.
  is_in_order = every j in 0..turns.size {
    every i in 0..j {
      is_fair(past + turns[..i], turns[i].hand, turns[j].hand, limit)
    }
  }

  holds_none_needlessly = every i, hand in in_order {
    holds_only_for_others(past + turns[..i], hand, in_order[i..], limit)
  }

  has_each_hand_once
    and has_right_kinds
    and gives_true_reasons
    and is_in_order
    and holds_none_needlessly
}

// What the rules are for: a direct reply is ahead of a new point only within the limit, counting
// those that the latest point has had already. No point has been made in `past[since..]`.
pub proof fn replies_ahead_are_few(
  places: [Place],
  hands: [Hand],
  past: [Turn],
  since: Size,
  limit: Size,
  at: Size,
  ahead: Size,
) {
  require is_queue_for(places, hands, past, limit)
  require since <= past.size and every turn in past[since..] { turn.kind != :point }
  require ahead <= at < places.size and places[at].turn.hand.kind == :point
  require every place in places {
    place.turn.hand.points_before <= past.count(turn => turn.kind == :point)
  }

  spec to_come = places[..ahead].count(place => place.turn.kind == :reply)
  claim to_come == 0 or past[since..].count(turn => turn.kind == :reply) + to_come <= limit

  if ahead == 0 { return }
  replies_ahead_are_few(places, hands, past, since, limit, at, ahead - 1)
  turns = places.map(place => place.turn)
  front = turns[..ahead - 1]
  latest = turns[ahead - 1]
  if latest.kind == :reply {
    // A point would have cut this reply off, so the replies in front of it are all one chain.
    prove every turn in front { turn.kind != :point }

    // The queue was fair to the point that it went before.
    prove is_fair(past + front, latest.hand, turns[at].hand, limit)
    chain = (past[since..] + front).filter(turn => turn.kind != :procedure)
    prove every turn in chain { turn.kind == :reply }

    // It went before a new point, so that chain still had room.
    prove chain.size < limit
  }
}
