// Decides who speaks next, and who after that.
import ./chains { chain_length, debate_ignores_questions, debate_in, replies_by_pair }
import ./fairness { holds_in_any_order, holds_only_for_others, is_fair, is_true_of, kind_taken }
import ./hands { Hand, Turn, has_spoken }
import ./ranges { ReplyLimit }

// Why a hand is where it is in the queue. An earlier case goes before a later one.
pub type Standing =
  | procedure
  | reply
  | new_voice
  | heard_before
  | chain_held  // The latest point has had all its replies.
  | pair_held   // This person is one of a pair who have had all theirs.

// `waiting` has the hands that are still up after these turns.
pub fn standing(hand: Hand, waiting: [Hand], turns: [Turn], reply_limit: ReplyLimit) -> Standing {
  claim is_true_of(result, hand, waiting, turns, reply_limit)

  if hand.kind == :procedure { return :procedure }
  if hand.kind == :reply {
    debate = debate_in(turns)
    is_at_limit = replies_by_pair(debate, hand.person) >= reply_limit
    if not hand.is_cut_off(turns) {
      if is_at_limit { return :pair_held }
      return if chain_length(debate) < reply_limit { :reply } else { :chain_held }
    }

    // It's been cut off, so it waits among the points unless there's a third person to hold it for.
    if is_at_limit and waiting.any(other => replies_by_pair(debate, other.person) < reply_limit) {
      return :pair_held
    }
  }

  if has_spoken(turns, hand.person) { :heard_before } else { :new_voice }
}

// Whoever asks a procedural question, and whenever, every hand stands as if they hadn't.
pub proof fn questions_cost_nothing(
  hand: Hand,
  waiting: [Hand],
  turns: [Turn],
  without_questions: [Turn],
  reply_limit: ReplyLimit,
) {
  require without_questions == turns.filter(turn => turn.kind != :procedure)
  claim standing(hand, waiting, turns, reply_limit)
    == standing(hand, waiting, without_questions, reply_limit)

  debate_ignores_questions(turns)
}

// The position of the hand to call after these turns.
fn find_next(hands: [Hand], turns: [Turn], reply_limit: ReplyLimit) -> Int? {
  claim (result is none) == hands.is_empty()
  claim if result is some(at) {
    0 <= at < hands.size and every other in hands { is_fair(turns, hands[at], other, reply_limit) }
  }

  claim if result is some(at) { holds_only_for_others(turns, hands[at], hands, reply_limit) }

  hands.find_min_by(hand => (Int(standing(hand, hands, turns, reply_limit)), hand.number))
}

// Returns the turns so far, and then one for each hand, in the order that they should be called.
// A sort wouldn't do, since each turn changes who has spoken and how long the chain is.
pub fn play_out(past: [Turn], hands: [Hand], reply_limit: ReplyLimit) -> List<Turn> {
  claim result.size == past.size + hands.size and result[..past.size] == past
  claim is_permutation(result[past.size..].map(turn => turn.hand), hands)
  claim every i in past.size..result.size {
    result[i].kind == kind_taken(result[i].hand, result[..i])
  }

  claim every i in past.size..result.size {
    every j in i + 1..result.size {
      is_fair(result[..i], result[i].hand, result[j].hand, reply_limit)
    }
  }

  claim every i in past.size..result.size {
    still_up = result[i..].map(turn => turn.hand)
    holds_only_for_others(result[..i], result[i].hand, still_up, reply_limit)
  }

  var turns = past.list(), waiting = hands.list()
  while find_next(waiting, turns, reply_limit) is some(at) {
    invariant is_permutation(turns[past.size..].map(turn => turn.hand) + waiting, hands)

    // Each hand that's been placed was fair to all those still waiting, and so to all that follow.
    invariant every i in past.size..turns.size {
      every other in waiting { is_fair(turns[..i], turns[i].hand, other, reply_limit) }
    }

    // The hands that were up at each place have been placed since, or are still waiting.
    invariant every i in past.size..turns.size {
      still_up = turns[i..].map(turn => turn.hand) + waiting
      holds_only_for_others(turns[..i], turns[i].hand, still_up, reply_limit)
    }

    spec placed = turns
    spec were_waiting = waiting
    turns.push(waiting.remove(at).turn_after(turns))

    // Placing a hand only moves it within each of those lists.
    prove every i in past.size..turns.size {
      still_up = turns[i..].map(turn => turn.hand) + waiting
      holds_only_for_others(turns[..i], turns[i].hand, still_up, reply_limit)
    } by {
      holds_in_any_order(
        turns[..i],
        turns[i].hand,
        placed[i..].map(turn => turn.hand) + were_waiting,
        turns[i..].map(turn => turn.hand) + waiting,
        reply_limit,
      )
    }
  }

  turns
}
