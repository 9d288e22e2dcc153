// Decides who speaks next, and who after that.
import ./chains { chain_length, debate_on, replies_in_duel }
import ./hands { Hand, Turn, has_spoken }

// Why a hand is where it is in the queue. An earlier case goes before a later one.
pub type Standing =
  | procedure
  | reply
  | new_voice
  | heard_before
  | chain_cut  // The latest point has had all its replies.
  | duel_cut   // This person and one other have had all theirs.

pub fn standing(hand: Hand, turns: [Turn], reply_limit: Int) -> Standing {
  if hand.kind == :procedure { return :procedure }
  if hand.kind == :reply {
    debate = debate_on(turns, hand.topic)
    if replies_in_duel(debate, hand.person) >= reply_limit { return :duel_cut }
    if not hand.is_late_reply(turns) {
      return if chain_length(debate) < reply_limit { :reply } else { :chain_cut }
    }
  }

  if has_spoken(turns, hand.person) { :heard_before } else { :new_voice }
}

// The position of the hand to call after these turns.
fn find_next(hands: [Hand], turns: [Turn], reply_limit: Int) -> Int? {
  hands.find_min_by(hand => (Int(standing(hand, turns, reply_limit)), hand.number))
}

// Returns the turns so far, and then one for each hand, in the order that they should be called.
// A sort wouldn't do, since each turn changes who has spoken and how long the chain is.
pub fn play_out(past: [Turn], hands: [Hand], reply_limit: Int) -> List<Turn> {
  var turns = past.list(), waiting = hands.list()
  while find_next(waiting, turns, reply_limit) is some(at) {
    turns.push(waiting.remove(at).turn_after(turns))
  }

  turns
}
