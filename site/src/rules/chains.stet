// Measures how long the replies have been going on. There are two counts, since two people could
// otherwise keep the floor between them by slipping in a new point now and then.
import ./fairness { has_third_person, is_by_pair }
import ./hands { Hand, Turn }
import ./ranges { ReplyLimit }

// The points and replies, on every topic. Procedural questions neither lengthen a chain nor end it.
pub fn debate_in(turns: [Turn]) -> List<Turn> { turns.filter(turn => turn.kind != :procedure) }

pub proof fn debate_ignores_questions(turns: [Turn]) {
  claim debate_in(turns.filter(turn => turn.kind != :procedure)) == debate_in(turns)

  if turns.size > 0 { debate_ignores_questions(turns[..turns.size - 1]) }
}

// A chain is the replies that have followed the latest point, whoever made them.
pub fn chain_length(debate: [Turn]) -> Size {
  claim result <= debate.size
  claim every i in debate.size - result..debate.size { debate[i].kind == :reply }
  claim result == debate.size or debate[debate.size - result - 1].kind != :reply

  point = debate.find_last_where(turn => turn.kind != :reply) else return debate.size
  debate.size - point - 1
}

// How many replies the last two speakers have made since a third person spoke. It's 0 if `person`
// isn't one of those two. A cut-off reply that was taken as a point doesn't count.
pub fn replies_by_pair(debate: [Turn], person: Str) -> Int {
  claim every from in 0..debate.size {
    every a: Text {
      every b: Text {
        if is_by_pair(debate[from..], a, b) {
          if person == a or person == b {
            result >= debate[from..].count(turn => turn.kind == :reply)
          } else {
            result == 0
          }
        }
      }
    }
  }

  claim result == 0 or any from in 0..debate.size {
    any other: Text {
      is_by_pair(debate[from..], person, other)
        and result == debate[from..].count(turn => turn.kind == :reply)
    }
  }

  latest = (debate.last() else return 0).hand.person
  rival = (debate.last_where(turn => turn.hand.person != latest) else return 0).hand.person
  if person != latest and person != rival { return 0 }

  third = debate.find_last_where(turn => turn.hand.person != latest and turn.hand.person != rival)
  start = if third is some(at) { at + 1 } else { 0 }
  prove is_by_pair(debate[start..], latest, rival)
  prove is_by_pair(debate[start..], rival, latest)
  debate[start..].count(turn => turn.kind == :reply)
}

// Whether one of these hands is from outside any pair who have had all their replies.
pub fn is_third_person_among(hands: [Hand], turns: [Turn], limit: ReplyLimit) -> Bool {
  claim result == has_third_person(hands, turns, limit)

  debate = debate_in(turns)
  hands.any(hand => replies_by_pair(debate, hand.person) < limit)
}
