// Each name's five seconds. A tap on a name raises a point, and until they're up, Reply, Procedure
// or the bookmark marks that hand and doesn't add another.
import json { Json }
import ./hands { Hand }

const marking_time = 5s

// It goes by the hand's number, which stays the same wherever the hand is brought.
data NameTap { hand_number: Int, at: Moment }

// For each name, the latest tap on it that raised a hand, until that hand is marked.
pub type Marking { unmarked: Map<Text, NameTap> = Map() }
pub Marking is Json

pub fn Marking.new() -> Marking { Marking {} }

// When this hand's five seconds began, if it's its name's latest and hasn't been marked.
pub spec fn Marking.tapped_at(self, hand: Hand) -> Moment? {
  tap = try @unmarked.get(hand.person)
  if tap.hand_number == hand.number { tap.at } else { none }
}

pub fn Marking.start(edit self, hand: Hand, now: Moment) {
  @unmarked[hand.person] = NameTap { hand_number: hand.number, at: now }
}

// This person's hand, if it's still among those that are up and its five seconds aren't over.
pub fn Marking.hand_to_mark(self, person: Text, hands: [Hand], now: Moment) -> Hand? {
  tap = try @unmarked.get(person)
  if not (0s <= now - tap.at < marking_time) { return none }
  hands.first_where(hand => hand.person == person and hand.number == tap.hand_number)
}

// A hand is only marked once.
pub fn Marking.end(edit self, hand: Hand) { @unmarked.swap_remove(hand.person) }
