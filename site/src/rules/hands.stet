// What a raised hand is, and what it becomes once it's called.
import json { Json }
import ./fairness

// A reading of the meeting's clock, or a length of time on it.
pub type Seconds = Size

pub table Kind | label: Str            | noun: Str  | plural: Str {
  point        | "New point"           | "point"    | "points"
  reply        | "Direct reply"        | "reply"    | "replies"
  procedure    | "Procedural question" | "question" | "questions"
}

pub data Hand is Json {
  // Hands are numbered as they rise, so two that rise in the same second still have an order.
  key number: Int,
  person: Text,
  kind: Kind,
  topic: Text,
  raised_at: Seconds,
  // How many points had been made when it rose, which says what a reply is answering.
  points_before: Int,
}

// A turn has its hand's kind, except that a reply that's been cut off is taken as a new point.
pub data Turn is Json { hand: Hand, kind: Kind }

pub fn points_made(turns: [Turn]) -> Int { turns.count(turn => turn.kind == :point) }

pub fn Kind.counts_as_speaking(self) -> Bool { self != :procedure }

pub fn has_spoken(turns: [Turn], person: Str) -> Bool {
  claim result == any turn in turns { turn.hand.person == person and turn.kind is :point | :reply }

  turns.any(turn => turn.hand.person == person and turn.kind.counts_as_speaking())
}

// Whether this is a reply, and a point has begun since it rose or was last renewed.
pub fn Hand.is_cut_off(self, turns: [Turn]) -> Bool {
  claim result == fairness.is_cut_off(self, turns)

  @kind == :reply and @points_before < points_made(turns)
}

pub fn Hand.turn_after(self, turns: [Turn]) -> Turn {
  claim result.hand == self and result.kind == fairness.kind_taken(self, turns)

  Turn { hand: self, kind: if @is_cut_off(turns) { :point } else { @kind } }
}
