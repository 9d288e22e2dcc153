// Whose hands are up, who is speaking, and who has spoken.
import json { Json }
import ./fairness { kind_taken }
import ./hands { Hand, Kind, Seconds, Turn, points_made }

pub data Speaker is Json { turn: Turn, start: Seconds }
pub data Speech is Json { turn: Turn, start: Seconds, length: Seconds }

pub fn Speaker.speech_until(self, now: Seconds) -> Speech {
  claim result.turn == @turn and result.start == @start
  claim if now >= @start { @start + result.length == now } else { result.length == 0 }

  // A device's clock can be put back while someone is speaking.
  Speech { turn: @turn, start: @start, length: max(now - @start, 0) }
}

pub type Floor {
  pub readonly topic: Text,
  // A hand on a later topic is parked, and one on an earlier topic is left behind.
  pub readonly hands: List<Hand> = [],
  pub readonly speaker: Speaker? = none,
  pub readonly finished: List<Speech> = [],
  next_number: Int = 0,
}
  // The earlier hand has the lower number, which is what breaks a tie in the queue.
  // allow(slow-guard): a room has a few dozen hands up at most.
  claim every j in 0..@hands.size {
    every i in 0..j { @hands[i].number < @hands[j].number }
  }
  claim every hand in @hands { hand.number < @next_number }
  // A procedural question is always on the current topic.
  claim every hand in @hands { hand.kind != :procedure or hand.topic == @topic }
  // Nothing but calling a hand adds a turn, and nothing changes or removes one.
  claim every method except [call] { @record() == old @record() }
  claim every method except [call, finish] {
    @speaker == old @speaker and @finished == old @finished
  }
  claim every method except [move_to] { @topic == old @topic }
  claim every method except [mark] {
    if old @is_consistent() { @is_consistent() }
  }

pub Floor is Json

pub fn Floor.new(topic: Str) -> Floor {
  claim result.topic == topic and result.hands.is_empty() and result.record().is_empty()
  claim result.is_consistent()

  Floor { topic }
}

// Every turn so far, including the one that's going on.
pub spec fn Floor.record(self) -> [Turn] {
  @finished.map(speech => speech.turn)
    + (if @speaker is some(speaker) { [speaker.turn] } else { [] })
}

// A new floor is like this, and every method keeps it so. As claims on the type, these would be
// tested on each load, and would need a new version of what's saved.
pub spec fn Floor.is_consistent(self) -> Bool {
  turns = @record()

  // No hand has had two turns or is still up after its turn, and its number isn't given out again.
  has_each_hand_once = every j, turn in turns {
    turn.hand.number < @next_number
      and (every hand in @hands { hand.number != turn.hand.number })
      and (every i in 0..j { turns[i].hand.number != turn.hand.number })
  }

  // Nobody has two hands of one kind up on a topic.
  has_no_doubles = every a in @hands {
    every b in @hands {
      if a.person == b.person and a.kind == b.kind and a.topic == b.topic { a.number == b.number }
    }
  }

  // No hand answers a point that's still to come, so the next point cuts off every reply.
  answers_past_points = every hand in @hands {
    hand.points_before <= turns.count(turn => turn.kind == :point)
  }

  has_each_hand_once and has_no_doubles and answers_past_points
}

pub spec fn Floor.has_hand(self, person: Str, kind: Kind, topic: Str) -> Bool {
  any hand in @hands {
    hand.person == person and hand.kind == kind and hand.topic == topic
  }
}

pub spec fn Floor.hands_on(self, topic: Str) -> [Hand] {
  @hands.filter(hand => hand.topic == topic)
}

pub fn Floor.turns(self) -> List<Turn> {
  claim result == @record()

  var turns = @finished.map(speech => speech.turn)
  if @speaker is some(speaker) { turns.push(speaker.turn) }
  turns
}

pub fn Floor.speeches(self, now: Seconds) -> List<Speech> {
  claim result == @finished + (if @speaker is some(it) { [it.speech_until(now)] } else { [] })

  var speeches = copy @finished
  if @speaker is some(speaker) { speeches.push(speaker.speech_until(now)) }
  speeches
}

pub fn Floor.is_speaking(self, person: Str) -> Bool {
  @speaker is some(speaker) and speaker.turn.hand.person == person
}

pub fn Floor.find_hand(self, person: Str, kind: Kind, topic: Str) -> Hand? {
  @hands.first_where(hand => hand.person == person and hand.kind == kind and hand.topic == topic)
}

// Only a new point can be raised or marked for another topic.
pub fn Floor.can_be_up(self, kind: Kind, topic: Str) -> Bool { kind == :point or topic == @topic }

// Someone may have one hand of each kind up, so that asking a question doesn't cost their place.
pub fn Floor.raise(edit self, person: Str, kind: Kind, topic: Str, now: Seconds) {
  spec rises = not old @has_hand(person, kind, topic) and (kind == :point or topic == old @topic)
  claim @hands.starts_with(old @hands)
  claim @hands.size == old @hands.size + (if rises { 1 } else { 0 })
  claim every hand in @hands[old @hands.size..] {
    hand.person == person and hand.kind == kind and hand.topic == topic and hand.raised_at == now
  }

  // The new hand is later than all the others. It answers the latest point, even one that's going
  // on.
  claim every hand in @hands[old @hands.size..] {
    hand.points_before == @record().count(turn => turn.kind == :point)
      and every earlier in old @hands { earlier.number < hand.number }
  }

  if not @can_be_up(kind, topic) { return }
  if @find_hand(person, kind, topic) is not none { return }
  points_before = points_made(@turns())
  @hands.push(Hand { number: @next_number, person, kind, topic, raised_at: now, points_before })
  @next_number += 1
}

// Changes what a hand is up for.
pub fn Floor.mark(edit self, number: Int, kind: Kind, topic: Str) {
  spec makes_a_double = any hand in old @hands {
    hand.number == number and (old self).has_hand(hand.person, kind, topic)
  }

  claim if old @is_consistent() and not makes_a_double { @is_consistent() }

  // No hand comes or goes, each is as early as it was, and the others aren't touched.
  claim @hands.size == old @hands.size
  claim every i, hand in old @hands {
    is_marked = hand.number == number and (kind == :point or topic == @topic)
    @hands[i] == if is_marked { Hand { ..hand, kind, topic } } else { hand }
  }

  if not @can_be_up(kind, topic) { return }
  at = @hands.find_where(hand => hand.number == number) else return
  @hands[at] = Hand { ..@hands[at], kind, topic }
}

// Has a hand answer the latest point. It's as early as it was, and the others aren't touched.
pub fn Floor.renew(edit self, number: Int) {
  spec points = (old @record()).count(turn => turn.kind == :point)
  claim @hands.size == old @hands.size
  claim every i, hand in old @hands {
    @hands[i] == if hand.number == number { Hand { ..hand, points_before: points } } else { hand }
  }

  at = @hands.find_where(hand => hand.number == number) else return
  @hands[at].points_before = points_made(@turns())
}

// Whether this hand could join the current topic without giving its person two of one kind there.
pub fn Floor.has_room_for(self, hand: Hand) -> Bool {
  claim result == not @has_hand(hand.person, hand.kind, @topic)

  @find_hand(hand.person, hand.kind, @topic) is none
}

// This hand as it will be once those on `topic` have been brought to the current one.
fn Floor.once_brought(self, hand: Hand, topic: Str) -> Hand {
  if hand.topic == topic and @has_room_for(hand) { Hand { ..hand, topic: @topic } } else { hand }
}

pub fn Floor.bring(edit self, topic: Str) {
  @hands = @hands.map(hand => @once_brought(hand, topic))
}

pub fn Floor.lower(edit self, number: Int) {
  claim @hands == (old @hands).filter(hand => hand.number != number)

  @hands.retain(hand => hand.number != number)
}

// Gives the floor to a hand, wherever it is in the queue, since the chair has the last word.
pub fn Floor.call(edit self, number: Int, now: Seconds) {
  // Nobody's hand comes down unless they get to speak.
  claim every hand in old @hands { @hands.has(hand) or @speaker?.turn.hand == hand }

  // The last speech ends, and this hand comes down and is recorded as the queue took it.
  claim every hand in old @hands {
    if hand.number == number and hand.topic == @topic {
      @speaker == Speaker { turn: Turn { hand, kind: kind_taken(hand, old @record()) }, start: now }
        and @finished == old @speeches(now)
        and @hands == (old @hands).filter(other => other.number != number)
    }
  }

  claim self == old self
    or any hand in old @hands { hand.number == number and hand.topic == @topic }

  hand = copy (@hands.first_where(it => it.number == number and it.topic == @topic) else return)
  @finish(now)
  @speaker = Speaker { turn: hand.turn_after(@turns()), start: now }
  @lower(number)
}

pub fn Floor.finish(edit self, now: Seconds) {
  claim @speaker is none and @finished == old @speeches(now) and @hands == old @hands

  if @speaker.take() is some(speaker) { @finished.push(speaker.speech_until(now)) }
}

// The old topic's hands stay with it, in case the meeting comes back. Procedural questions are
// about the meeting itself, so they move along.
pub fn Floor.move_to(edit self, topic: Str) {
  claim @hands.size == old @hands.size
  claim every i, hand in old @hands {
    @hands[i] == if hand.kind == :procedure { Hand { ..hand, topic } } else { hand }
  }

  @hands = @hands.map(hand => if hand.kind == :procedure { Hand { ..hand, topic } } else { hand })
  @topic = topic
}
