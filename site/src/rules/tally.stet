// Adds up each person's part in the meeting.
import ./floor { Speech }
import ./hands { Hand, Kind }

pub type Outcome = spoke | never_reached | silent

// The time and the kinds cover every turn, so someone who only asked questions has them too.
pub data Tally { key person: Text, seconds: Int, kinds: List<Kind>, outcome: Outcome }

pub fn tally(person: Text, speeches: [Speech], hands: [Hand]) -> Tally {
  spec spoke = any speech in speeches {
    speech.turn.hand.person == person and speech.turn.kind is :point | :reply
  }

  claim result.seconds == speeches.sum(speech => if speech.turn.hand.person == person {
    Int(speech.length)
  } else {
    0
  })

  claim (result.outcome == :spoke) == spoke
  claim (result.outcome == :never_reached)
    == (not spoke and any hand in hands { hand.person == person })

  var seconds = 0, kinds = List<Kind>()
  for speech in speeches {
    if speech.turn.hand.person != person { continue }
    seconds += speech.length
    kinds.push(speech.turn.kind)
  }

  has_spoken = kinds.any(kind => kind.counts_as_speaking())
  outcome = outcome_of(has_spoken, hands.any(hand => hand.person == person))
  Tally { person, seconds, kinds, outcome }
}

table outcome_of(has_spoken: Bool, has_hand_up: Bool) -> Outcome {
  true  | _     => :spoke
  false | true  => :never_reached
  false | false => :silent
}

// To the nearest whole percent.
pub fn share(part: Int, whole: Int) -> Int {
  if whole <= 0 { 0 } else { (part * 100 + whole / 2) / whole }
}
