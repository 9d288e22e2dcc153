// Adds up each person's part in the meeting.
import ./floor { Speech }
import ./hands { Hand, Kind }

pub type Outcome = spoke | never_reached | silent

// The time and the kinds cover every turn, so someone who only asked questions has them too.
pub data Tally { key person: Text, seconds: Int, kinds: List<Kind>, outcome: Outcome }

// Whether this is the person's line of the report, after these speeches and with these hands up.
pub spec fn is_tally_of(line: Tally, person: Str, speeches: [Speech], hands: [Hand]) -> Bool {
  theirs = speeches.filter(speech => speech.turn.hand.person == person)
  spoke = any speech in theirs { speech.turn.kind is :point | :reply }
  has_hand_up = any hand in hands { hand.person == person }

  line.person == person
    and line.seconds == theirs.sum(speech => Int(speech.length))
    and line.kinds == theirs.map(speech => speech.turn.kind)
    and (line.outcome == :spoke) == spoke
    and (line.outcome == :never_reached) == (has_hand_up and not spoke)
}

pub fn tally(person: Text, speeches: [Speech], hands: [Hand]) -> Tally {
  claim is_tally_of(result, person, speeches, hands)

  var seconds = 0, kinds = List<Kind>()
  for speech in speeches {
    if speech.turn.hand.person != person { continue }
    seconds += speech.length
    kinds.push(speech.turn.kind)
  }

  has_spoken = kinds.any(kind => kind.counts_as_speaking())
  outcome = outcome_of(has_spoken, hands.any(hand => hand.person == person))
  Tally { person, seconds, kinds, outcome }
}

table outcome_of(has_spoken: Bool, has_hand_up: Bool) -> Outcome {
  true  | _     => :spoke
  false | true  => :never_reached
  false | false => :silent
}

// To the nearest whole percent.
pub fn share(part: Int, whole: Int) -> Int {
  if whole <= 0 { 0 } else { (part * 100 + whole / 2) / whole }
}
