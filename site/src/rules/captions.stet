// Says what a tap did, so that the chair can see what Undo will take back.
import ./floor { Floor }
import ./meeting { Meeting, Tap }

pub fn caption_for(tap: Tap, before: Meeting, after: Meeting) -> Text {
  match tap {
    :move_to(topic) => "Moved to “{topic}”"
    :bring(topic) => "Brought the hands left on “{topic}”"
    :run_clock => "Started the clock"
    :stop_clock => "Paused the clock"
    :replan(_) => "Changed the settings"
    :close => "Ended the meeting"
    :reopen => "Reopened the meeting"
    else => floor_change(before.floor, after.floor)
  }
}

// What a tap on a name does depends on where that person stood, so this goes by its effect.
fn floor_change(before: Floor, after: Floor) -> Text {
  if after.speaker != before.speaker {
    if after.speaker is some(speaker) { return "{speaker.turn.hand.person} started speaking" }
    if before.speaker is some(speaker) { return "{speaker.turn.hand.person} finished" }
  }

  if after.hands.first_where(it => not before.hands.has(it)) is some(hand) {
    if before.hands.any(it => it.number == hand.number and it.points_before != hand.points_before) {
      return "{hand.person} renewed a reply"
    }

    if hand.topic != after.topic { return "{hand.person} is parked for “{hand.topic}”" }
    return "{hand.person} has a {hand.kind.label.lower_ascii()}"
  }

  lowered = before.hands.first_where(it => not after.hands.has(it)) else return ""
  "{lowered.person} lowered a hand"
}
