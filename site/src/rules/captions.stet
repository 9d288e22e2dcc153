// Says what a tap did, so that the chair can see what Undo will take back.
import unicode
import ./floor { Floor }
import ./meeting { Meeting, Tap }

// This leaves room for 20 letters, with spaces and punctuation between them.
const longest_name = 28

pub fn caption_for(tap: Tap, before: Meeting, after: Meeting) -> Text {
  match tap {
    :move_to(topic) => "Moved to “{shortened(topic)}”"
    :bring(topic) => "Brought the hands left on “{shortened(topic)}”"
    :run_clock => "Started the clock"
    :stop_clock => "Paused the clock"
    :replan(_) => "Changed the settings"
    :close => "Ended the meeting"
    :reopen => "Reopened the meeting"
    else => floor_change(before.floor, after.floor)
  }
}

// What a tap on a name does depends on where that person stood, so this goes by its effect.
fn floor_change(before: Floor, after: Floor) -> Text {
  if after.speaker != before.speaker {
    if after.speaker is some(speaker) {
      return "{shortened(speaker.turn.hand.person)} started speaking"
    }

    if before.speaker is some(speaker) { return "{shortened(speaker.turn.hand.person)} finished" }
  }

  if after.hands.first_where(it => not before.hands.has(it)) is some(hand) {
    if before.hands.any(it => it.number == hand.number and it.points_before != hand.points_before) {
      return "{shortened(hand.person)} renewed a reply"
    }

    if hand.topic != after.topic {
      return "{shortened(hand.person)} is parked for “{shortened(hand.topic)}”"
    }

    return "{shortened(hand.person)} has a {hand.kind.label.lower_ascii()}"
  }

  lowered = before.hands.first_where(it => not after.hands.has(it)) else return ""
  "{shortened(lowered.person)} lowered a hand"
}

// A long name or topic would push the rest of the words out of view.
fn shortened(name: Str) -> Text {
  if unicode.grapheme_count(name) <= longest_name { return name }
  "{unicode.first_graphemes(name, longest_name - 1)}…"
}

expect shortened("e\u{301}".repeat(28)) == "e\u{301}".repeat(28)
expect shortened("e\u{301}".repeat(29)) == "{"e\u{301}".repeat(27)}…"
