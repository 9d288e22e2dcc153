// Undo and Redo, by their buttons and their keys.
import test_tabs { css, role, wait }
import ./helpers/readings { queued, topic_clock }
import ./helpers/steps {
  add_topics, fill_in, move_to, open_meeting, speak, tap_names, timed_meeting, untimed_meeting,
}

with test_tabs

test "undoing a wrong start puts the hand back, and the old speaker carries on" {
  tab = open_meeting()
  tap_names(tab, "Ana Cy Bo Di")
  speak(tab, "Ana", 20s)
  speak(tab, "Bo", 5s)
  expect queued(tab) == "Cy Di" and tab.is_visible("Bo started speaking")
  tab.click("Undo")
  expect queued(tab) == "Cy Bo Di" and tab.texts(css(".now h2")) == ["Ana"]
  expect tab.texts(css(".length")) == ["0:25 of 2:00"]
  tab.click("Redo")
  expect queued(tab) == "Cy Di" and tab.is_disabled("Redo")
  tab.click("Undo")
  tab.reload()
  expect queued(tab) == "Cy Bo Di"
}

test "what's been redone outlasts a reload" {
  tab = open_meeting()
  tap_names(tab, "Cy Ana Bo")
  for button in ["Undo", "Undo", "Redo"] { tab.click(button) }
  tab.reload()
  expect queued(tab) == "Cy Ana"
}

test "ending by mistake can be undone, without cutting the speaker off" {
  tab = open_meeting()
  tap_names(tab, "Ana Ana Bo")
  tab.click("End meeting")
  wait(3s)
  tab.click("Undo")
  expect queued(tab) == "Bo" and tab.texts(css(".length")) == ["0:03 of 2:00"]
}

test "one Undo too many doesn't lose the meeting" {
  tab = open_meeting()
  tap_names(tab, "Cy")
  for button in ["Undo", "Undo", "Back to the meeting", "Redo"] { tab.click(button) }
  expect queued(tab) == "Cy"
}

test "Ctrl+Z takes back End meeting" {
  tab = untimed_meeting(speaker: "Ana", topics: "Rent Roof")
  tab.click("End meeting")
  tab.press("ctrl+z")
  expect tab.texts(css(".now h2")) == ["Ana"]
}

test "the keys for Undo and Redo retrace a whole meeting, through every screen" {
  tab = fill_in("Ana, Bo")
  shown = css("h1, .now h2, .queue b, .caption, .stats")
  var screens: List<List<Text>> = [tab.texts(shown)]
  for button in [
    "Open the floor", "Reply: Bo", "Next: Bo", "End meeting", "Reopen", "End meeting",
  ] {
    tab.click(button)
    screens.push(tab.texts(shown))
  }

  for (key, expected) in [("ctrl+z", screens.reversed()), ("ctrl+shift+z", screens)] {
    for screen in expected[1..] {
      tab.press(key)
      expect tab.texts(shown) == screen
    }
  }
}

test "in a field of the first screen, the key for Redo is left to the text" {
  tab = open_meeting()
  tab.click("Undo")
  tab.press_in("Meeting", "ctrl+shift+z")
  expect tab.is_visible("Back to the meeting")
}

test "undoing Pause charges the time since, and redoing it gives that back" {
  tab = timed_meeting()
  wait(1m)
  tab.click("Pause the clock")
  wait(10m)
  for (button, speech, left, on_topic, next) in [
    ("Undo", "11:00 of 2:00", "29:00 left", "Rent: 1:00 over", "Next topic: Roof"),
    ("Redo", "1:00 of 2:00", "39:00 left, paused", "Rent: 9:00 left", "Nobody is waiting"),
  ] {
    tab.click(button)
    expect tab.texts(css(".now h2, .length, button.next")) == ["Di", speech, next]
    expect tab.texts(role(:timer)) == [left] and topic_clock(tab) == on_topic
  }
}

test "Undo's words shorten a name or a topic of more than 28 characters" {
  (long, whole) = ("Christopher Featherstonehaugh", "Christopher Featherstonehall")
  topic = "What to do about the leaking roof"
  tab = fill_in("{long}, {whole}")
  add_topics(tab, ["Rent", topic])
  tab.click("Open the floor")
  for (name, shown) in [(long, "Christopher Featherstonehau…"), (whole, whole)] {
    for deed in ["has a new point", "started speaking", "finished"] {
      tab.click(css(".tile .name b", text: name))
      expect tab.texts(css(".caption")) == ["{shown} {deed}"]
    }
  }

  move_to(tab, topic)
  expect tab.texts(css(".caption")) == ["Moved to “What to do about the leakin…”"]
}
