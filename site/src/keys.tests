import test_tabs { css, open_tab, role, wait }
import unicode
import ./readings { places, queued }
import ./rules/hands { Kind }
import ./steps { fill_in, find_and_run, move_to, open_meeting, tap_names, untimed_meeting }

with test_tabs

test "keys start, finish, pause and undo, and a held key counts once" {
  tab = open_meeting()
  tap_names(tab, "Bo Ana")
  tab.key_down("n")
  tab.key_repeat("n")
  tab.key_up("n")
  expect queued(tab) == "Ana"
  tab.press("f")
  tab.press("p")
  expect tab.is_visible("The floor is open") and tab.is_visible("Start the clock")
  for _ in 0..3 { tab.press("ctrl+z") }
  expect queued(tab) == "Bo Ana"
}

test "a hand can be raised by typing a name" {
  tab = open_meeting()
  find_and_run(tab, "cy reply")
  expect queued(tab) == "Cy" and tab.texts(css(".reason")) == ["Direct reply"]
}

test "typing Cy's name finds Cy and not Lucy, and typing Ed's doesn't find Redo" {
  tab = fill_in("Lucy, Cy, Ed")
  tab.click("Open the floor")
  for typed in ["cy reply", "ed"] { find_and_run(tab, typed) }
  expect queued(tab) == "Cy Ed"
}

// Each of these holds another, or is part of another or of a command, or differs only by an accent.
const alike: List<Text> = [
  "Ann", "Anna", "Mary Ann", "Ann B", "Zoe", "Zoë", "Ed", "Fin", "Art", "Han", "Undo",
]

test "a whole name offers that person first, whoever else is there and in either order" {
  tab = fill_in(each(alike, alike.reversed()).join(", "))
  tab.click("Open the floor")
  tab.press("/")
  for name in alike {
    for (more, kind) in [(Text(""), Kind.point)] + Kind.all.map(it => (" {it.noun}", it)) {
      tab.type(css("dialog input"), unicode.lower(name) + more)
      expect tab.texts(role(:option)).first() == "{name} {kind.noun}: raise a hand"
    }
  }
}

test "a whole name comes first, though it was entered with two spaces or another has one more accent" {
  (accented, plainer) = ("Ay\u{1ecd}\u{300}", "Ay\u{1ecd}")
  tab = fill_in("Jo  Li, Jo Lin, {accented}, {plainer}")
  tab.click("Open the floor")
  for typed in ["jo li", plainer, accented] { find_and_run(tab, typed) }
  expect tab.texts(css(".queue b")) == ["Jo Li", plainer, accented]

  wait(10s)
  find_and_run(tab, "Jo Li reply")
  expect places(tab)[0] == "Jo Li: Direct reply"
}

test "Escape leaves the palette with nothing done, and an arrow picks another match" {
  tab = open_meeting()
  for keys in ["escape", "down enter"] {
    tab.press("/")
    expect tab.is_focused(css("dialog input")) and tab.value(css("dialog input")) == ""
    tab.type(css("dialog input"), "cy")
    for key in keys.words() { tab.press(key) }
    expect tab.count(css("dialog")) == 0
  }

  expect queued(tab) == "Cy" and tab.texts(css(".reason")) == ["Direct reply"]
}

test "keys do nothing on the room's display, or behind the settings" {
  tab = open_meeting()
  tap_names(tab, "Bo")
  open_tab("/?view=room").press("n")
  tab.click("Settings")
  tab.press_in("Cancel", "n")
  tab.click("Cancel")
  expect queued(tab) == "Bo"
}

test "N follows the queue and not the order of the hands, and can be undone and redone" {
  tab = untimed_meeting(speaker: "Ana", topics: "Rent Roof")
  tap_names(tab, "Ana Ana Bo")
  for (key, speaker, waiting) in [
    ("n", "Bo", "Ana"),
    ("ctrl+z", "The floor is open", "Bo Ana"),
    ("ctrl+shift+z", "Bo", "Ana"),
  ] {
    tab.press(key)
    expect tab.texts(css(".now h2")) == [speaker] and queued(tab) == waiting
  }
}

test "Ctrl+Z takes back End meeting" {
  tab = untimed_meeting(speaker: "Ana", topics: "Rent Roof")
  tab.click("End meeting")
  tab.press("ctrl+z")
  expect tab.texts(css(".now h2")) == ["Ana"]
}

test "the keys for Undo and Redo retrace a whole meeting, through every screen" {
  tab = fill_in("Ana, Bo")
  shown = css("h1, .now h2, .queue b, .caption, .stats")
  var screens: List<List<Text>> = [tab.texts(shown)]
  for button in [
    "Open the floor", "Reply: Bo", "Next: Bo", "End meeting", "Reopen", "End meeting",
  ] {
    tab.click(button)
    screens.push(tab.texts(shown))
  }

  for (key, expected) in [("ctrl+z", screens.reversed()), ("ctrl+shift+z", screens)] {
    for screen in expected[1..] {
      tab.press(key)
      expect tab.texts(shown) == screen
    }
  }
}

test "in a field of the first screen, the key for Redo is left to the text" {
  tab = open_meeting()
  tab.click("Undo")
  tab.press_in("Meeting", "ctrl+shift+z")
  expect tab.is_visible("Back to the meeting")
}

test "P starts a clock that's stopped" {
  tab = open_meeting()
  tab.press("p")
  expect tab.is_visible("Pause the clock")
}

test "typing a name raises a hand on the current topic, and typing it again starts the turn" {
  tab = untimed_meeting(speaker: "Ana", topics: "Rent Roof")
  move_to(tab, "Roof")
  for (speaker, waiting) in [("Ana", "Cy"), ("Cy", "")] {
    find_and_run(tab, "cy point")
    expect tab.texts(css(".now h2")) == [speaker] and queued(tab) == waiting
  }
}
