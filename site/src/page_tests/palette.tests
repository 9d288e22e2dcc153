// Finding a name or a command by typing it after /.
import test_tabs { css, role, wait }
import unicode
import ../rules/hands { Kind }
import ./helpers/readings { places, queued }
import ./helpers/steps { fill_in, find_and_run, move_to, open_meeting, untimed_meeting }

with test_tabs

test "a hand can be raised by typing a name" {
  tab = open_meeting()
  find_and_run(tab, "cy reply")
  expect queued(tab) == "Cy" and tab.texts(css(".reason")) == ["Direct reply"]
}

test "typing Cy's name finds Cy and not Lucy, and typing Ed's doesn't find Redo" {
  tab = fill_in("Lucy, Cy, Ed")
  tab.click("Open the floor")
  for typed in ["cy reply", "ed"] { find_and_run(tab, typed) }
  expect queued(tab) == "Cy Ed"
}

// Each of these holds another, or is part of another or of a command, or differs only by an accent.
const alike: List<Text> = [
  "Ann", "Anna", "Mary Ann", "Ann B", "Zoe", "Zoë", "Ed", "Fin", "Art", "Han", "Undo",
]

test "a whole name offers that person first, whoever else is there and in either order" {
  tab = fill_in(each(alike, alike.reversed()).join(", "))
  tab.click("Open the floor")
  tab.press("/")
  for name in alike {
    for (more, kind) in [(Text(""), Kind.point)] + Kind.all.map(it => (" {it.noun}", it)) {
      tab.type(css("dialog input"), unicode.lower(name) + more)
      expect tab.texts(role(:option)).first() == "{name} {kind.noun}: raise a hand"
    }
  }
}

test "a whole name comes first, though it was entered with two spaces or another has one more accent" {
  (accented, plainer) = ("Ay\u{1ecd}\u{300}", "Ay\u{1ecd}")
  tab = fill_in("Jo  Li, Jo Lin, {accented}, {plainer}")
  tab.click("Open the floor")
  for typed in ["jo li", plainer, accented] { find_and_run(tab, typed) }
  expect tab.texts(css(".queue b")) == ["Jo Li", plainer, accented]

  wait(10s)
  find_and_run(tab, "Jo Li reply")
  expect places(tab)[0] == "Jo Li: Direct reply"
}

test "Escape leaves the palette with nothing done, and an arrow picks another match" {
  tab = open_meeting()
  for keys in ["escape", "down enter"] {
    tab.press("/")
    expect tab.is_focused(css("dialog input")) and tab.value(css("dialog input")) == ""
    tab.type(css("dialog input"), "cy")
    for key in keys.words() { tab.press(key) }
    expect tab.count(css("dialog")) == 0
  }

  expect queued(tab) == "Cy" and tab.texts(css(".reason")) == ["Direct reply"]
}

test "typing a name raises a hand on the current topic, and typing it again starts the turn" {
  tab = untimed_meeting(speaker: "Ana", topics: "Rent Roof")
  move_to(tab, "Roof")
  for (speaker, waiting) in [("Ana", "Cy"), ("Cy", "")] {
    find_and_run(tab, "cy point")
    expect tab.texts(css(".now h2")) == [speaker] and queued(tab) == waiting
  }
}
