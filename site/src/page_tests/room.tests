// The display for the room.
import test_tabs { css, open_tab, role, wait }
import ./helpers/readings { queued }
import ./helpers/steps { open_meeting, tap_names }

with test_tabs

test "the room's display follows the chair's tab from start to end" {
  room = open_tab("/?view=room")
  expect room.is_visible("The meeting hasn't begun.")

  chair = open_tab("/")
  chair.click("Try a sample meeting")
  expect chair.attribute("Show the room", "href") == "?view=room"
  chair.click("Next: Hugo")
  wait(10s)
  expect room.texts(css(".now h2, .length")) == ["Hugo", "0:10 of 0:30"]
  expect queued(room) == "Femi Ines Kofi Elif Greta" and room.is_visible("and 2 more")
  expect room.texts(role(:timer)) == ["14:45 left"]

  chair.click("Undo")
  expect room.texts(css(".now h2")) == ["Noor"]
  chair.click("End meeting")
  expect room.is_visible("The meeting has ended.")
}

test "opening the room's display leaves Undo as it was" {
  tab = open_meeting()
  tap_names(tab, "Cy Ana")
  open_tab("/?view=room").reload()
  tab.click("Undo")
  expect queued(tab) == "Cy"
}
