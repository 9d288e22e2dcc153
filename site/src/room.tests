import test_tabs { css, open_tab, role, wait }
import ./readings { queued }

test "the room's display follows the chair's tab from start to end" with test_tabs {
  room = open_tab("/?view=room")
  expect room.is_visible("The meeting hasn't begun.")

  chair = open_tab("/")
  chair.click("Try a sample meeting")
  expect chair.attribute("Show the room", "href") == "?view=room"
  chair.click("Next: Hugo")
  wait(10s)
  expect room.texts(css(".now h2, .length")) == ["Hugo", "0:10 of 0:30"]
  expect queued(room) == "Femi Ines Kofi Elif Greta" and room.is_visible("and 2 more")
  expect room.texts(role(:timer)) == ["14:45 left"]

  chair.click("Undo")
  expect room.texts(css(".now h2")) == ["Noor"]
  chair.click("End meeting")
  expect room.is_visible("The meeting has ended.")
}
