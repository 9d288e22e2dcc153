// The shortcuts for Next, Finish and the clock.
import test_tabs { css, open_tab }
import ./helpers/readings { queued }
import ./helpers/steps { open_meeting, tap_names, untimed_meeting }

with test_tabs

test "keys start, finish, pause and undo, and a held key counts once" {
  tab = open_meeting()
  tap_names(tab, "Bo Ana")
  tab.key_down("n")
  tab.key_repeat("n")
  tab.key_up("n")
  expect queued(tab) == "Ana"
  tab.press("f")
  tab.press("p")
  expect tab.is_visible("The floor is open") and tab.is_visible("Start the clock")
  for _ in 0..3 { tab.press("ctrl+z") }
  expect queued(tab) == "Bo Ana"
}

test "keys do nothing on the room's display, or behind the settings" {
  tab = open_meeting()
  tap_names(tab, "Bo")
  open_tab("/?view=room").press("n")
  tab.click("Settings")
  tab.press_in("Cancel", "n")
  tab.click("Cancel")
  expect queued(tab) == "Bo"
}

test "N follows the queue and not the order of the hands, and can be undone and redone" {
  tab = untimed_meeting(speaker: "Ana", topics: "Rent Roof")
  tap_names(tab, "Ana Ana Bo")
  for (key, speaker, waiting) in [
    ("n", "Bo", "Ana"),
    ("ctrl+z", "The floor is open", "Bo Ana"),
    ("ctrl+shift+z", "Bo", "Ana"),
  ] {
    tab.press(key)
    expect tab.texts(css(".now h2")) == [speaker] and queued(tab) == waiting
  }
}

test "P starts a clock that's stopped" {
  tab = open_meeting()
  tab.press("p")
  expect tab.is_visible("Pause the clock")
}
