// A form or a question may be open in one tab while another tab changes what it's about.
import test_tabs { css, open_tab }
import ./steps { fill_in, finished_meeting, open_meeting, queued, tap_names }

with test_tabs

test "a first screen that was left open doesn't erase the names typed in another tab" {
  left_open = open_tab("/")
  fill_in("Ana, Bo").close()
  left_open.type("Meeting", "Tenants")
  left_open.reload()
  expect left_open.count(css(".chip")) == 2 and left_open.value("Meeting") == "Tenants"
}

test "settings that were left open don't drop a latecomer who was added in another tab" {
  (tab, other) = (open_meeting(), open_tab("/"))
  for it in [tab, other] { it.click("Settings") }
  other.type(css("#people"), "Bea")
  other.click("Save")
  tab.click("Save")
  expect tab.texts(css(".tile b")) == ["Ana", "Bea", "Bo", "Cy", "Di"]
}

test "a question that was left open doesn't erase a meeting that has gone on in another tab" {
  (tab, other) = (finished_meeting(), open_tab("/"))
  tab.click("New meeting")
  other.click("Reopen")
  tap_names(other, "Di")
  tab.click("Start again")
  expect queued(other) == "Cy Di Bo" and queued(tab) == "Cy Di Bo"
}
