// One meeting in two tabs, where a form or a question may be open while the other changes it.
import test_tabs { BrowserTab, css, open_tab, role }
import ./helpers/readings { minutes_fields, queued }
import ./helpers/steps {
  fill_in, finished_meeting, give_minutes, open_meeting, tap_names, timed_meeting, untimed_meeting,
}

with test_tabs

test "a first screen that was left open doesn't erase the names typed in another tab" {
  left_open = open_tab("/")
  fill_in("Ana, Bo").close()
  left_open.type("Meeting", "Tenants")
  left_open.reload()
  expect left_open.count(css(".chip")) == 2 and left_open.value("Meeting") == "Tenants"
}

test "settings that were left open don't drop a latecomer who was added in another tab" {
  (tab, other) = (open_meeting(), open_tab("/"))
  for it in [tab, other] { it.click("Settings") }
  other.type(css("#people"), "Bea")
  other.click("Save")
  tab.click("Save")
  expect tab.texts(css(".tile b")) == ["Ana", "Bea", "Bo", "Cy", "Di"]
}

test "a question that was left open doesn't erase a meeting that has gone on in another tab" {
  (tab, other) = (finished_meeting(), open_tab("/"))
  tab.click("New meeting")
  other.click("Reopen")
  tap_names(other, "Di")
  tab.click("Start again")
  expect queued(other) == "Cy Di Bo" and queued(tab) == "Cy Di Bo"
}

table Field | label: Str            | typed: Str {
  title     | "Meeting"             | "Tenants"
  people    | "People"              | "Bea"
  topics    | "Topics"              | "Bins"
  minutes   | "Minutes in all"      | "55"
  replies   | "Replies in a row"    | "3"
  point     | "Seconds for a point" | "90"
  reply     | "Seconds for a reply" | "20"
}

fn Field.fill(self, tab: BrowserTab) {
  tab.type(role(:field, @label), @typed)
  if self is :people | :topics { tab.press("enter") }
}

fn Field.is_filled(self, tab: BrowserTab) -> Bool {
  if self is :people | :topics { return tab.has_text(css("form"), @typed) }
  tab.value(role(:field, @label)) == @typed
}

test "whichever setting another tab saves, open settings keep both it and their own changes" {
  theirs = each(Field.all)
  (tab, other) = (open_meeting(), open_tab("/"))
  for it in [tab, other] { it.click("Settings") }
  for field in Field.all.filter(it => it != theirs) { field.fill(tab) }
  theirs.fill(other)
  for it in [other, tab] { it.click("Save") }

  other.click("Settings")
  expect Field.all.filter(field => not field.is_filled(other)) == []
}

test "a first screen that's filled in from two tabs by turns keeps every field" {
  tabs = [open_tab("/"), open_tab("/")]
  for i, field in Field.all { field.fill(tabs[i % 2]) }
  tabs[0].reload()
  for tab in tabs {
    expect Field.all.filter(field => not field.is_filled(tab)) == []
  }
}

test "starting again erases only the report that it asked about" {
  meanwhile = each(
    "Reopen",
    "Reopen, Bo: raise a new point, End meeting",
    "New meeting, Start again, Open the floor",
    "New meeting, Start again, Open the floor, End meeting",
  )
  (tab, other) = (untimed_meeting(speaker: "Ana", topics: "Rent Roof"), open_tab("/"))
  for button in ["End meeting", "New meeting"] { tab.click(button) }
  for button in meanwhile.split_text(", ") { other.click(button) }
  saved = other.stored(:unsent, "meeting")
  tab.click("Start again")
  expect other.stored(:unsent, "meeting") == saved
}

test "two tabs keep one queue" {
  tab = open_meeting()
  other = open_tab("/")
  tap_names(tab, "Cy")
  tap_names(other, "Ana")
  tap_names(tab, "Bo")
  expect queued(tab) == "Cy Ana Bo" and queued(other) == "Cy Ana Bo"
}

test "Undo can't erase what another tab has done" {
  tab = open_meeting()
  tap_names(tab, "Cy")
  expect not tab.is_disabled("Undo")
  tap_names(open_tab("/"), "Ana")
  expect tab.is_disabled("Undo")
}

test "open settings take in the minutes that another tab saves, and keep their own" {
  (tab, other) = (timed_meeting(), open_tab("/"))
  for it in [tab, other] { it.click("Settings") }
  give_minutes(tab, ["", "21"])
  give_minutes(other, ["11", "22", "5"])
  other.click("Save")
  expect minutes_fields(tab) == ["Rent (14)", "Roof 21", "Bins 5"]
  tab.click("Save")
  other.click("Settings")
  expect minutes_fields(other) == ["Rent (14)", "Roof 21", "Bins 5"]
}
