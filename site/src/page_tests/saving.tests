// Reloads, older saves, saves that can't be read, and storage that's full.
import test_tabs { BrowserTab, css, open_tab, wait }
import ./helpers/readings { listed, places, queued, reported_topics }
import ./helpers/steps { fill_in, go_to_next_form, open_meeting, tap_names }

with test_tabs

test "tapping, typing and reloading at random never breaks the page" {
  set_time_limit(120s)
  tab = open_tab("/")
  tab.click("Try a sample meeting")
  tab.run_random_steps(80)
}

fn reports_bad_save(tab: BrowserTab) -> Bool {
  tab.has_text(css("main"), "The saved meeting couldn't be read")
}

test "a saved meeting that can't be read leads to the first screen, which says so" {
  tab = open_meeting()
  expect tab.stored(:unsent, "meeting") is not none
  tab.store(:unsent, "meeting", each(`{"meeting": {"plan": 7}}`, `{"meeting": {"pl`))
  tab.reload()
  expect tab.is_visible("Open the floor") and reports_bad_save(tab)

  // It goes on saying so until another meeting takes that one's place.
  tab.type("Meeting", "Tenants")
  tab.reload()
  expect reports_bad_save(tab)
  tab.click("Open the floor")
  go_to_next_form(tab)
  expect tab.is_visible("Open the floor") and not reports_bad_save(tab)
}

test "a first visit reports no bad save" { expect not reports_bad_save(open_tab("/")) }

// The first version of the page wrote this. Cy has asked a question, and Di has been speaking since
// 0:10, when Cy raised a point. It's 0:30, and Ana's name has just been tapped.
const saved_by_version_1: Str = embed "saves/saved_by_version_1.json"

test "a meeting that the first version saved opens, and its last hand can still be marked" {
  tab = open_tab("/")
  wait(31s)
  tab.store(:unsent, "meeting", saved_by_version_1)
  tab.reload()
  expect tab.texts(css(".now h2, .length")) == ["Di", "0:21 of 2:00"]
  expect places(tab) == ["Cy: New point · new voice", "Ana: New point · new voice"]
  tab.click("Reply: Ana")
  tap_names(tab, "Bo")
  tab.reload()
  tab.click("Reply: Bo")
  expect places(tab) == ["Ana: Direct reply", "Bo: Direct reply", "Cy: New point · new voice"]
}

// The second version wrote this, at 0:10. Cy is left on Rent, and Bo's point on Roof has just cut
// off Ana's reply.
const saved_by_version_2: Str = embed "saves/saved_by_version_2.json"

test "a meeting that the second version saved opens, with a hand left behind and one to renew" {
  tab = open_tab("/")
  wait(11s)
  tab.store(:unsent, "meeting", saved_by_version_2)
  tab.reload()
  expect places(tab) == ["Ana: Reply cut off · now a point"] and tab.texts(css(".left b")) == ["Cy"]
  tab.click("Reply: Ana")
  expect places(tab) == ["Ana: Direct reply"]
}

// The second version wrote this at 0:01, on Roof. Three names were tapped at 0:00 on Rent, and then
// Bo's hand was parked and Cy's marked as a reply.
const saved_with_marks: Str = embed "saves/saved_by_version_2_with_marks.json"

test "in a meeting that the second version saved, only an unmarked hand can still be marked" {
  tab = open_tab("/")
  wait(2s)
  tab.store(:unsent, "meeting", saved_with_marks)
  tab.reload()
  for name in ["Ana", "Bo", "Cy"] { tab.click("Procedure: {name}") }
  expect listed(tab) == ["Ana", "Bo", "Cy", "Bo", "Left on Rent", "Cy"]
  expect reported_topics(tab) == ["Rent: 0:01", "Roof: 0:01"]
}

test "an older save opens untimed, with all its time counted to its current topic" {
  tab = open_tab("/")
  wait(71s)
  tab.store(:unsent, "meeting", saved_by_version_2)
  tab.reload()
  expect reported_topics(tab) == ["Rent: 0:00", "Roof: 1:11"]
}

test "a saved meeting whose hands are misnumbered isn't opened" {
  (right, wrong) = each((`"number":2`, `"number":3`), (`"next_number":4`, `"next_number":3`))
  tab = open_tab("/")
  tab.store(:unsent, "meeting", saved_by_version_1.replace(right, wrong))
  tab.reload()
  expect tab.is_visible("Open the floor") and reports_bad_save(tab)
}

test "the meeting carries on when the browser's storage is full" {
  tab = open_meeting()
  tab.set_storage_full(true)
  tap_names(tab, "Cy Ana")
  expect queued(tab) == "Cy Ana"
}

test "the first screen keeps what's typed when the browser's storage is full" {
  tab = fill_in("Ana, Bo")
  tab.set_storage_full(true)
  tab.paste("People", "Cy, Di")
  tab.click("Open the floor")
  expect tab.texts(css(".tile b")) == ["Ana", "Bo", "Cy", "Di"]
}

test "a half-filled form and an open meeting both outlast a reload" {
  tab = fill_in("Ana, Bo")
  tab.type("Meeting", "Tenants")
  tab.type("Minutes in all", "25")
  tab.reload()
  expect tab.value("Minutes in all") == "25" and tab.count(css(".chip")) == 2
  tab.click("Open the floor")
  tab.reload()
  expect tab.texts(css("h1")) == ["Tenants"]
}
