import test_tabs { BrowserTab, css }
import ./readings { current_topic, queued }
import ./steps { add_topics, fill_in, move_to, park, reply, tap_names, untimed_meeting }

with test_tabs

fn with_topics() -> BrowserTab {
  tab = fill_in("Ana, Bo, Cy")
  add_topics(tab, ["Rent", "Bins", "rent"])
  tab.click("Remove Bins")
  tab.type("Topics", "Roof")
  tab.click("Open the floor")
  tab
}

test "the agenda has each topic once, including one that was left half entered" {
  expect with_topics().texts(css("[role=tab]")) == ["Rent", "Roof"]
}

test "a parked hand stays out of the queue until its topic comes up" {
  tab = with_topics()
  park(tab, "Cy", "Roof")
  tap_names(tab, "Ana Bo")
  expect queued(tab) == "Ana Bo"
  expect tab.texts(css(".parked b, .parked .wait")) == ["Cy", "in 4 min"]
  expect tab.texts(css("[role=tab] .badge")) == ["2 hands", "1 hand"]
  move_to(tab, "Roof")
  tap_names(tab, "Bo")
  expect queued(tab) == "Cy Bo"
  for _ in 0..2 { tab.click("Undo") }
  expect queued(tab) == "Ana Bo"
}

test "the agenda can be put in another order" {
  tab = with_topics()
  tab.click("Settings")
  tab.drag(css(".topic", text: "Roof"), css(".topic", text: "Rent"))
  tab.click("Save")
  expect tab.texts(css("[role=tab]")) == ["Roof", "Rent"]
}

test "removing the current topic moves on to the next, or back to the last that's left" {
  tab = untimed_meeting()
  move_to(tab, "Roof")
  for (removed, then) in [("Roof", "Bins"), ("Bins", "Rent")] {
    for button in ["Settings", "Remove {removed}", "Save"] { tab.click(button) }
    expect current_topic(tab) == then
  }
}

test "a parked hand shows on its bookmark, and can't be started" {
  tab = untimed_meeting(speaker: "Ana", topics: "Rent Roof")
  park(tab, "Cy", "Roof")
  expect tab.is_disabled("Start Cy's point on Roof") and tab.is_visible("Next topic: Roof")
  expect tab.is_visible("No hands are up on this topic. Tap a name when one rises.")
  expect tab.is_visible("Cy: raise a new point")

  tap_names(tab, "Bo")
  expect tab.count(css(".park.parked")) == 1
  tab.click("Park: Cy")
  expect tab.is_checked("Park for “Roof”") and not tab.is_checked("New point on this topic")
}

test "every topic shows the same count of replies" {
  tab = untimed_meeting(speaker: "Ana", topics: "Rent Roof")
  reply(tab, "Bo")
  for topic in ["Roof", "Rent"] {
    move_to(tab, topic)
    expect tab.is_visible("Replies: 1 of 2")
  }
}
