import test_tabs { BrowserTab, css }
import ./steps { current_topic, fill_in, meeting_led_by, move_to, queued, tap_names }

with test_tabs

fn with_topics() -> BrowserTab {
  tab = fill_in("Ana, Bo, Cy")
  for topic in ["Rent", "Bins", "rent"] {
    tab.type("Topics", topic)
    tab.press("enter")
  }

  tab.click("Remove Bins")
  tab.type("Topics", "Roof")
  tab.click("Open the floor")
  tab
}

test "the agenda has each topic once, including one that was left half entered" {
  expect with_topics().texts(css("[role=tab]")) == ["Rent", "Roof"]
}

test "a parked hand stays out of the queue until its topic comes up" {
  tab = with_topics()
  tab.click("Park: Cy")
  tab.click("Park for “Roof”")
  tap_names(tab, "Ana Bo")
  expect queued(tab) == "Ana Bo"
  expect tab.texts(css(".parked b, .parked .wait")) == ["Cy", "in 4 min"]
  expect tab.texts(css("[role=tab] .badge")) == ["2 hands", "1 hand"]
  move_to(tab, "Roof")
  tap_names(tab, "Bo")
  expect queued(tab) == "Cy Bo"
  for _ in 0..2 { tab.click("Undo") }
  expect queued(tab) == "Ana Bo"
}

test "the agenda can be put in another order" {
  tab = with_topics()
  tab.click("Settings")
  tab.drag(css(".topic", text: "Roof"), css(".topic", text: "Rent"))
  tab.click("Save")
  expect tab.texts(css("[role=tab]")) == ["Roof", "Rent"]
}

test "removing the current topic moves on to the next, or back to the last that's left" {
  tab = meeting_led_by("Di", topics: "Rent Roof Bins")
  move_to(tab, "Roof")
  for (removed, then) in [("Roof", "Bins"), ("Bins", "Rent")] {
    for button in ["Settings", "Remove {removed}", "Save"] { tab.click(button) }
    expect current_topic(tab) == then
  }
}

test "a parked hand shows on its bookmark, and can't be started" {
  tab = meeting_led_by("Ana")
  for button in ["Park: Cy", "Park for “Roof”"] { tab.click(button) }
  expect tab.is_disabled("Start Cy's point on Roof") and tab.is_visible("Next topic: Roof")
  expect tab.is_visible("No hands are up on this topic. Tap a name when one rises.")
  expect tab.is_visible("Cy: raise a new point")

  tap_names(tab, "Bo")
  expect tab.count(css(".park.parked")) == 1
  tab.click("Park: Cy")
  expect tab.is_checked("Park for “Roof”") and not tab.is_checked("New point on this topic")
}

test "every topic shows the same count of replies" {
  tab = meeting_led_by("Ana")
  for button in ["Reply: Bo", "Next: Bo"] { tab.click(button) }
  for topic in ["Roof", "Rent"] {
    move_to(tab, topic)
    expect tab.is_visible("Replies: 1 of 2")
  }
}
