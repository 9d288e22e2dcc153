// Hands on a topic that's later on the agenda than the current one.
import test_tabs { css }
import ./helpers/readings { queued }
import ./helpers/steps { form_with, move_to, park, tap_names, untimed_meeting }

with test_tabs

test "a parked hand stays out of the queue until its topic comes up" {
  tab = form_with("Rent Roof")
  tab.click("Open the floor")
  park(tab, "Cy", "Roof")
  tap_names(tab, "Ana Bo")
  expect queued(tab) == "Ana Bo"
  expect tab.texts(css(".parked b, .parked .wait")) == ["Cy", "in 4 min"]
  expect tab.texts(css("[role=tab] .badge")) == ["2 hands", "1 hand"]
  move_to(tab, "Roof")
  tap_names(tab, "Bo")
  expect queued(tab) == "Cy Bo"
  for _ in 0..2 { tab.click("Undo") }
  expect queued(tab) == "Ana Bo"
}

test "a parked hand shows on its bookmark, and can't be started" {
  tab = untimed_meeting(speaker: "Ana", topics: "Rent Roof")
  park(tab, "Cy", "Roof")
  expect tab.is_disabled("Start Cy's point on Roof") and tab.is_visible("Next topic: Roof")
  expect tab.is_visible("No hands are up on this topic. Tap a name when one rises.")
  expect tab.is_visible("Cy: raise a new point")

  tap_names(tab, "Bo")
  expect tab.count(css(".park.filled")) == 1
  tab.click("Park: Cy")
  expect tab.is_checked("Park for “Roof”") and not tab.is_checked("New point on this topic")
}
