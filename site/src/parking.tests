import test_tabs { BrowserTab, css }
import ./steps { fill_in, queued, tap_names }

with test_tabs

fn with_topics() -> BrowserTab {
  tab = fill_in("Ana, Bo, Cy")
  for topic in ["Rent", "Bins", "rent"] {
    tab.type("Topics", topic)
    tab.press("enter")
  }

  tab.click("Remove Bins")
  tab.type("Topics", "Roof")
  tab.click("Open the floor")
  tab
}

test "the agenda has each topic once, including one that was left half entered" {
  expect with_topics().texts(css("[role=tab]")) == ["Rent", "Roof"]
}

test "a parked hand stays out of the queue until its topic comes up" {
  tab = with_topics()
  tab.click("Park: Cy")
  tab.click("Park for “Roof”")
  tap_names(tab, "Ana Bo")
  expect queued(tab) == "Ana Bo"
  expect tab.texts(css(".parked b, .parked .wait")) == ["Cy", "in 4 min"]
  expect tab.texts(css("[role=tab] .badge")) == ["2 hands", "1 hand"]
  tab.click(css("[role=tab] span", text: "Roof"))
  tap_names(tab, "Bo")
  expect queued(tab) == "Cy Bo"
  for _ in 0..2 { tab.click("Undo") }
  expect queued(tab) == "Ana Bo"
}

test "the agenda can be put in another order" {
  tab = with_topics()
  tab.click("Settings")
  tab.drag(css(".topic", text: "Roof"), css(".topic", text: "Rent"))
  tab.click("Save")
  expect tab.texts(css("[role=tab]")) == ["Roof", "Rent"]
}
