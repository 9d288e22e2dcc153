import test_tabs { BrowserTab, css, role, wait }
import ./readings { outlook }
import ./steps { fill_in, park, save_setting, tap_names, untimed_meeting }

with test_tabs

// Five minutes. Ana has just begun, Bo has a reply, and Cy and Di have points.
fn crowded() -> BrowserTab {
  tab = fill_in("Ana, Bo, Cy, Di")
  tab.type("Minutes in all", "5")
  tab.click("Open the floor")
  tap_names(tab, "Ana Ana Cy Di")
  tab.click("Reply: Bo")
  tab
}

test "the queue says who will fit, and what would let everyone in" {
  tab = crowded()
  expect outlook(tab) == ["2 of 3 hands will fit", "All would, at 1:15 a point"]
  expect tab.texts(css(".wait, .cutoff")) == ["in 2 min", "in 3 min", "Time runs out", "cut short"]
}

test "people drop out as a speaker runs over" {
  tab = crowded()
  wait(160s)
  expect tab.texts(css(".wait, .cutoff")) == ["soon", "Time runs out", "cut short", "won't fit"]
  expect tab.texts(css(".misfit b")) == ["Cy", "Di"]
  wait(150s)
  expect outlook(tab) == ["0 of 3 hands will fit"]
  expect tab.texts(role(:timer)) == ["0:10 over"]
}

test "a brisk speaker makes room for everyone" {
  tab = crowded()
  wait(30s)
  tab.click("Finish")
  expect outlook(tab) == ["Everyone will fit", "1:00 to spare"]
}

test "a parked hand that won't fit is counted in the outlook" {
  tab = untimed_meeting(speaker: "Ana", topics: "Rent Roof")
  tap_names(tab, "Bo")
  park(tab, "Cy", "Roof")
  save_setting(tab, "Minutes in all", "5")
  expect outlook(tab) == ["1 of 2 hands will fit", "All would, at 1:30 a point"]
}

test "the timeline draws each turn to scale, and hatches what's past the deadline" {
  tab = crowded()
  wait(230s)
  tab.click("Pause the clock")

  // Ana's 230 seconds, Bo's 30 and two points of 120 make 500.
  expect tab.attribute(css(".spoken"), "style") == "left: 0%; width: 46%;"
  expect tab.attribute(css(".expected.kind-reply"), "style") == "left: 46%; width: 6%;"
  expect tab.attribute(css(".expected.kind-reply"), "data-tip") == "Bo · Direct reply · 0:30"
  expect tab.attribute(css(".needle"), "style") == "left: 46%;"
  expect tab.attribute(css(".overtime"), "style") == "left: 60%;"
}
