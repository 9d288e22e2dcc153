// Marking a hand within its name's five seconds.
import test_tabs { BrowserTab, css, wait }
import ./helpers/readings { listed, places, queued }
import ./helpers/steps { move_to, open_meeting, tap_names, untimed_meeting }

with test_tabs

// Waits for each of these times in turn, and then presses its button.
fn press_after(tab: BrowserTab, steps: [(Duration, Str)]) {
  for (time, button) in steps {
    wait(time)
    tab.click(button)
  }
}

test "each of two hands that rose together can be marked, and each mark undone" {
  tab = untimed_meeting(topics: "Rent Roof")
  press_after(tab, [
    (30s, "Ana: raise a new point"),
    (1s, "Bo: raise a new point"),
    (1s, "Reply: Ana"),
  ])
  expect places(tab) == ["Ana: Direct reply", "Bo: New point · new voice"]

  press_after(tab, [(1s, "Park: Bo"), (0s, "Park for “Roof”")])
  expect places(tab) == ["Ana: Direct reply"] and tab.texts(css(".parked b")) == ["Bo"]

  for _ in 0..2 { tab.click("Undo") }
  expect places(tab) == ["Ana: New point · new voice", "Bo: New point · new voice"]

  // Undo gives back what's left of the five seconds too.
  press_after(tab, [(1s, "Procedure: Ana")])
  expect places(tab) == ["Ana: Procedural question", "Bo: New point · new voice"]
}

test "each name has its own five seconds" {
  tab = untimed_meeting(topics: "Rent Roof")
  press_after(tab, [(30s, "Ana: raise a new point"), (3s, "Bo: raise a new point")])
  press_after(tab, [(2s, "Reply: Ana"), (1s, "Procedure: Bo")])
  expect places(tab)
    == ["Bo: Procedural question", "Ana: Direct reply", "Ana: New point · another turn"]
}

test "a marked hand stays ahead of those that rose after it" {
  tab = untimed_meeting(topics: "Rent Roof")
  press_after(tab, [(30s, "Ana: raise a new point")])
  press_after(tab, [(1s, "Reply: Bo"), (1s, "Reply: Cy"), (1s, "Reply: Ana")])
  expect places(tab) == ["Ana: Direct reply", "Bo: Direct reply", "Cy: Reply held · limit reached"]
}

test "a marked reply answers the point during which its hand rose" {
  tab = untimed_meeting(topics: "Rent Roof")
  press_after(tab, [(10s, "Bo: raise a new point"), (20s, "Ana: raise a new point")])
  press_after(tab, [(1s, "Next: Bo"), (1s, "Reply: Ana")])
  expect places(tab) == ["Ana: Reply cut off · now a point"]
}

test "a name and then Reply is one hand, and Reply again lowers it" {
  tab = open_meeting()
  tap_names(tab, "Bo")
  tab.click("Reply: Bo")
  expect tab.texts(css(".reason")) == ["Direct reply"]
  expect tab.attribute("Reply: Bo", "aria-pressed") == "true"
  tab.click("Reply: Bo")
  expect queued(tab) == ""
}

test "a name's five seconds run on through a change of topic, Bring here and Undo" {
  (last_wait, rows) = each((1s, "Ana"), (2s, "Ana, Left on Rent, Ana"))
  tab = untimed_meeting()
  tap_names(tab, "Ana")
  wait(1s)
  move_to(tab, "Roof")
  press_after(tab, [(1s, "Bring here: Rent"), (1s, "Undo"), (last_wait, "Procedure: Ana")])
  expect places(tab) == ["Ana: Procedural question"] and listed(tab).join(", ") == rows
}
