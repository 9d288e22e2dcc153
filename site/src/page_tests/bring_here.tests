// Bringing the hands that were left on an earlier topic into the current topic's queue.
import test_tabs { BrowserTab, css, open_tab, wait }
import ./helpers/readings {
  current_topic, listed, outlook, places, queued, reported_topics, topic_clock,
}
import ./helpers/steps {
  argue, finish_after, move_to, park, tap_names, timed_meeting, untimed_meeting,
}

with test_tabs

fn waits(tab: BrowserTab) -> List<Text> { tab.texts(css(".queue b, .queue .wait")) }

// It's 30:00 and the meeting has just reached Bins, with these people's hands left on Rent.
fn left_on_rent(names: Str) -> BrowserTab {
  tab = timed_meeting()
  tap_names(tab, names)
  finish_after(tab, 2m)
  wait(8m)
  move_to(tab, "Roof")
  wait(20m)
  move_to(tab, "Bins")
  tab
}

test "hands that are brought belong to this topic for Next, the forecast and the tabs" {
  set_time_limit(120s)
  tab = left_on_rent("Ana Bo")
  wait(2m)
  expect tab.is_disabled("Nobody on this topic") and listed(tab) == ["Left on Rent", "Ana", "Bo"]
  expect tab.texts(css("[role=tab] span")) == ["Rent", "2 hands", "Roof", "Bins"]
  expect tab.texts(css(".left-on button")) == ["Bring here"]

  tab.click("Bring here: Rent")
  expect waits(tab) == ["Ana", "soon", "Bo", "in 2 min"] and listed(tab) == ["Ana", "Bo"]
  expect tab.texts(css(".now h2, button.next")) == ["The floor is open", "Next: Ana"]
  expect outlook(tab) == ["Everyone will fit", "4:00 to spare on Bins"]
  expect topic_clock(tab) == "Bins: 8:00 left"
  expect tab.texts(css("[role=tab] span")) == ["Rent", "Roof", "Bins", "2 hands"]
}

test "they go by this topic's end, on the room's display too" {
  set_time_limit(120s)
  (tab, room) = (left_on_rent("Ana Bo Cy"), open_tab("/?view=room"))
  wait(7m)
  tab.click("Bring here: Rent")
  for screen in [tab, room] {
    expect waits(screen) == ["Ana", "soon", "Bo", "cut short", "Cy", "won't fit"]
  }

  expect outlook(tab) == ["1 of 3 hands will fit", "All on Bins would, at 1:00 a point"]
}

test "they take their places by the usual rules, in one step for Undo" {
  tab = timed_meeting()
  finish_after(tab, 2m)
  tap_names(tab, "Di Ana")
  park(tab, "Bo", "Roof")
  tap_names(tab, "Cy")
  move_to(tab, "Roof")
  tap_names(tab, "Ed")
  tab.click("Bring here: Rent")
  expect listed(tab) == ["Ana", "Bo", "Cy", "Ed", "Di"]
  expect tab.texts(css(".caption")) == ["Brought the hands left on “Rent”"]

  tab.click("Undo")
  expect listed(tab) == ["Bo", "Ed", "Left on Rent", "Di", "Ana", "Cy"]
  tab.click("Redo")
  tab.reload()
  expect listed(tab) == ["Ana", "Bo", "Cy", "Ed", "Di"]
}

test "in an untimed meeting too, each topic's are brought by its own button" {
  tab = untimed_meeting()
  tap_names(tab, "Ana")
  park(tab, "Bo", "Roof")
  expect listed(tab) == ["Ana", "Parked for Roof", "Bo"] and not tab.is_visible("Bring here: Roof")

  move_to(tab, "Bins")
  tab.click("Bring here: Roof")
  expect listed(tab) == ["Bo", "Left on Rent", "Ana"] and tab.is_visible("1 hand left behind")
  tab.click("Bring here: Rent")
  expect listed(tab) == ["Ana", "Bo"] and tab.texts(css(".now h2")) == ["Di"]
  expect current_topic(tab) == "Bins"
}

test "a reply that's brought answers the same point" {
  tab = timed_meeting()
  tap_names(tab, "Ana")
  tab.click("Reply: Bo")
  move_to(tab, "Roof")
  tab.click("Bring here: Rent")
  expect places(tab) == ["Bo: Direct reply", "Ana: New point · new voice"]

  tab.click("Undo")
  tap_names(tab, "Cy Cy")
  tab.click("Bring here: Rent")
  expect places(tab) == ["Ana: New point · new voice", "Bo: Reply cut off · now a point"]
}

test "a reply that was held stays behind a point here, as one that's raised here does" {
  tab = timed_meeting()
  park(tab, "Cy", "Roof")
  argue(tab)
  expect places(tab) == ["Ana: Reply held · same two people"]
  tab.click("Next topic: Roof")
  tab.click(each("Bring here: Rent", "Reply: Ana"))
  expect queued(tab) == "Cy Ana" and tab.is_visible("Next: Cy")
}

test "a hand is left on the topic that it was brought to, and has waited since it first rose" {
  tab = timed_meeting()
  tap_names(tab, "Ana")
  finish_after(tab, 2m)
  wait(2m)
  move_to(tab, "Roof")
  tab.click("Bring here: Rent")
  wait(2m)
  move_to(tab, "Bins")
  expect listed(tab) == ["Left on Roof", "Ana"]

  wait(1m)
  expect reported_topics(tab)
    == ["Rent: 4:00 of 10 minutes", "Roof: 2:00 of 20 minutes", "Bins: 1:00 of 10 minutes"]
  expect tab.texts(css(".unreached b, .unreached small"))
    == ["Ana", "New point · Roof · waited 7:00"]
}

test "a hand that would be its person's second stays and says why, until the other is lowered" {
  tab = timed_meeting()
  tap_names(tab, "Ana Bo")
  move_to(tab, "Roof")
  tap_names(tab, "Cy Ana")
  expect tab.texts(css(".left .reason")) == ["New point · already has one here", "New point"]
  tab.click("Bring here: Rent")
  expect listed(tab) == ["Bo", "Cy", "Ana", "Left on Rent", "Ana"]
  expect tab.is_disabled("Bring here: Rent")

  tab.click("Lower Ana's new point")
  tab.click("Bring here: Rent")
  expect listed(tab) == ["Ana", "Bo", "Cy"]
}

test "the keys still work once the button has gone, or has nothing more to bring" {
  tab = timed_meeting()
  tab.resize(1366, 768)
  tap_names(tab, "Ana Bo")
  move_to(tab, "Roof")
  if each(false, true) { tap_names(tab, "Bo") }
  expect tab.bounding_box(css(".left-on")).height > 0.0  // Only Chromium has a real focus.
  tab.click("Bring here: Rent")
  wait(1s)
  tab.press("n")
  expect tab.texts(css(".now h2")) == ["Ana"] and queued(tab) == "Bo"
}

test "a double click brings one topic's hands, and starts nobody" {
  tab = timed_meeting()
  tap_names(tab, "Ana")
  park(tab, "Bo", "Roof")
  move_to(tab, "Bins")
  tab.double_click("Bring here: Rent")
  expect listed(tab) == ["Ana", "Left on Roof", "Bo"] and tab.texts(css(".now h2")) == ["Di"]
}

test "a reply that would be its person's second stays too, and the one that's brought goes first" {
  tab = untimed_meeting()
  for name in ["Ana", "Bo"] { tab.click("Reply: {name}") }
  move_to(tab, "Roof")
  tab.click("Reply: Ana")
  expect listed(tab) == ["Ana", "Left on Rent", "Ana", "Bo"]
  expect tab.texts(css(".left .reason")) == ["Reply · already has one here", "Reply"]

  tab.click("Bring here: Rent")
  expect places(tab) == ["Bo: Direct reply", "Ana: Direct reply"]
  expect listed(tab) == ["Bo", "Ana", "Left on Rent", "Ana"]
  expect outlook(tab) == ["The rest will fit", "37:00 to spare", "1 hand left behind"]
}
