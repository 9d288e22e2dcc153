import test_tabs { css, open_tab, wait }
import ./readings { places, queued }
import ./steps { fill_in, open_meeting, reply, speak, tap_names, untimed_meeting }

with test_tabs

test "the names are in alphabetical order, and the queue starts empty" {
  tab = open_meeting()
  expect tab.texts(css(".tile b")) == ["Ana", "Bo", "Cy", "Di"]
  expect tab.is_visible("No hands are up. Tap a name when one rises.")
}

test "the queue and the tiles show each place, and why" {
  tab = open_meeting()
  tap_names(tab, "Ana")
  speak(tab, "Ana", 65s)
  tap_names(tab, "Ana Ana Di")
  tab.click("Reply: Bo")
  tab.click("Procedure: Cy")
  expect queued(tab) == "Cy Bo Di Ana"
  expect tab.texts(css(".reason"))
    == ["Procedural question", "Direct reply", "New point · new voice", "New point · another turn"]
  expect tab.texts(css(".queue .position")) == ["1", "2", "3", "4"]
  expect tab.texts(css(".tile .position")) == ["4", "2", "1", "3"]
  expect tab.texts(css(".tile small"))[..2] == ["Spoke for 1:05", "Not heard yet"]
}

test "two people who keep replying give way to a third" {
  tab = open_meeting()
  tap_names(tab, "Cy Cy Ana Ana")
  for name in ["Bo", "Ana"] {
    tab.click("Reply: {name}")
    speak(tab, name, 10s)
  }

  tab.click("Reply: Bo")
  expect tab.texts(css(".reason")) == ["Reply held · same two people"]
  tap_names(tab, "Cy")
  expect queued(tab) == "Cy Bo"
  expect tab.texts(css(".reason")) == ["New point · another turn", "Reply held · will be a point"]
}

test "with nobody else waiting, one of a pair can't keep the other out by making new points" {
  tab = untimed_meeting(speaker: "Ana", topics: "Rent Roof")
  reply(tab, "Bo Ana")
  tab.click("Reply: Bo")

  // Ana finishes and makes a point, which cuts off Bo's reply. Then she asks for another.
  tap_names(tab, "Ana Ana Ana")
  tap_names(tab, "Ana Ana")
  expect places(tab) == ["Bo: Reply cut off · now a point", "Ana: New point · another turn"]
}

test "two people whose cut-off replies were taken as points still have all their replies" {
  tab = untimed_meeting(speaker: "Ana", topics: "Rent Roof")
  tap_names(tab, "Flo")
  for name in ["Bo", "Cy", "Di", "Ed"] { tab.click("Reply: {name}") }
  for name in ["Bo", "Cy", "Flo", "Di", "Ed"] { tab.click("Next: {name}") }
  expect tab.texts(css(".now p")) == ["New point", "Replies: 0 of 2", "0:00 of 2:00"]
  expect tab.count(css(".spoken.kind-reply")) == 2 and tab.count(css(".spoken.kind-point")) == 4

  tap_names(tab, "Gus")
  for name in ["Di", "Ed"] {
    tab.click("Reply: {name}")
    expect places(tab) == ["{name}: Direct reply", "Gus: New point · new voice"]
    tab.click("Next: {name}")
  }

  tab.click("Reply: Di")
  expect queued(tab) == "Gus Di"
}

test "a name and then Reply is one hand, and Reply again lowers it" {
  tab = open_meeting()
  tap_names(tab, "Bo")
  tab.click("Reply: Bo")
  expect tab.texts(css(".reason")) == ["Direct reply"]
  expect tab.attribute("Reply: Bo", "aria-pressed") == "true"
  tab.click("Reply: Bo")
  expect queued(tab) == ""
}

test "the chair can call or lower any hand in the queue" {
  tab = open_meeting()
  tap_names(tab, "Ana Bo Cy")
  tab.click("Start Cy's new point")
  wait(1s)
  tab.click("Lower Ana's new point")
  expect queued(tab) == "Bo" and tab.is_visible("Cy: finish")
}

test "two tabs keep one queue" {
  tab = open_meeting()
  other = open_tab("/")
  tap_names(tab, "Cy")
  tap_names(other, "Ana")
  tap_names(tab, "Bo")
  expect queued(tab) == "Cy Ana Bo" and queued(other) == "Cy Ana Bo"
}

test "the chair's own limit and allowances are the ones that count" {
  tab = fill_in("Ana, Bo, Cy, Di")
  tab.type("Replies in a row", "1")
  tab.type("Seconds for a point", "90")
  tab.type("Seconds for a reply", "20")
  tab.click("Open the floor")
  tap_names(tab, "Ana Ana")
  expect tab.texts(css(".length")) == ["0:00 of 1:30"]

  for name in ["Bo", "Cy"] { tab.click("Reply: {name}") }
  expect tab.texts(css(".reason")) == ["Direct reply", "Reply held · limit reached"]
  tap_names(tab, "Di Bo")
  expect tab.texts(css(".length")) == ["0:00 of 0:20"] and tab.is_visible("Next: Di")
  expect tab.is_visible("Replies: 1 of 1")
}
