// The limits on a point's replies and on a pair's, which go on through a change of topic.
import test_tabs { css, open_tab }
import ./helpers/readings { places, queued }
import ./helpers/steps {
  argue, fill_in, move_to, open_meeting, park, reply, save_setting, speak, tap_names,
  untimed_meeting,
}

with test_tabs

test "a pair's held reply is still held on the next topic, whether it's brought or raised there" {
  (tab, room) = (untimed_meeting(), open_tab("/?view=room"))
  park(tab, "Bo", "Roof")
  argue(tab)
  tab.click("Next topic: Roof")
  for screen in [tab, room] { expect screen.texts(css(".chain")) == ["Replies: 2 of 2"] }

  held: List<Text> = ["Bo: New point · new voice", "Ana: Reply held · will be a point"]
  tab.click("Bring here: Rent")
  expect places(tab) == held
  for button in ["Undo", "Reply: Ana"] { tab.click(button) }
  expect places(tab) == held

  for button in ["Next: Bo", "Reply: Ana"] { tab.click(button) }
  expect places(tab) == ["Ana: Direct reply"]
}

test "replies that are brought get only what their point has left" {
  (heard, order, first) = each(
    (["Ana", "Cy"].list(), "Bo Ed Flo", "Bo: New point · new voice"),
    (["Ana"].list(), "Cy Bo Ed Flo", "Cy: Direct reply"),
  )
  tab = untimed_meeting()
  park(tab, "Bo", "Roof")
  for name in ["Ana", "Cy", "Ed", "Flo"] { tab.click("Reply: {name}") }
  for name in heard { tab.click("Next: {name}") }
  move_to(tab, "Roof")
  tab.click("Bring here: Rent")
  expect queued(tab) == order and places(tab)[0] == first
}

test "a pair's own point on another topic doesn't restart their count" {
  tab = untimed_meeting()
  reply(tab, "Ana Di")
  tab.click("Finish")
  move_to(tab, "Roof")
  tap_names(tab, "Di Di")
  expect tab.is_visible("Replies: 0 of 2")
  tab.click("Reply: Ana")
  expect places(tab) == ["Ana: Reply held · same two people"]
  tap_names(tab, "Cy")
  expect queued(tab) == "Cy Ana"
}

test "a point on another topic restarts the count of replies" {
  tab = untimed_meeting()
  reply(tab, "Ana Bo")
  move_to(tab, "Roof")
  tap_names(tab, "Cy Cy")
  move_to(tab, "Rent")
  expect tab.is_visible("Replies: 0 of 2")
  tab.click("Reply: Ed")
  expect places(tab) == ["Ed: Direct reply"]
}

test "a pair who have had their replies on one topic give way to a hand that's parked beyond the next" {
  tab = untimed_meeting()
  park(tab, "Bo", "Bins")
  argue(tab)
  for button in ["Next topic: Roof", "Bring here: Rent"] { tab.click(button) }
  expect places(tab) == ["Ana: Reply held · same two people"]
  expect tab.texts(css("button.next")) == ["Next topic: Bins"]
}

test "two people who keep replying give way to a third" {
  tab = open_meeting()
  tap_names(tab, "Cy Cy Ana Ana")
  for name in ["Bo", "Ana"] {
    tab.click("Reply: {name}")
    speak(tab, name, 10s)
  }

  tab.click("Reply: Bo")
  expect tab.texts(css(".reason")) == ["Reply held · same two people"]
  tap_names(tab, "Cy")
  expect queued(tab) == "Cy Bo"
  expect tab.texts(css(".reason")) == ["New point · another turn", "Reply held · will be a point"]
}

test "with nobody else waiting, one of a pair can't keep the other out by making new points" {
  tab = untimed_meeting(speaker: "Ana", topics: "Rent Roof")
  reply(tab, "Bo Ana")
  tab.click("Reply: Bo")

  // Ana finishes and makes a point, which cuts off Bo's reply. Then she asks for another.
  tap_names(tab, "Ana Ana Ana")
  tap_names(tab, "Ana Ana")
  expect places(tab) == ["Bo: Reply cut off · now a point", "Ana: New point · another turn"]
}

test "two people whose cut-off replies were taken as points still have all their replies" {
  tab = untimed_meeting(speaker: "Ana", topics: "Rent Roof")
  tap_names(tab, "Flo")
  for name in ["Bo", "Cy", "Di", "Ed"] { tab.click("Reply: {name}") }
  for name in ["Bo", "Cy", "Flo", "Di", "Ed"] { tab.click("Next: {name}") }
  expect tab.texts(css(".now p")) == ["New point", "Replies: 0 of 2", "0:00 of 2:00"]
  expect tab.count(css(".spoken.kind-reply")) == 2 and tab.count(css(".spoken.kind-point")) == 4

  tap_names(tab, "Gus")
  for name in ["Di", "Ed"] {
    tab.click("Reply: {name}")
    expect places(tab) == ["{name}: Direct reply", "Gus: New point · new voice"]
    tab.click("Next: {name}")
  }

  tab.click("Reply: Di")
  expect queued(tab) == "Gus Di"
}

test "the chair's own limit and allowances are the ones that count" {
  tab = fill_in("Ana, Bo, Cy, Di")
  tab.type("Replies in a row", "1")
  tab.type("Seconds for a point", "90")
  tab.type("Seconds for a reply", "20")
  tab.click("Open the floor")
  tap_names(tab, "Ana Ana")
  expect tab.texts(css(".length")) == ["0:00 of 1:30"]

  for name in ["Bo", "Cy"] { tab.click("Reply: {name}") }
  expect tab.texts(css(".reason")) == ["Direct reply", "Reply held · limit reached"]
  tap_names(tab, "Di Bo")
  expect tab.texts(css(".length")) == ["0:00 of 0:20"] and tab.is_visible("Next: Di")
  expect tab.is_visible("Replies: 1 of 1")
}

test "every topic shows the same count of replies" {
  tab = untimed_meeting(speaker: "Ana", topics: "Rent Roof")
  reply(tab, "Bo")
  for topic in ["Roof", "Rent"] {
    move_to(tab, topic)
    expect tab.is_visible("Replies: 1 of 2")
  }
}

test "a new limit on replies reorders the queue at once, and can be undone" {
  tab = open_meeting()
  tap_names(tab, "Ana Ana Di")
  for button in ["Reply: Bo", "Reply: Cy", "Settings"] { tab.click(button) }
  tab.type("Replies in a row", "1")
  tab.click("Save")
  expect queued(tab) == "Bo Di Cy"
  tab.click("Undo")
  expect queued(tab) == "Bo Cy Di"
}

test "a higher limit frees a held reply, and a lower one holds it again" {
  tab = untimed_meeting()
  reply(tab, "Ana Bo")
  tab.click("Reply: Cy")
  tap_names(tab, "Ed")
  held: List<Text> = ["Ed: New point · new voice", "Cy: Reply held · will be a point"]
  expect places(tab) == held

  save_setting(tab, "Replies in a row", "3")
  expect places(tab) == ["Cy: Direct reply", "Ed: New point · new voice"]
  expect tab.is_visible("Replies: 2 of 3")
  save_setting(tab, "Replies in a row", "1")
  expect places(tab) == held and tab.is_visible("Replies: 2 of 1")
}
