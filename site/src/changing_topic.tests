// Both counts of replies go on through a change of topic.
import test_tabs { css, open_tab }
import ./readings { places, queued }
import ./steps { argue, move_to, park, reply, tap_names, untimed_meeting }

with test_tabs

test "a pair's held reply is still held on the next topic, whether it's brought or raised there" {
  (tab, room) = (untimed_meeting(), open_tab("/?view=room"))
  park(tab, "Bo", "Roof")
  argue(tab)
  tab.click("Next topic: Roof")
  for screen in [tab, room] { expect screen.texts(css(".chain")) == ["Replies: 2 of 2"] }

  held: List<Text> = ["Bo: New point · new voice", "Ana: Reply held · will be a point"]
  tab.click("Bring here: Rent")
  expect places(tab) == held
  for button in ["Undo", "Reply: Ana"] { tab.click(button) }
  expect places(tab) == held

  for button in ["Next: Bo", "Reply: Ana"] { tab.click(button) }
  expect places(tab) == ["Ana: Direct reply"]
}

test "replies that are brought get only what their point has left" {
  (heard, order, first) = each(
    (["Ana", "Cy"].list(), "Bo Ed Flo", "Bo: New point · new voice"),
    (["Ana"].list(), "Cy Bo Ed Flo", "Cy: Direct reply"),
  )
  tab = untimed_meeting()
  park(tab, "Bo", "Roof")
  for name in ["Ana", "Cy", "Ed", "Flo"] { tab.click("Reply: {name}") }
  for name in heard { tab.click("Next: {name}") }
  move_to(tab, "Roof")
  tab.click("Bring here: Rent")
  expect queued(tab) == order and places(tab)[0] == first
}

test "a pair's own point on another topic doesn't restart their count" {
  tab = untimed_meeting()
  reply(tab, "Ana Di")
  tab.click("Finish")
  move_to(tab, "Roof")
  tap_names(tab, "Di Di")
  expect tab.is_visible("Replies: 0 of 2")
  tab.click("Reply: Ana")
  expect places(tab) == ["Ana: Reply held · same two people"]
  tap_names(tab, "Cy")
  expect queued(tab) == "Cy Ana"
}

test "a point on another topic restarts the count of replies" {
  tab = untimed_meeting()
  reply(tab, "Ana Bo")
  move_to(tab, "Roof")
  tap_names(tab, "Cy Cy")
  move_to(tab, "Rent")
  expect tab.is_visible("Replies: 0 of 2")
  tab.click("Reply: Ed")
  expect places(tab) == ["Ed: Direct reply"]
}

test "a pair who have had their replies on one topic give way to a hand that's parked beyond the next" {
  tab = untimed_meeting()
  park(tab, "Bo", "Bins")
  argue(tab)
  for button in ["Next topic: Roof", "Bring here: Rent"] { tab.click(button) }
  expect places(tab) == ["Ana: Reply held · same two people"]
  expect tab.texts(css("button.next")) == ["Next topic: Bins"]
}
