// Hands on a topic that's earlier on the agenda than the current one.
import test_tabs { css, open_tab, wait }
import ./helpers/readings { listed, outlook, queued }
import ./helpers/steps { argue, move_to, park, save_setting, tap_names, untimed_meeting }

with test_tabs

test "hands that are left on a topic are listed last and counted, but not forecast" {
  tab = untimed_meeting()
  tap_names(tab, "Ana Bo")
  wait(10s)
  move_to(tab, "Roof")
  tap_names(tab, "Cy")
  expect listed(tab) == ["Cy", "Left on Rent", "Ana", "Bo"] and queued(tab) == "Cy"
  expect tab.texts(css(".wait")) == ["in 2 min"]
  expect outlook(tab) == ["The rest will fit", "36:00 to spare", "2 hands left behind"]
  expect tab.is_disabled("Start Ana's point on Rent")

  tab.click("Lower Ana's point on Rent")
  expect outlook(tab) == ["The rest will fit", "36:00 to spare", "1 hand left behind"]

  move_to(tab, "Rent")
  expect listed(tab) == ["Bo", "Parked for Roof", "Cy"] and queued(tab) == "Bo"
  expect outlook(tab) == ["Everyone will fit", "34:00 to spare"]
}

test "the held reply that Next topic passes over is left behind" {
  tab = untimed_meeting()
  park(tab, "Cy", "Roof")
  argue(tab)
  tab.click("Next topic: Roof")
  expect listed(tab) == ["Cy", "Left on Rent", "Ana"]
  tab.click("Lower Ana's reply on Rent")
  expect listed(tab) == ["Cy"]
}

test "however they got there, they're in the agenda's order and then the order raised" {
  tab = untimed_meeting(topics: "Rent Roof Bins Yard")
  for (name, topic) in [("Gus", "Roof"), ("Flo", "Yard"), ("Di", "Rent")] {
    if topic == "Rent" { move_to(tab, "Bins") }
    park(tab, name, topic)
  }

  // In a queue, Bo's new voice would go before Di.
  park(tab, "Bo", "Rent")
  expect listed(tab)
    == ["Parked for Yard", "Flo", "Left on Rent", "Di", "Bo", "Left on Roof", "Gus"]

  tab.click("Settings")
  tab.drag(css(".topic", text: "Yard"), css(".topic", text: "Rent"))
  tab.click("Save")
  expect listed(tab) == ["Left on Yard", "Flo", "Left on Rent", "Di", "Bo", "Left on Roof", "Gus"]
}

test "they're counted when some of the rest won't fit" {
  tab = untimed_meeting()
  tap_names(tab, "Ana")
  move_to(tab, "Roof")
  tap_names(tab, "Bo Cy")
  save_setting(tab, "Minutes in all", "5")
  expect outlook(tab)
    == ["1 of 2 hands will fit", "All would, at 1:30 a point", "1 hand left behind"]
}

test "while a hand is up anywhere, an empty queue is said to be just this topic's" {
  (tab, room) = (untimed_meeting(), open_tab("/?view=room"))
  words = css(".outlook > *, .nobody, button.next, .segmented button:last-child")
  expect tab.is_visible("The queue is empty") and tab.is_disabled("Nobody is waiting")
  expect room.is_visible("Raise a hand to join the queue.")

  tap_names(tab, "Ana")
  move_to(tab, "Roof")
  tab.resize(360, 740)
  tab.click(css(".segmented button:last-child"))
  expect tab.texts(words) == [
    "Nobody on this topic",
    "Queue (0 on this topic)",
    "This topic's queue is empty",
    "1 hand left behind",
    "No hands are up on this topic. Tap a name when one rises.",
  ]
  expect tab.is_disabled("Nobody on this topic")
  expect room.is_visible("No hands are up on this topic. Raise one to join the queue.")
}
