// Who will fit in a timed meeting.
import test_tabs { css, open_tab, wait }
import ./helpers/readings { listed_with_waits, outlook, topic_clock }
import ./helpers/steps {
  finish_after, give_minutes, move_to, park, save_minutes, tap_names, timed_meeting,
}

with test_tabs

test "a parked hand may fit though one ahead doesn't, and blanking the minutes keeps the order" {
  tab = timed_meeting(["7", "23", "10"])
  tap_names(tab, "Ana Bo Cy Ed")
  park(tab, "Flo", "Roof")
  park(tab, "Gus", "Bins")
  expect listed_with_waits(tab)
    == "Ana, in 2 min, Bo, in 4 min, Time runs out, Cy, cut short, Ed, won't fit, "
      + "Parked for Roof, Flo, in 7 min, Parked for Bins, Gus, in 30 min"
  expect outlook(tab) == ["4 of 6 hands will fit", "All on Rent would, at 1:15 a point"]

  save_minutes(tab, ["", "", ""])
  expect tab.texts(css(".waiting li b")) == ["Ana", "Bo", "Cy", "Ed", "Flo", "Gus"]
  expect outlook(tab) == ["Everyone will fit", "26:00 to spare"]
}

test "a question fits after its topic's end, and the next topic waits for it" {
  tab = timed_meeting()
  tap_names(tab, "Ana")
  finish_after(tab, 2m)
  wait(479s)
  expect listed_with_waits(tab) == "Time runs out, Ana, cut short" and tab.is_visible("Next: Ana")
  wait(1s)
  expect listed_with_waits(tab) == "Time runs out, Ana, won't fit"
    and tab.is_visible("Next topic: Roof")
  wait(1m)
  expect topic_clock(tab) == "Rent: 1:00 over"
  tab.click("Procedure: Bo")
  park(tab, "Cy", "Roof")
  expect listed_with_waits(tab)
    == "Bo, soon, Time runs out, Ana, won't fit, Parked for Roof, Cy, in 1 min"

  for button in ["Next: Bo", "Next topic: Roof"] { tab.click(button) }
  expect tab.texts(css(".now h2")) == ["Bo"] and topic_clock(tab) == "Roof: 20:00 left"
  expect listed_with_waits(tab) == "Cy, in 1 min, Left on Rent, Ana"
  expect outlook(tab) == ["The rest will fit", "17:30 to spare on Roof", "1 hand left behind"]
}

test "an overrun comes off the last topic" {
  set_time_limit(120s)
  tab = timed_meeting()
  finish_after(tab, 2m)
  for name in ["Ana", "Bo", "Cy"] { park(tab, name, "Bins") }
  wait(13m)
  move_to(tab, "Roof")
  expect topic_clock(tab) == "Roof: 20:00 left"
  expect listed_with_waits(tab)
    == "Parked for Bins, Ana, in 20 min, Bo, in 22 min, Time runs out, Cy, cut short"
  expect outlook(tab) == ["2 of 3 hands will fit"]
  wait(20m)
  move_to(tab, "Bins")
  expect topic_clock(tab) == "Bins: 5:00 left"
  expect outlook(tab) == ["2 of 3 hands will fit", "All on Bins would, at 1:40 a point"]
  wait(6m)
  expect topic_clock(tab) == "Bins: 1:00 over" and tab.is_visible("Next: Ana")
}

test "each timed topic has its own line where time runs out, and an untimed meeting has one" {
  tab = timed_meeting(["3", "1"])
  tap_names(tab, "Ana")
  park(tab, "Bo", "Roof")
  expect listed_with_waits(tab)
    == "Time runs out, Ana, cut short, Parked for Roof, Time runs out, Bo, cut short"
  tab.click("Settings")
  give_minutes(tab, ["", ""])
  tab.type("Minutes in all", "3")
  tab.click("Save")
  expect listed_with_waits(tab) == "Time runs out, Ana, cut short, Parked for Roof, Bo, won't fit"
}

test "the words beside the heading are about this topic's queue, whatever the heading says" {
  tab = timed_meeting(["4", "1"])
  tap_names(tab, "Ana")
  park(tab, "Bo", "Roof")
  expect outlook(tab) == ["1 of 2 hands will fit", "0:00 to spare on Rent"]
  for button in ["Lower Ana's new point", "Lower Bo's point on Roof", "Procedure: Cy"] {
    tab.click(button)
  }

  wait(211s)
  expect outlook(tab) == ["Everyone will fit"]
}

test "in the sample, the new voices on later topics fit, and Greta's second point doesn't" {
  tab = open_tab("/")
  tab.click("Try a sample meeting")
  expect topic_clock(tab) == "The courtyard: 4:55 left"
  expect listed_with_waits(tab)
    == "Hugo, in 2 min, Femi, in 2 min, Time runs out, Ines, cut short, Kofi, won't fit, "
      + "Elif, won't fit, Greta, won't fit, Rosa, won't fit, Mateo, won't fit, "
      + "Parked for Bike storage, Sami, in 5 min, Parked for Summer party, Carmen, in 10 min"
  expect outlook(tab)[0] == "4 of 10 hands will fit"
}
