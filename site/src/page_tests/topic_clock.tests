// The time that the current topic has left.
import test_tabs { css, open_tab, role, wait }
import ./helpers/readings { reported_topics, topic_clock }
import ./helpers/steps {
  finish_after, move_to, save_minutes, tap_names, timed_meeting, untimed_meeting,
}

with test_tabs

test "a topic opens with its minutes, counts down, and then counts what it's over" {
  tab = timed_meeting(["15"])
  expect topic_clock(tab) == "Rent: 15:00 left"
  wait(15m)
  expect topic_clock(tab) == "Rent: 0:00 left" and tab.count(css(".topic-time.over")) == 0
  wait(1m)
  expect topic_clock(tab) == "Rent: 1:00 over" and tab.count(css(".topic-time.over")) == 1
  expect tab.texts(role(:timer)) == ["24:00 left"]
}

test "what a topic saves goes to the next, until the move is undone" {
  (tab, room) = (timed_meeting(), open_tab("/?view=room"))
  finish_after(tab, 2m)
  wait(2m)
  move_to(tab, "Roof")
  expect topic_clock(tab) == "Roof: 26:00 left"
  wait(1m)
  expect topic_clock(tab) == "Roof: 25:00 left" and topic_clock(room) == "Roof: 25:00 left"
  tab.click("Undo")
  expect topic_clock(tab) == "Rent: 5:00 left" and topic_clock(room) == "Rent: 5:00 left"
}

test "a topic's time outlasts a second visit, a pause, a reload and its own removal" {
  set_time_limit(120s)
  tab = timed_meeting()
  finish_after(tab, 2m)
  wait(2m)
  move_to(tab, "Roof")
  wait(5m)
  move_to(tab, "Rent")
  expect topic_clock(tab) == "Rent: 6:00 left"
  wait(1m)
  tab.click("Pause the clock")
  wait(5m)
  tab.reload()
  move_to(tab, "Roof")
  expect topic_clock(tab) == "Roof: 20:00 left"
  for button in ["Settings", "Remove Roof", "Save"] { tab.click(button) }
  expect topic_clock(tab) == "Bins: 30:00 left"
  expect reported_topics(tab)
    == ["Rent: 5:00 of 10 minutes", "Bins: 0:00 of 10 minutes", "Roof: 5:00"]
}

test "an untimed meeting shows no topic's time, until one is given minutes" {
  (tab, room) = (untimed_meeting(), open_tab("/?view=room"))
  wait(1m)
  expect topic_clock(tab) == "" and topic_clock(room) == ""
  save_minutes(tab, ["", "", "30"])
  expect topic_clock(tab) == "Rent: 4:00 left" and topic_clock(room) == "Rent: 4:00 left"
}

test "both screens say that a paused meeting and its last topic are over" {
  set_time_limit(120s)
  (tab, room) = (timed_meeting(), open_tab("/?view=room"))
  tap_names(tab, "Ana")
  move_to(tab, "Bins")
  wait(41m)
  tab.click("Pause the clock")
  for screen in [tab, room] {
    expect screen.texts(role(:timer)) == ["1:00 over, paused"]
    expect topic_clock(screen) == "Bins: 1:00 over"
  }

  // Ana's hand is left behind, which fills her bookmark and gives her tile no number.
  expect tab.texts(css(".tile:has(.park.filled) .name b")) == ["Ana"]
  expect tab.count(css(".tile .position")) == 0
}
