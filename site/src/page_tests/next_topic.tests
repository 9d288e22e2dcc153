// When Next offers the next topic, and not a speaker.
import test_tabs { BrowserTab, css, wait }
import ./helpers/readings { current_topic, outlook, places, topic_clock }
import ./helpers/steps {
  argue, finish_after, park, save_minutes, tap_names, timed_meeting, untimed_meeting,
}

with test_tabs

// The topic, the speaker, and what Next reads.
fn position(tab: BrowserTab) -> List<Text> {
  [current_topic(tab)] + tab.texts(css(".now h2, button.next"))
}

fn argument_with_parked(name: Str, topic: Str) -> BrowserTab {
  tab = untimed_meeting()
  park(tab, name, topic)
  argue(tab)
  tab
}

test "a pair at their limit give way to a third person's parked hand" {
  tab = argument_with_parked("Cy", "Roof")
  expect places(tab) == ["Ana: Reply held · same two people"]
  expect position(tab) == ["Rent", "Di", "Next topic: Roof"]

  if each(true, false) { tab.click("Next topic: Roof") } else { tab.press("n") }
  expect position(tab) == ["Roof", "Di", "Next: Cy"] and tab.is_visible("Moved to “Roof”")

  tab.click("Undo")
  expect position(tab) == ["Rent", "Di", "Next topic: Roof"]
  expect places(tab) == ["Ana: Reply held · same two people"]
}

test "a pair's own parked hand is no reason to move on" {
  tab = argument_with_parked(each("Di", "Ana"), "Roof")
  expect position(tab) == ["Rent", "Di", "Next: Ana"]
}

test "a held reply can still be started by name" {
  tab = argument_with_parked("Cy", "Bins")
  expect position(tab) == ["Rent", "Di", "Next topic: Roof"]
  tap_names(tab, "Ana")
  expect position(tab) == ["Rent", "Ana", "Next topic: Roof"]
}

test "with an empty queue, N goes through the agenda to a parked hand, and stops nobody" {
  tab = untimed_meeting()
  park(tab, "Cy", "Bins")
  expect position(tab) == ["Rent", "Di", "Next topic: Roof"]
  tab.press("n")
  expect position(tab) == ["Roof", "Di", "Next topic: Bins"]
  tab.press("n")
  expect position(tab) == ["Bins", "Di", "Next: Cy"]
}

test "a double click on Next topic doesn't start anyone there" {
  tab = argument_with_parked("Cy", "Roof")
  tab.double_click(css("button.next"))
  expect position(tab) == ["Roof", "Di", "Next: Cy"]
}

test "once a topic's time is up, Next offers the next one, and nothing moves or stops by itself" {
  has_hand_up = each(true, false)
  tab = timed_meeting(["1"])
  if has_hand_up { tab.click("Reply: Ana") }
  wait(59s)
  expect position(tab)
    == ["Rent", "Di", if has_hand_up { "Next: Ana" } else { "Nobody is waiting" }]
  wait(1s)
  expect position(tab) == ["Rent", "Di", "Next topic: Roof"]
  wait(1m)
  expect position(tab) == ["Rent", "Di", "Next topic: Roof"]
  if each(true, false) { tab.click("Next topic: Roof") } else { tab.press("n") }
  expect position(tab)[..2] == ["Roof", "Di"]
}

test "when time is up, a question still goes first, and anyone can be started by name" {
  tab = timed_meeting(["1"])
  tap_names(tab, "Ana")
  wait(1m)
  tab.click("Procedure: Bo")
  expect position(tab) == ["Rent", "Di", "Next: Bo"]
  tap_names(tab, "Ana")
  expect position(tab) == ["Rent", "Ana", "Next: Bo"]
  tab.press("n")
  expect position(tab) == ["Rent", "Bo", "Next topic: Roof"]
}

test "past the meeting's end, Next goes through to the last topic, and is as usual there" {
  set_time_limit(120s)
  tab = timed_meeting()
  for topic in ["Roof", "Bins"] { park(tab, "Cy", topic) }
  wait(41m)
  tab.press("n")
  expect position(tab) == ["Roof", "Di", "Next topic: Bins"]
    and topic_clock(tab) == "Roof: 1:00 over"
  tab.press("n")
  expect position(tab) == ["Bins", "Di", "Next: Cy"]
}

test "minutes that are given late count what the topic has already used" {
  tab = untimed_meeting()
  tap_names(tab, "Ana")
  finish_after(tab, 2m)
  wait(10m)
  expect topic_clock(tab) == "" and tab.is_visible("Next: Ana")
  for (minutes, time, next) in [
    ("10", "Rent: 2:00 over", "Next topic: Roof"),
    ("15", "Rent: 3:00 left", "Next: Ana"),
  ] {
    save_minutes(tab, [minutes])
    expect topic_clock(tab) == time and tab.is_visible(next)
  }

  expect outlook(tab) == ["Everyone will fit", "1:00 to spare on Rent"]
}
