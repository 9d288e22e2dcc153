// When Next offers the next topic, and not a speaker.
import test_tabs { BrowserTab, css }
import ./steps { argue, current_topic, meeting_led_by, park, places, tap_names }

with test_tabs

// The topic, the speaker, and what Next reads.
fn position(tab: BrowserTab) -> List<Text> {
  [current_topic(tab)] + tab.texts(css(".now h2, button.next"))
}

fn argument_with_parked(name: Str, topic: Str) -> BrowserTab {
  tab = meeting_led_by("Di", topics: "Rent Roof Bins")
  park(tab, name, topic)
  argue(tab)
  tab
}

test "a pair at their limit give way to a third person's parked hand" {
  tab = argument_with_parked("Cy", "Roof")
  expect places(tab) == ["Ana: Reply held · same two people"]
  expect position(tab) == ["Rent", "Di", "Next topic: Roof"]

  if each(true, false) { tab.click("Next topic: Roof") } else { tab.press("n") }
  expect position(tab) == ["Roof", "Di", "Next: Cy"] and tab.is_visible("Moved to “Roof”")

  tab.click("Undo")
  expect position(tab) == ["Rent", "Di", "Next topic: Roof"]
  expect places(tab) == ["Ana: Reply held · same two people"]
}

test "a pair's own parked hand is no reason to move on" {
  tab = argument_with_parked(each("Di", "Ana"), "Roof")
  expect position(tab) == ["Rent", "Di", "Next: Ana"]
}

test "a held reply can still be started by name" {
  tab = argument_with_parked("Cy", "Bins")
  expect position(tab) == ["Rent", "Di", "Next topic: Roof"]
  tap_names(tab, "Ana")
  expect position(tab) == ["Rent", "Ana", "Next topic: Roof"]
}

test "with an empty queue, N goes through the agenda to a parked hand, and stops nobody" {
  tab = meeting_led_by("Di", topics: "Rent Roof Bins")
  park(tab, "Cy", "Bins")
  expect position(tab) == ["Rent", "Di", "Next topic: Roof"]
  tab.press("n")
  expect position(tab) == ["Roof", "Di", "Next topic: Bins"]
  tab.press("n")
  expect position(tab) == ["Bins", "Di", "Next: Cy"]
}

test "a double click on Next topic doesn't start anyone there" {
  tab = argument_with_parked("Cy", "Roof")
  tab.double_click(css("button.next"))
  expect position(tab) == ["Roof", "Di", "Next: Cy"]
}
