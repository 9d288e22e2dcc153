import test_tabs { css, open_tab }
import ./steps { fill_in }

with test_tabs

test "a phone shows the names or the queue" {
  tab = open_tab("/")
  tab.resize(360, 740)
  tab.click("Try a sample meeting")
  expect tab.is_visible("Reply: Ben") and not tab.is_visible("Time runs out")
  tab.click("Queue (8)")
  expect tab.is_visible("Time runs out") and not tab.is_visible("Reply: Ben")
}

test "every screen fits a phone, even with long names" {
  set_time_limit(120s)
  name = "Maximiliana Wolfeschlegelsteinhausenbergerdorff"
  tab = fill_in("{name}, Bo")
  tab.resize(360, 740)
  for field in ["Meeting", "Topics"] { tab.type(field, "{name} and what to do about the roof") }
  expect not tab.overflows_horizontally(css("html"))

  for button in [
    "Open the floor",
    "Reply: {name}",
    "Next: {name}",
    "Reply: {name}",
    "Queue (1)",
    "End meeting",
  ] {
    tab.click(button)
    expect not tab.overflows_horizontally(css("html"))
  }
}

test "a new screen starts at its top" {
  tab = open_tab("/")
  tab.resize(360, 740)
  tab.click("Try a sample meeting")
  tab.scroll_by(css("html"), 0, 600)
  tab.click("End meeting")
  expect tab.bounding_box(css("h1")).y > 0
}
