// What fits and what stays in view on a phone.
import test_tabs { css, open_tab, role, wait }
import ./helpers/readings { queued }
import ./helpers/steps { fill_in, form_with, give_minutes, move_to, tap_names, untimed_meeting }

with test_tabs

test "a phone shows the names or the queue" {
  tab = open_tab("/")
  tab.resize(360, 740)
  tab.click("Try a sample meeting")
  expect tab.is_visible("Reply: Ben") and not tab.is_visible("Time runs out")
  tab.click("Queue (8)")
  expect tab.is_visible("Time runs out") and not tab.is_visible("Reply: Ben")
}

test "every screen fits a phone, even with long names" {
  set_time_limit(120s)
  name = "Maximiliana Wolfeschlegelsteinhausenbergerdorff"
  tab = fill_in("{name}, Bo")
  tab.resize(360, 740)
  for field in ["Meeting", "Topics"] { tab.type(field, "{name} and what to do about the roof") }
  expect not tab.overflows_horizontally(css("html"))

  for button in [
    "Open the floor",
    "Reply: {name}",
    "Next: {name}",
    "Reply: {name}",
    "Queue (1)",
    "End meeting",
  ] {
    tab.click(button)
    expect not tab.overflows_horizontally(css("html"))
  }
}

test "the time left stays in view, clear of the speaker, however far the page is scrolled" {
  set_time_limit(120s)
  (width, height, is_speaker_pinned) = each((360, 740, true), (360, 560, false), (740, 360, false))
  tab = open_tab("/")
  tab.resize(width, height)
  tab.click("Try a sample meeting")
  for side in ["Names", "Queue (8)"] {
    tab.click(side)
    tab.scroll_by(css("html"), 0, 5000)
    timer = tab.bounding_box(role(:timer))
    expect tab.bounding_box(css(".timeline")).y < 0.0
    expect timer.height > 0.0 and 0.0 <= timer.y < 20.0
    if is_speaker_pinned {
      expect tab.bounding_box(css(".speaker")).y >= timer.y + timer.height
    }

    // A button that something had covered couldn't be pressed.
    for button in ["Pause the clock", "Undo"] { tab.click(button) }
    tab.scroll_by(css("html"), 0, -5000)
  }
}

test "a topic's time stays in view beside the meeting's, however long its name is" {
  set_time_limit(120s)
  tab = form_with("{"Roof".repeat(20)} Rent")
  tab.resize(360, 560)
  tab.type("Minutes in all", "1440")
  give_minutes(tab, ["1440"])
  expect not tab.overflows_horizontally(css("html"))
  for button in ["Open the floor", "Start the clock"] { tab.click(button) }
  wait(1s)
  tab.click("Pause the clock")
  tab.click("Reply: Ana")
  tab.scroll_by(css("html"), 0, 5000)
  (time, timer) = (tab.bounding_box(css(".topic-time b")), tab.bounding_box(role(:timer)))
  expect time.height > 0.0 and 0.0 <= time.y < 60.0
  expect time.y >= timer.y + timer.height or time.x + time.width < timer.x
  expect not tab.overflows_horizontally(css(".topic-time"))
  for button in ["Queue (1)", "End meeting"] {
    tab.click(button)
    expect not tab.overflows_horizontally(css("html"))
  }
}

test "hands can be brought on a phone, however long their topic's name is" {
  topic = "Rent".repeat(20)
  tab = untimed_meeting(topics: "{topic} Roof")
  tap_names(tab, "Ana Bo")
  move_to(tab, "Roof")
  tab.resize(360, 740)
  tab.click("Queue (0 on this topic)")
  expect not tab.overflows_horizontally(css("html"))
  tab.click("Bring here: {topic}")
  expect queued(tab) == "Ana Bo" and tab.is_visible("Queue (2)")
}

test "a new screen starts at its top" {
  tab = open_tab("/")
  tab.resize(360, 740)
  tab.click("Try a sample meeting")
  tab.scroll_by(css("html"), 0, 600)
  tab.click("End meeting")
  expect tab.bounding_box(css("h1")).y > 0
}
