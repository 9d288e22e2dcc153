// The strip of turns, on the chair's screen, the room's display and the report.
import test_tabs { BrowserTab, css, open_tab, role, wait }
import ./helpers/steps {
  crowded_meeting, finished_meeting, move_to, park, tap_names, timed_meeting, untimed_meeting,
}

with test_tabs

fn tip(tab: BrowserTab) -> Text {
  wait(500ms)
  tab.texts(role(:tooltip)).join(" ")
}

test "the keyboard reaches the first turn on the report's timeline" {
  tab = finished_meeting()
  tab.press_in("New meeting", "tab")
  expect tip(tab) == "Ana · New point · 1:00"
}

test "on both screens, the arrows show every tip of the timeline that the pointer does" {
  set_time_limit(120s)
  is_over = each(false, true)
  tab = open_tab("/")
  for button in ["Try a sample meeting", "Pause the clock"] { tab.click(button) }
  if is_over { tab.click("End meeting") }

  blocks = List.filled_by(tab.count(css(".block")), i => css(".block:nth-child({i + 1})"))

  // Five of the ten hands won't fit, and aren't drawn.
  expect blocks.size == if is_over { 16 } else { 21 }
  tips = blocks.map(block => {
    tab.hover(block)
    tip(tab)
  })

  tab.hover(css("h1"))
  tab.press_in(if is_over { "New meeting" } else { "End meeting" }, "tab")
  for expected in tips {
    expect expected != "" and tip(tab) == expected
    tab.press("right")
  }

  // However many turns there are, one Tab gets past them.
  for key in ["home", "tab"] { tab.press(key) }
  expect not blocks.any(block => tab.is_focused(block))
}

// Where each of these is on the strip, and what it is.
fn drawn(tab: BrowserTab, kind: Str) -> List<Text> {
  List
    .filled_by(tab.count(css(".timeline > *")), i => css("{kind}:nth-child({i + 1})"))
    .filter(it => tab.count(it) == 1)
    .map(it => "{tab.attribute(it, "aria-label") else ""}, {tab.attribute(it, "style") else ""}")
}

test "the timeline marks where this topic and later ones end, and a turn stops at its mark" {
  (tab, room) = (timed_meeting(["5", "25", "10"]), open_tab("/?view=room"))
  tap_names(tab, "Ana Bo Cy")
  park(tab, "Flo", "Roof")
  for it in [tab, room] {
    expect drawn(it, ".topic-end") == [
      "Rent ends at 5:00, left: 0%; width: 12.5%;",
      "Roof ends at 30:00, left: 12.5%; width: 62.5%;",
      "Bins ends at 40:00, left: 75%; width: 25%;",
    ]
    expect drawn(it, ".expected") == [
      "Ana · New point · 2:00, left: 5%; width: 5%;",
      "Bo · New point · 1:00, left: 10%; width: 2.5%;",
      "Flo · New point · 2:00, left: 12.5%; width: 5%;",
    ]
  }

  move_to(tab, "Roof")
  expect tab.texts(css(".topic-end")) == ["Roof", "Bins"]
  tab.click("End meeting")
  expect tab.count(css(".timeline")) == 1 and tab.count(css(".topic-end")) == 0
}

test "a question is drawn past its topic's end, and the last topic's turns past the meeting's" {
  set_time_limit(120s)
  tab = timed_meeting(["10", "28", "2"])
  wait(19m + 30s)
  tab.click("Procedure: Ana")
  park(tab, "Bo", "Bins")
  expect drawn(tab, ".expected").map(it => Text(it.cut(',').0))
    == ["Ana · Procedural question · 0:30", "Bo · New point · 2:00"]
  expect drawn(tab, ".topic-end").map(it => Text(it.cut(',').0))
    == ["Rent ends at 10:00", "Roof ends at 40:00", "Bins ends at 40:00"]
  expect tab.count(css(".overtime")) == 1
}

test "an untimed meeting's timeline has no marks" {
  tab = untimed_meeting()
  expect tab.count(css(".timeline")) == 1 and tab.count(css(".topic-end")) == 0
}

test "the timeline draws each turn to scale, and hatches what's past the deadline" {
  tab = crowded_meeting()
  wait(230s)
  tab.click("Pause the clock")

  // Ana's 230 seconds, Bo's 30 and two points of 120 make 500.
  expect tab.attribute(css(".spoken"), "style") == "left: 0%; width: 46%;"
  expect tab.attribute(css(".expected.kind-reply"), "style") == "left: 46%; width: 6%;"
  expect tab.attribute(css(".expected.kind-reply"), "data-tip") == "Bo · Direct reply · 0:30"
  expect tab.attribute(css(".needle"), "style") == "left: 46%;"
  expect tab.attribute(css(".overtime"), "style") == "left: 60%;"
}
