import test_tabs { BrowserTab, css, open_tab, role, wait }
import ./steps { finished_meeting }

with test_tabs

fn tip(tab: BrowserTab) -> Text {
  wait(500ms)
  tab.texts(role(:tooltip)).join(" ")
}

test "the keyboard reaches the first turn on the report's timeline" {
  tab = finished_meeting()
  tab.press_in("New meeting", "tab")
  expect tip(tab) == "Ana · New point · 1:00"
}

test "on both screens, the arrows show every tip of the timeline that the pointer does" {
  set_time_limit(120s)
  is_over = each(false, true)
  tab = open_tab("/")
  for button in ["Try a sample meeting", "Pause the clock"] { tab.click(button) }
  if is_over { tab.click("End meeting") }

  blocks = List.filled_by(tab.count(css(".block")), i => css(".block:nth-child({i + 1})"))
  expect blocks.size == if is_over { 16 } else { 26 }
  tips = blocks.map(block => {
    tab.hover(block)
    tip(tab)
  })

  tab.hover(css("h1"))
  tab.press_in(if is_over { "New meeting" } else { "End meeting" }, "tab")
  for expected in tips {
    expect expected != "" and tip(tab) == expected
    tab.press("right")
  }

  // However many turns there are, one Tab gets past them.
  for key in ["home", "tab"] { tab.press(key) }
  expect not blocks.any(block => tab.is_focused(block))
}
