import test_tabs { BrowserTab, css, open_tab, role, wait }
import ./steps { finished_meeting }

with test_tabs

fn tip(tab: BrowserTab) -> Text {
  wait(500ms)
  tab.texts(role(:tooltip)).join(" ")
}

test "the keyboard reaches the first turn on the report's timeline" {
  tab = finished_meeting()
  tab.press_in("New meeting", "tab")
  expect tip(tab) == "Ana · New point · 1:00"
}
