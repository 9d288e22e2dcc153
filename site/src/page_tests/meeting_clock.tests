// The meeting's clock, and the speaker's.
import test_tabs { css, role, wait }
import ./helpers/steps { open_meeting, speak, tap_names }

with test_tabs

test "the clock starts with the first speaker, pauses, and runs on through a reload" {
  tab = open_meeting()
  tap_names(tab, "Ana")
  wait(1m)
  expect tab.texts(role(:timer)) == ["40:00 left"]
  tab.click("Next: Ana")
  wait(30s)
  tab.click("Pause the clock")
  wait(5m)
  expect tab.texts(role(:timer)) == ["39:30 left, paused"]
  expect tab.attribute(css(".now .bar div"), "style") == "width: 25%;"
  tab.click("Start the clock")
  tab.reload()
  wait(90s)
  expect tab.texts(css(".length")) == ["2:00 of 2:00"] and tab.count(css(".now.over")) == 0
  wait(1s)
  expect tab.count(css(".now.over")) == 1
}

test "a reply has its own allowance, and is counted against the limit" {
  tab = open_meeting()
  tap_names(tab, "Ana Ana")
  tab.click("Reply: Bo")
  speak(tab, "Bo", 12s)
  expect tab.texts(css(".now p")) == ["Direct reply", "Replies: 1 of 2", "0:12 of 0:30"]
  tab.click("Finish")
  expect tab.is_visible("The floor is open") and tab.is_disabled("Nobody is waiting")
}
