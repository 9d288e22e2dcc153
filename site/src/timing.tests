import test_tabs { css, role, wait }
import ./readings { queued }
import ./steps { open_meeting, speak, tap_names }

with test_tabs

test "the clock starts with the first speaker, pauses, and runs on through a reload" {
  tab = open_meeting()
  tap_names(tab, "Ana")
  wait(1m)
  expect tab.texts(role(:timer)) == ["40:00 left"]
  tab.click("Next: Ana")
  wait(30s)
  tab.click("Pause the clock")
  wait(5m)
  expect tab.texts(role(:timer)) == ["39:30 left, paused"]
  expect tab.attribute(css(".now .bar div"), "style") == "width: 25%;"
  tab.click("Start the clock")
  tab.reload()
  wait(90s)
  expect tab.texts(css(".length")) == ["2:00 of 2:00"] and tab.count(css(".now.over")) == 0
  wait(1s)
  expect tab.count(css(".now.over")) == 1
}

test "a reply has its own allowance, and is counted against the limit" {
  tab = open_meeting()
  tap_names(tab, "Ana Ana")
  tab.click("Reply: Bo")
  speak(tab, "Bo", 12s)
  expect tab.texts(css(".now p")) == ["Direct reply", "Replies: 1 of 2", "0:12 of 0:30"]
  tab.click("Finish")
  expect tab.is_visible("The floor is open") and tab.is_disabled("Nobody is waiting")
}

test "a double click doesn't use up the next person's turn" {
  tab = open_meeting()
  tap_names(tab, "Ana Bo")
  tab.double_click(css("button.next"))
  expect queued(tab) == "Bo" and tab.is_visible("Ana: finish")
}

test "a double click in the queue doesn't reach the hand that moves up" {
  tab = open_meeting()
  tap_names(tab, "Di Di Ana Bo Cy")
  tab.double_click(each("Start Ana's new point", "Lower Ana's new point"))
  expect queued(tab) == "Bo Cy"
}

test "undoing a wrong start puts the hand back, and the old speaker carries on" {
  tab = open_meeting()
  tap_names(tab, "Ana Cy Bo Di")
  speak(tab, "Ana", 20s)
  speak(tab, "Bo", 5s)
  expect queued(tab) == "Cy Di" and tab.is_visible("Bo started speaking")
  tab.click("Undo")
  expect queued(tab) == "Cy Bo Di" and tab.texts(css(".now h2")) == ["Ana"]
  expect tab.texts(css(".length")) == ["0:25 of 2:00"]
  tab.click("Redo")
  expect queued(tab) == "Cy Di" and tab.is_disabled("Redo")
  tab.click("Undo")
  tab.reload()
  expect queued(tab) == "Cy Bo Di"
}

test "what's been redone outlasts a reload" {
  tab = open_meeting()
  tap_names(tab, "Cy Ana Bo")
  for button in ["Undo", "Undo", "Redo"] { tab.click(button) }
  tab.reload()
  expect queued(tab) == "Cy Ana"
}
