// The tiles and the queue: raising, starting and lowering hands.
import test_tabs { css, wait }
import ./helpers/readings { queued }
import ./helpers/steps { open_meeting, speak, tap_names }

with test_tabs

test "the names are in alphabetical order, and the queue starts empty" {
  tab = open_meeting()
  expect tab.texts(css(".tile b")) == ["Ana", "Bo", "Cy", "Di"]
  expect tab.is_visible("No hands are up. Tap a name when one rises.")
}

test "the queue and the tiles show each place, and why" {
  tab = open_meeting()
  tap_names(tab, "Ana")
  speak(tab, "Ana", 65s)
  tap_names(tab, "Ana Ana Di")
  tab.click("Reply: Bo")
  tab.click("Procedure: Cy")
  expect queued(tab) == "Cy Bo Di Ana"
  expect tab.texts(css(".reason"))
    == ["Procedural question", "Direct reply", "New point · new voice", "New point · another turn"]
  expect tab.texts(css(".queue .position")) == ["1", "2", "3", "4"]
  expect tab.texts(css(".tile .position")) == ["4", "2", "1", "3"]
  expect tab.texts(css(".tile small"))[..2] == ["Spoke for 1:05", "Not heard yet"]
}

test "the chair can call or lower any hand in the queue" {
  tab = open_meeting()
  tap_names(tab, "Ana Bo Cy")
  tab.click("Start Cy's new point")
  wait(1s)
  tab.click("Lower Ana's new point")
  expect queued(tab) == "Bo" and tab.is_visible("Cy: finish")
}

test "a double click doesn't use up the next person's turn" {
  tab = open_meeting()
  tap_names(tab, "Ana Bo")
  tab.double_click(css("button.next"))
  expect queued(tab) == "Bo" and tab.is_visible("Ana: finish")
}

test "a double click in the queue doesn't reach the hand that moves up" {
  tab = open_meeting()
  tap_names(tab, "Di Di Ana Bo Cy")
  tab.double_click(each("Start Ana's new point", "Lower Ana's new point"))
  expect queued(tab) == "Bo Cy"
}
