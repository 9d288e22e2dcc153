// Each topic's minutes, on the first screen and in Settings.
import test_tabs { css, open_tab, role }
import ./readings { minutes_fields, reported_topics }
import ./steps {
  Form, add_topics, form_with, give_minutes, go_to_next_form, open_meeting, save_minutes,
  timed_meeting,
}

with test_tabs

test "blank topics show their shares, and are still blank in the next form" {
  tab = form_with()
  expect minutes_fields(tab) == ["Rent ()", "Roof ()", "Bins ()"] and tab.count(css(".share")) == 0
  give_minutes(tab, ["15"])
  expect minutes_fields(tab) == ["Rent 15", "Roof (12)", "Bins (12)"]
  expect tab.texts(css(".share")) == ["Each blank topic gets 12 minutes."]
  tab.click("Open the floor")
  go_to_next_form(tab)
  expect minutes_fields(tab) == ["Rent 15", "Roof (12)", "Bins (12)"]
    and tab.count(role(:alert)) == 0

  give_minutes(tab, ["30", "15"])
  expect minutes_fields(tab) == ["Rent 30", "Roof 15", "Bins (1)"]
  expect tab.texts(role(:alert)) == ["The topics total 46 minutes, and the meeting has 40."]
  tab.click("Open the floor")
  expect tab.is_visible("End meeting")
}

test "the shares and the warning follow the meeting's length" {
  tab = form_with()
  give_minutes(tab, ["38"])
  expect minutes_fields(tab) == ["Rent 38", "Roof (1)", "Bins (1)"] and tab.count(role(:alert)) == 0
  tab.type("Minutes in all", "39")
  expect tab.texts(role(:alert)) == ["The topics total 40 minutes, and the meeting has 39."]
  tab.type("Minutes in all", "45")
  expect minutes_fields(tab) == ["Rent 38", "Roof (3)", "Bins (3)"] and tab.count(role(:alert)) == 0
}

test "minutes that aren't whole, or from 1 to 1,440, keep either form open" {
  set_time_limit(120s)
  form = each(Form.all)
  tab = form.open()
  for wrong in ["0", "2.5", "1441", "-3", "ten"] {
    give_minutes(tab, ["30", "5"])
    give_minutes(tab, [wrong, "6"])
    tab.click(form.button)
    expect tab.is_visible(form.button) and tab.value("Minutes for Rent") == wrong
  }

  give_minutes(tab, ["1440", "1"])
  tab.click(form.button)
  expect not tab.is_visible(form.button)
}

test "mistyped minutes stay when another topic is removed, and Save is refused until they're right" {
  tab = timed_meeting()
  tab.click("Settings")
  tab.type("Minutes for Roof", "7.5")
  for button in ["Remove Bins", "Save"] {
    tab.click(button)
    expect tab.value("Minutes for Roof") == "7.5"
  }

  tab.type("Minutes for Roof", "7")
  tab.click("Save")
  expect reported_topics(tab) == ["Rent: 0:00 of 10 minutes", "Roof: 0:00 of 7 minutes"]
}

test "mistyped minutes stay when another topic is moved, and the floor doesn't open" {
  tab = form_with()
  tab.type("Minutes for Roof", "15m")
  if each(true, false) {
    tab.drag(css(".topic", text: "Bins"), css(".topic", text: "Roof"))
  } else {
    tab.focus("Move Bins")
    for key in ["space", "up", "space"] { tab.press(key) }
  }

  expect minutes_fields(tab) == ["Rent ()", "Bins ()", "Roof 15m"]
  tab.click("Open the floor")
  expect tab.is_visible("Open the floor") and tab.value("Minutes for Roof") == "15m"
}

test "minutes follow a topic that's reordered, through a reload and into the next form" {
  tab = timed_meeting(["7", "", "3"])
  tab.click("Settings")
  tab.drag(css(".topic", text: "Bins"), css(".topic", text: "Rent"))
  expect minutes_fields(tab) == ["Bins 3", "Rent 7", "Roof (30)"]
  tab.click("Save")
  tab.reload()
  go_to_next_form(tab)
  expect minutes_fields(tab) == ["Bins 3", "Rent 7", "Roof (30)"]
}

test "a removed topic takes its minutes with it" {
  tab = form_with()
  give_minutes(tab, ["", "20"])
  tab.click("Remove Roof")
  add_topics(tab, ["Roof"])
  expect minutes_fields(tab) == ["Rent ()", "Bins ()", "Roof ()"]
}

test "minutes that “Open discussion” was given don't time the next meeting" {
  tab = open_meeting()
  save_minutes(tab, ["10"])
  go_to_next_form(tab)
  expect minutes_fields(tab) == []
  for button in ["Open the floor", "Settings"] { tab.click(button) }
  expect minutes_fields(tab) == ["Open discussion ()"]
}

test "open settings take in the minutes that another tab saves, and keep their own" {
  (tab, other) = (timed_meeting(), open_tab("/"))
  for it in [tab, other] { it.click("Settings") }
  give_minutes(tab, ["", "21"])
  give_minutes(other, ["11", "22", "5"])
  other.click("Save")
  expect minutes_fields(tab) == ["Rent (14)", "Roof 21", "Bins 5"]
  tab.click("Save")
  other.click("Settings")
  expect minutes_fields(other) == ["Rent (14)", "Roof 21", "Bins 5"]
}

test "minutes can be typed key by key, and 2.5 doesn't become 2 or 25" {
  tab = form_with()
  tab.click("Minutes for Roof")
  for key in ["2", ".", "5", "enter"] { tab.press(key) }
  expect tab.value("Minutes for Roof") == "2.5" and tab.is_visible("Open the floor")
  for key in ["backspace", "backspace", "4", "down"] { tab.press(key) }
  expect minutes_fields(tab) == ["Rent (8)", "Roof 24", "Bins (8)"]
}
