// Each topic's minutes, on the first screen and in Settings.
import test_tabs { css, role }
import ./helpers/readings { minutes_fields }
import ./helpers/steps { add_topics, form_with, give_minutes, go_to_next_form, timed_meeting }

with test_tabs

test "blank topics show their shares, and are still blank in the next form" {
  tab = form_with()
  expect minutes_fields(tab) == ["Rent ()", "Roof ()", "Bins ()"] and tab.count(css(".share")) == 0
  give_minutes(tab, ["15"])
  expect minutes_fields(tab) == ["Rent 15", "Roof (12)", "Bins (12)"]
  expect tab.texts(css(".share")) == ["Each blank topic gets 12 minutes."]
  tab.click("Open the floor")
  go_to_next_form(tab)
  expect minutes_fields(tab) == ["Rent 15", "Roof (12)", "Bins (12)"]
    and tab.count(role(:alert)) == 0

  give_minutes(tab, ["30", "15"])
  expect minutes_fields(tab) == ["Rent 30", "Roof 15", "Bins (1)"]
  expect tab.texts(role(:alert)) == ["The topics total 46 minutes, and the meeting has 40."]
  tab.click("Open the floor")
  expect tab.is_visible("End meeting")
}

test "the shares and the warning follow the meeting's length" {
  tab = form_with()
  give_minutes(tab, ["38"])
  expect minutes_fields(tab) == ["Rent 38", "Roof (1)", "Bins (1)"] and tab.count(role(:alert)) == 0
  tab.type("Minutes in all", "39")
  expect tab.texts(role(:alert)) == ["The topics total 40 minutes, and the meeting has 39."]
  tab.type("Minutes in all", "45")
  expect minutes_fields(tab) == ["Rent 38", "Roof (3)", "Bins (3)"] and tab.count(role(:alert)) == 0
}

test "minutes follow a topic that's reordered, through a reload and into the next form" {
  tab = timed_meeting(["7", "", "3"])
  tab.click("Settings")
  tab.drag(css(".topic", text: "Bins"), css(".topic", text: "Rent"))
  expect minutes_fields(tab) == ["Bins 3", "Rent 7", "Roof (30)"]
  tab.click("Save")
  tab.reload()
  go_to_next_form(tab)
  expect minutes_fields(tab) == ["Bins 3", "Rent 7", "Roof (30)"]
}

test "a removed topic takes its minutes with it" {
  tab = form_with()
  give_minutes(tab, ["", "20"])
  tab.click("Remove Roof")
  add_topics(tab, ["Roof"])
  expect minutes_fields(tab) == ["Rent ()", "Bins ()", "Roof ()"]
}
