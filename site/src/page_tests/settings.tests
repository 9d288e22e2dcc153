// Changing the people, the topics and the time while a meeting is under way.
import test_tabs { css, role }
import ./helpers/readings { current_topic, queued }
import ./helpers/steps { form_with, move_to, open_meeting, tap_names, untimed_meeting }

with test_tabs

test "a latecomer and more time can be added without disturbing the queue" {
  tab = open_meeting()
  tap_names(tab, "Cy Ana")
  tab.click("Settings")
  tab.type("Minutes in all", "50")
  tab.type(css("#people"), "Bea")
  tab.click("Save")
  tap_names(tab, "Bea")
  expect queued(tab) == "Cy Ana Bea" and tab.texts(role(:timer)) == ["50:00 left"]
}

test "someone whose hand is up can't be removed, and Cancel forgets the attempt" {
  tab = open_meeting()
  tap_names(tab, "Cy")
  tab.click("Settings")

  tab.click("Remove: Cy")
  expect tab.is_visible("“Cy” already has a hand or a turn, and has to stay.")
  expect tab.is_disabled("Save")
  tab.click("Cancel")
  tab.click("Settings")
  tab.click("Remove: Bo")
  tab.click("Save")
  expect tab.texts(css(".tile b")) == ["Ana", "Cy", "Di"]
}

test "the agenda can be put in another order" {
  tab = form_with("Rent Roof")
  tab.click("Open the floor")
  tab.click("Settings")
  tab.drag(css(".topic", text: "Roof"), css(".topic", text: "Rent"))
  tab.click("Save")
  expect tab.texts(css("[role=tab]")) == ["Roof", "Rent"]
}

test "removing the current topic moves on to the next, or back to the last that's left" {
  tab = untimed_meeting()
  move_to(tab, "Roof")
  for (removed, then) in [("Roof", "Bins"), ("Bins", "Rent")] {
    for button in ["Settings", "Remove {removed}", "Save"] { tab.click(button) }
    expect current_topic(tab) == then
  }
}
