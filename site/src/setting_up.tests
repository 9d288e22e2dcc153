import test_tabs { css, open_tab, role }
import ./readings { queued }
import ./steps { fill_in, go_to_next_form, open_meeting, tap_names }

with test_tabs

test "a meeting needs someone in it" {
  tab = open_tab("/")
  tab.click("Open the floor")
  expect tab.is_visible("Add at least one name.")
  tab.type("People", "Ana")
  tab.click("Open the floor")
  expect tab.texts(css("h1")) == ["Today's discussion"]
}

test "pasted names are listed once each" {
  tab = fill_in("Ana, Bo\nana\n\n Cy ")
  expect tab.count(css(".chip")) == 3
}

test "a name that's pasted again with other spaces in it is still listed once" {
  tab = fill_in("Ana B, Ana  B, Ana\u{a0}B")
  expect tab.count(css(".chip")) == 1
}

test "a half-filled form and an open meeting both outlast a reload" {
  tab = fill_in("Ana, Bo")
  tab.type("Meeting", "Tenants")
  tab.type("Minutes in all", "25")
  tab.reload()
  expect tab.value("Minutes in all") == "25" and tab.count(css(".chip")) == 2
  tab.click("Open the floor")
  tab.reload()
  expect tab.texts(css("h1")) == ["Tenants"]
}

test "a number that makes no sense keeps the form open" {
  tab = fill_in("Ana, Bo")
  tab.type(each("Minutes in all", "Replies in a row"), each("0", "", "ten"))
  tab.click("Open the floor")
  expect tab.is_visible("Open the floor")
}

test "the sample opens in the middle of a discussion, and leaves the form as it was" {
  tab = fill_in("Ana, Bo")
  tab.click("Try a sample meeting")
  expect queued(tab) == "Hugo Femi Ines Kofi Elif Greta Rosa Mateo"
  expect tab.texts(css(".length")) == ["0:40 of 2:00"]
  for button in ["End meeting", "New meeting"] { tab.click(button) }
  expect tab.count(css(".chip")) == 2
  for button in ["Try a sample meeting", "Undo"] { tab.click(button) }
  expect tab.count(css(".chip")) == 2
}

test "adding someone to the sample doesn't put its names in place of the chair's own" {
  tab = fill_in("Ana, Bo")
  for button in ["Try a sample meeting", "Settings"] { tab.click(button) }
  tab.type(css("#people"), "Bea")
  tab.click("Save")
  go_to_next_form(tab)
  expect tab.count(css(".chip")) == 2 and tab.value("Meeting") == ""
}

test "a latecomer and more time can be added without disturbing the queue" {
  tab = open_meeting()
  tap_names(tab, "Cy Ana")
  tab.click("Settings")
  tab.type("Minutes in all", "50")
  tab.type(css("#people"), "Bea")
  tab.click("Save")
  tap_names(tab, "Bea")
  expect queued(tab) == "Cy Ana Bea" and tab.texts(role(:timer)) == ["50:00 left"]
}

test "someone whose hand is up can't be removed, and Cancel forgets the attempt" {
  tab = open_meeting()
  tap_names(tab, "Cy")
  tab.click("Settings")

  tab.click("Remove: Cy")
  expect tab.is_visible("“Cy” already has a hand or a turn, and has to stay.")
  expect tab.is_disabled("Save")
  tab.click("Cancel")
  tab.click("Settings")
  tab.click("Remove: Bo")
  tab.click("Save")
  expect tab.texts(css(".tile b")) == ["Ana", "Cy", "Di"]
}

test "a new limit on replies reorders the queue at once, and can be undone" {
  tab = open_meeting()
  tap_names(tab, "Ana Ana Di")
  for button in ["Reply: Bo", "Reply: Cy", "Settings"] { tab.click(button) }
  tab.type("Replies in a row", "1")
  tab.click("Save")
  expect queued(tab) == "Bo Di Cy"
  tab.click("Undo")
  expect queued(tab) == "Bo Cy Di"
}
