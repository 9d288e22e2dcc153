import test_tabs { css, open_tab }
import ./steps { fill_in, queued }

with test_tabs

test "a meeting needs someone in it" {
  tab = open_tab("/")
  tab.click("Open the floor")
  expect tab.is_visible("Add at least one name.")
  tab.type("People", "Ana")
  tab.click("Open the floor")
  expect tab.texts(css("h1")) == ["Today's discussion"]
}

test "pasted names are listed once each" {
  tab = fill_in("Ana, Bo\nana\n\n Cy ")
  expect tab.count(css(".chip")) == 3
}

test "a half-filled form and an open meeting both outlast a reload" {
  tab = fill_in("Ana, Bo")
  tab.type("Meeting", "Tenants")
  tab.type("Minutes in all", "25")
  tab.reload()
  expect tab.value("Minutes in all") == "25" and tab.count(css(".chip")) == 2
  tab.click("Open the floor")
  tab.reload()
  expect tab.texts(css("h1")) == ["Tenants"]
}

test "a number that makes no sense keeps the form open" {
  tab = fill_in("Ana, Bo")
  tab.type(each("Minutes in all", "Replies in a row"), each("0", "", "ten"))
  tab.click("Open the floor")
  expect tab.is_visible("Open the floor")
}

test "the sample opens in the middle of a discussion, and leaves the form as it was" {
  tab = fill_in("Ana, Bo")
  tab.click("Try a sample meeting")
  expect queued(tab) == "Hugo Femi Ines Kofi Elif Greta Rosa Mateo"
  expect tab.texts(css(".length")) == ["0:40 of 2:00"]
  for button in ["End meeting", "New meeting"] { tab.click(button) }
  expect tab.count(css(".chip")) == 2
  for button in ["Try a sample meeting", "Undo"] { tab.click(button) }
  expect tab.count(css(".chip")) == 2
}
