// The first screen: its names and topics, and opening a meeting or the sample.
import test_tabs { css, open_tab }
import ./helpers/readings { queued }
import ./helpers/steps { add_topics, fill_in }

with test_tabs

test "a meeting needs someone in it" {
  tab = open_tab("/")
  tab.click("Open the floor")
  expect tab.is_visible("Add at least one name.")
  tab.type("People", "Ana")
  tab.click("Open the floor")
  expect tab.texts(css("h1")) == ["Today's discussion"]
}

test "pasted names are listed once each" {
  tab = fill_in("Ana, Bo\nana\n\n Cy ")
  expect tab.count(css(".chip")) == 3
}

test "a name that's pasted again with other spaces in it is still listed once" {
  tab = fill_in("Ana B, Ana  B, Ana\u{a0}B")
  expect tab.count(css(".chip")) == 1
}

test "the sample opens in the middle of a discussion, and leaves the form as it was" {
  tab = fill_in("Ana, Bo")
  tab.click("Try a sample meeting")
  expect queued(tab) == "Hugo Femi Ines Kofi Elif Greta Rosa Mateo"
  expect tab.texts(css(".length")) == ["0:40 of 2:00"]
  for button in ["End meeting", "New meeting"] { tab.click(button) }
  expect tab.count(css(".chip")) == 2
  for button in ["Try a sample meeting", "Undo"] { tab.click(button) }
  expect tab.count(css(".chip")) == 2
}

test "the agenda has each topic once, including one that was left half entered" {
  tab = fill_in("Ana, Bo, Cy")
  add_topics(tab, ["Rent", "Bins", "rent"])
  tab.click("Remove Bins")
  tab.type("Topics", "Roof")
  tab.click("Open the floor")
  expect tab.texts(css("[role=tab]")) == ["Rent", "Roof"]
}
