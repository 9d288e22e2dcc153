// What the next meeting's form keeps from the last meeting.
import test_tabs { BrowserTab, css }
import ./helpers/readings { minutes_fields }
import ./helpers/steps {
  add_topics, fill_in, finished_meeting, go_to_next_form, open_meeting, save_minutes, save_setting,
}

with test_tabs

test "a new meeting asks first, and keeps the names but not their turns" {
  tab = finished_meeting()
  tab.click("New meeting")
  tab.click("Cancel")
  go_to_next_form(tab)
  tab.click("Open the floor")
  expect tab.texts(css(".tile small")) == List.filled(4, "Not heard yet")
}

test "after a meeting with no topics, the next form lists none" {
  tab = finished_meeting()
  go_to_next_form(tab)
  expect tab.texts(css(".topic")) == []
}

fn set_topics(tab: BrowserTab, topics: [Text]) {
  for topic in tab.texts(css(".topic")) { tab.click("Remove {topic}") }
  add_topics(tab, topics)
}

test "the next form has just the topics that the chair gave, on the first screen or in Settings" {
  set_time_limit(120s)
  agendas: List<List<Text>> = [[], ["Rent"], ["Open discussion"], ["Open discussion", "Rent"]]
  (first, later) = (each(agendas), each(none, some(agendas[0]), some(agendas[1])))

  // Removing this one in Settings changes nothing, since it's put straight back.
  stays = first == ["Open discussion"] and later == some(agendas[0])
  tab = fill_in("Ana")
  set_topics(tab, first)
  tab.click("Open the floor")
  if later is some(topics) {
    tab.click("Settings")
    set_topics(tab, topics)
    tab.click("Save")
  }

  go_to_next_form(tab)
  expect tab.texts(css(".topic")) == if stays { first } else { later else first }
}

test "time that was added is in the report and in the next meeting's form" {
  tab = open_meeting()
  save_setting(tab, "Minutes in all", "55")
  tab.click("End meeting")
  expect tab.is_visible("Time used, of 55 min")

  go_to_next_form(tab)
  expect tab.value("Minutes in all") == "55"
}

test "minutes that “Open discussion” was given don't time the next meeting" {
  tab = open_meeting()
  save_minutes(tab, ["10"])
  go_to_next_form(tab)
  expect minutes_fields(tab) == []
  for button in ["Open the floor", "Settings"] { tab.click(button) }
  expect minutes_fields(tab) == ["Open discussion ()"]
}

test "adding someone to the sample doesn't put its names in place of the chair's own" {
  tab = fill_in("Ana, Bo")
  for button in ["Try a sample meeting", "Settings"] { tab.click(button) }
  tab.type(css("#people"), "Bea")
  tab.click("Save")
  go_to_next_form(tab)
  expect tab.count(css(".chip")) == 2 and tab.value("Meeting") == ""
}
