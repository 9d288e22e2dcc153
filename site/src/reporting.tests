import test_tabs { BrowserTab, css, role, wait }
import ./readings { queued }
import ./steps {
  add_topics, fill_in, finished_meeting, go_to_next_form, move_to, open_meeting, park, save_setting,
  tap_names, untimed_meeting,
}

with test_tabs

test "the report has each person's time, and who was never reached" {
  tab = finished_meeting()
  wait(10m)
  expect tab.texts(css("dd")) == ["2 of 4", "1", "3", "3:20"]
  expect tab.texts(css(".times b")) == ["Bo", "Ana", "Cy", "Di"]
  expect tab.texts(css(".figure")) == ["1:45", "1:15", "0:00", "0:00"]
  expect tab.texts(css(".percent")) == ["58%", "42%", "0%", "0%"]
  expect tab.texts(css(".detail"))
    == ["1 point", "1 point, 1 reply", "Never reached", "Didn't speak"]
  expect tab.count(css(`.track i[style="width: 71%;"]`)) == 1
  expect tab.texts(css(".unreached b, .unreached small"))
    == ["Cy", "New point · Open discussion · waited 2:20"]
  expect tab.attribute(css(".spoken.kind-reply"), "style") == "left: 82.5%; width: 7.5%;"
  expect tab.texts(css(".had-more b")) == ["Bo"]
}

test "the report counts hands that are parked, or were left on another topic" {
  tab = untimed_meeting(speaker: "Ana", topics: "Rent Roof")
  tap_names(tab, "Bo")
  for name in ["Ana", "Cy"] { park(tab, name, "Roof") }
  wait(45s)
  move_to(tab, each("Rent", "Roof"))
  tab.click("End meeting")
  expect tab.texts(css(".unreached b, .unreached small"))
    == ["Bo", "New point · Rent · waited 0:45", "Cy", "New point · Roof · waited 0:45"]
  expect tab.texts(css(".had-more b, .had-more small")) == ["Ana", "New point · Roof · waited 0:45"]
}

test "a meeting in which nobody spoke still has a report" {
  tab = open_meeting()
  tab.click("End meeting")
  expect tab.texts(css("dd")) == ["0 of 4", "0", "0", "0:00"]
  expect tab.is_visible("Nobody was left waiting for a first turn.")
}

test "reopening brings back the queue, with the clock where it stopped" {
  tab = finished_meeting()
  wait(10m)
  tab.click("Reopen")
  expect queued(tab) == "Cy Bo" and tab.texts(role(:timer)) == ["36:40 left, paused"]
}

test "a new meeting asks first, and keeps the names but not their turns" {
  tab = finished_meeting()
  tab.click("New meeting")
  tab.click("Cancel")
  go_to_next_form(tab)
  tab.click("Open the floor")
  expect tab.texts(css(".tile small")) == List.filled(4, "Not heard yet")
}

test "after a meeting with no topics, the next form lists none" {
  tab = finished_meeting()
  go_to_next_form(tab)
  expect tab.texts(css(".topic")) == []
}

fn set_topics(tab: BrowserTab, topics: [Text]) {
  for topic in tab.texts(css(".topic")) { tab.click("Remove {topic}") }
  add_topics(tab, topics)
}

test "the next form has just the topics that the chair gave, on the first screen or in Settings" {
  set_time_limit(120s)
  agendas: List<List<Text>> = [[], ["Rent"], ["Open discussion"], ["Open discussion", "Rent"]]
  (first, later) = (each(agendas), each(none, some(agendas[0]), some(agendas[1])))

  // Removing this one in Settings changes nothing, since it's put straight back.
  stays = first == ["Open discussion"] and later == some(agendas[0])
  tab = fill_in("Ana")
  set_topics(tab, first)
  tab.click("Open the floor")
  if later is some(topics) {
    tab.click("Settings")
    set_topics(tab, topics)
    tab.click("Save")
  }

  go_to_next_form(tab)
  expect tab.texts(css(".topic")) == if stays { first } else { later else first }
}

test "time that was added is in the report and in the next meeting's form" {
  tab = open_meeting()
  save_setting(tab, "Minutes in all", "55")
  tab.click("End meeting")
  expect tab.is_visible("Time used, of 55 min")

  go_to_next_form(tab)
  expect tab.value("Minutes in all") == "55"
}

test "ending by mistake can be undone, without cutting the speaker off" {
  tab = open_meeting()
  tap_names(tab, "Ana Ana Bo")
  tab.click("End meeting")
  wait(3s)
  tab.click("Undo")
  expect queued(tab) == "Bo" and tab.texts(css(".length")) == ["0:03 of 2:00"]
}

test "the report can be copied or downloaded" {
  tab = finished_meeting()
  tab.click("Copy")
  expect tab.copied() == """
    Today's discussion: speaking time
    Bo: 1:45 (1 point)
    Ana: 1:15 (1 point, 1 reply)
    Never reached: Cy
    Others who didn't speak: Di

    Time on each topic
    Open discussion: 3:20
    """
  tab.click("CSV")
  expect tab.downloads().size == 1
}

test "a meeting as large as the sample is copied under its own title, and not erased unasked" {
  tab = fill_in(List.filled_by(20, i => "Guest {i}").join(", "))
  tab.type("Meeting", "Tenants")
  for button in ["Open the floor", "End meeting", "Copy", "New meeting"] { tab.click(button) }
  expect tab.copied()?.lines().first() == "Tenants: speaking time"
  expect tab.is_visible("Start a new meeting?")
}
