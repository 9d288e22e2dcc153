// Each person's part in the report, with its copy and its download.
import test_tabs { css, role, wait }
import ./helpers/readings { queued }
import ./helpers/steps {
  fill_in, finished_meeting, move_to, open_meeting, park, tap_names, untimed_meeting,
}

with test_tabs

test "the report has each person's time, and who was never reached" {
  tab = finished_meeting()
  wait(10m)
  expect tab.texts(css("dd")) == ["2 of 4", "1", "3", "3:20"]
  expect tab.texts(css(".times b")) == ["Bo", "Ana", "Cy", "Di"]
  expect tab.texts(css(".figure")) == ["1:45", "1:15", "0:00", "0:00"]
  expect tab.texts(css(".percent")) == ["58%", "42%", "0%", "0%"]
  expect tab.texts(css(".detail"))
    == ["1 point", "1 point, 1 reply", "Never reached", "Didn't speak"]
  expect tab.count(css(`.track i[style="width: 71%;"]`)) == 1
  expect tab.texts(css(".unreached b, .unreached small"))
    == ["Cy", "New point · Open discussion · waited 2:20"]
  expect tab.attribute(css(".spoken.kind-reply"), "style") == "left: 82.5%; width: 7.5%;"
  expect tab.texts(css(".had-more b")) == ["Bo"]
}

test "the report counts hands that are parked, or were left on another topic" {
  tab = untimed_meeting(speaker: "Ana", topics: "Rent Roof")
  tap_names(tab, "Bo")
  for name in ["Ana", "Cy"] { park(tab, name, "Roof") }
  wait(45s)
  move_to(tab, each("Rent", "Roof"))
  tab.click("End meeting")
  expect tab.texts(css(".unreached b, .unreached small"))
    == ["Bo", "New point · Rent · waited 0:45", "Cy", "New point · Roof · waited 0:45"]
  expect tab.texts(css(".had-more b, .had-more small")) == ["Ana", "New point · Roof · waited 0:45"]
}

test "a meeting in which nobody spoke still has a report" {
  tab = open_meeting()
  tab.click("End meeting")
  expect tab.texts(css("dd")) == ["0 of 4", "0", "0", "0:00"]
  expect tab.is_visible("Nobody was left waiting for a first turn.")
}

test "reopening brings back the queue, with the clock where it stopped" {
  tab = finished_meeting()
  wait(10m)
  tab.click("Reopen")
  expect queued(tab) == "Cy Bo" and tab.texts(role(:timer)) == ["36:40 left, paused"]
}

test "the report can be copied or downloaded" {
  tab = finished_meeting()
  tab.click("Copy")
  expect tab.copied() == """
    Today's discussion: speaking time
    Bo: 1:45 (1 point)
    Ana: 1:15 (1 point, 1 reply)
    Never reached: Cy
    Others who didn't speak: Di

    Time on each topic
    Open discussion: 3:20
    """
  tab.click("CSV")
  expect tab.downloads().size == 1
}

test "a meeting as large as the sample is copied under its own title, and not erased unasked" {
  tab = fill_in(List.filled_by(20, i => "Guest {i}").join(", "))
  tab.type("Meeting", "Tenants")
  for button in ["Open the floor", "End meeting", "Copy", "New meeting"] { tab.click(button) }
  expect tab.copied()?.lines().first() == "Tenants: speaking time"
  expect tab.is_visible("Start a new meeting?")
}
