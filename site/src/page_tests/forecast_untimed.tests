// Who will fit in an untimed meeting.
import test_tabs { css, role, wait }
import ./helpers/readings { outlook }
import ./helpers/steps { crowded_meeting, park, save_setting, tap_names, untimed_meeting }

with test_tabs

test "the queue says who will fit, and what would let everyone in" {
  tab = crowded_meeting()
  expect outlook(tab) == ["2 of 3 hands will fit", "All would, at 1:15 a point"]
  expect tab.texts(css(".wait, .runs-out"))
    == ["in 2 min", "in 3 min", "Time runs out", "cut short"]
}

test "people drop out as a speaker runs over" {
  tab = crowded_meeting()
  wait(160s)
  expect tab.texts(css(".wait, .runs-out")) == ["soon", "Time runs out", "cut short", "won't fit"]
  expect tab.texts(css(".misfit b")) == ["Cy", "Di"]
  wait(150s)
  expect outlook(tab) == ["0 of 3 hands will fit"]
  expect tab.texts(role(:timer)) == ["0:10 over"]
}

test "a brisk speaker makes room for everyone" {
  tab = crowded_meeting()
  wait(30s)
  tab.click("Finish")
  expect outlook(tab) == ["Everyone will fit", "1:00 to spare"]
}

test "a parked hand that won't fit is counted in the outlook" {
  tab = untimed_meeting(speaker: "Ana", topics: "Rent Roof")
  tap_names(tab, "Bo")
  park(tab, "Cy", "Roof")
  save_setting(tab, "Minutes in all", "5")
  expect outlook(tab) == ["1 of 2 hands will fit", "All would, at 1:30 a point"]
}
