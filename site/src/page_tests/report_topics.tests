// The time that each topic has used, as the report gives it.
import test_tabs { wait }
import ./helpers/readings { reported_topics, topic_clock }
import ./helpers/steps { finish_after, give_minutes, move_to, timed_meeting, untimed_meeting }

with test_tabs

test "undoing a move counts the time since to the old topic, and redoing it to the new" {
  is_redone = each(false, true)
  tab = timed_meeting()
  finish_after(tab, 2m)
  wait(2m)
  move_to(tab, "Roof")
  wait(1m)
  tab.click("Undo")
  if is_redone { tab.click("Redo") }
  (rent, roof) = if is_redone { ("4:00", "1:00") } else { ("5:00", "0:00") }
  expect reported_topics(tab)
    == ["Rent: {rent} of 10 minutes", "Roof: {roof} of 20 minutes", "Bins: 0:00 of 10 minutes"]
}

test "time adds up over visits while the meeting is untimed, whoever is speaking" {
  tab = untimed_meeting()
  for (topic, length) in [("Bins", 70s), ("Rent", 20s), ("Bins", 5s)] {
    wait(length)
    move_to(tab, topic)
  }

  wait(100s)
  expect reported_topics(tab) == ["Rent: 1:15", "Roof: 0:00", "Bins: 2:00"]
  for button in ["Reopen", "Settings"] { tab.click(button) }
  give_minutes(tab, ["1"])
  tab.click("Save")
  expect reported_topics(tab)
    == ["Rent: 1:15 of 1 minute", "Roof: 0:00 of 19 minutes", "Bins: 2:00 of 19 minutes"]
}

test "a removed topic is reported and copied last if it used time, and otherwise not at all" {
  tab = timed_meeting()
  for topic in ["Roof", "Rent", "Bins", "Roof"] {
    move_to(tab, topic)
    if topic == "Roof" { wait(45s) }
  }

  for button in ["Settings", "Remove Roof", "Remove Bins"] { tab.click(button) }
  tab.type("Topics", "Yard")
  tab.click("Save")
  wait(7s)
  lines: List<Text> = ["Rent: 0:00 of 10 minutes", "Yard: 0:07 of 30 minutes", "Roof: 1:30"]
  expect reported_topics(tab) == lines
  tab.click("Copy")
  expect (tab.copied() else "").ends_with("\n\nTime on each topic\n{lines.join("\n")}")
}

test "removed topics are reported in the order that they were first taken up" {
  tab = timed_meeting()
  finish_after(tab, 1m)
  for (topic, length) in [("Bins", 2m), ("Roof", 3m), ("Bins", 30s)] {
    move_to(tab, topic)
    wait(length)
  }

  for button in ["Settings", "Remove Roof", "Remove Bins", "Save"] { tab.click(button) }
  expect topic_clock(tab) == "Rent: 33:30 left"
  expect reported_topics(tab) == ["Rent: 1:00 of 10 minutes", "Bins: 2:30", "Roof: 3:00"]
}
