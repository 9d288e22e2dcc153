// A procedural question, in the queue and in the report.
import csv
import test_tabs { BrowserTab, css, wait }
import ./helpers/readings { places }
import ./helpers/steps { open_meeting, speak, tap_names, untimed_meeting }

with test_tabs

// Di has spoken for a minute. Ana, Bo and Cy are waiting with points, and Ana has a question too.
fn with_a_question() -> BrowserTab {
  tab = untimed_meeting(topics: "Rent Roof")
  tap_names(tab, "Ana Bo Cy")
  wait(1m)
  tab.click("Procedure: Ana")
  tab
}

fn ended_after_the_question() -> BrowserTab {
  tab = with_a_question()
  tab.click("Next: Ana")
  wait(10s)
  tab.click("End meeting")
  tab
}

test "a newcomer keeps her place before, during and after her question" {
  tab = with_a_question()
  points = ["Ana", "Bo", "Cy"].map(name => "{name}: New point · new voice")
  expect places(tab) == ["Ana: Procedural question"] + points
  expect tab.texts(css(".tile .position")) == ["1", "3", "4"]
  for button in ["Next: Ana", "Finish"] {
    tab.click(button)
    expect places(tab) == points
  }

  expect tab.texts(css(".tile small"))[0] == "Not heard yet"
}

test "someone who only asked a question has speaking time, and was never reached" {
  tab = ended_after_the_question()
  expect tab.texts(css("dd")) == ["1 of 7", "3", "2", "1:10"]
  expect tab.texts(css(".times b"))[..3] == ["Di", "Ana", "Bo"]
  expect tab.texts(css(".figure"))[..3] == ["1:00", "0:10", "0:00"]
  expect tab.texts(css(".detail"))[..3]
    == ["1 point", "1 question · Never reached", "Never reached"]
  expect tab.texts(css(".unreached b")) == ["Ana", "Bo", "Cy"]
  expect tab.count(css(".had-more")) == 0
}

test "the copy and the download have both the question and who was never reached" {
  tab = ended_after_the_question()
  tab.click("Copy")
  expect tab.copied() == """
    Today's discussion: speaking time
    Di: 1:00 (1 point)
    Ana: 0:10 (1 question)
    Never reached: Ana, Bo, Cy
    Others who didn't speak: Ed, Flo, Gus

    Time on each topic
    Rent: 1:10
    Roof: 0:00
    """
  tab.click("CSV")
  expect csv.rows(tab.downloads()[0].text(), ',')[1..6] == [
    ["Ana", "10", "1", "1 question · Never reached"],
    ["Bo", "0", "0", "Never reached"],
    ["Cy", "0", "0", "Never reached"],
    ["Di", "60", "1", "1 point"],
    ["Ed", "0", "0", "Didn't speak"],
  ]
}

test "a meeting of one question heard no voices, but its report shows the question" {
  tab = open_meeting()
  tab.click("Procedure: Bo")
  speak(tab, "Bo", 10s)
  tab.click("End meeting")
  expect tab.texts(css("dd")) == ["0 of 4", "0", "1", "0:10"]
  expect tab.texts(css(".detail"))[..2] == ["1 question", "Didn't speak"]
  expect tab.count(css(".spoken.kind-procedure")) == 1
  tab.click("Copy")
  expect tab.copied() == """
    Today's discussion: speaking time
    Bo: 0:10 (1 question)
    Never reached: nobody
    Others who didn't speak: Ana, Bo, Cy, Di

    Time on each topic
    Open discussion: 0:10
    """
}
