// Steps that the page tests share.
import test_tabs { BrowserTab, css, open_tab, wait }

pub fn fill_in(people: Str) -> BrowserTab {
  tab = open_tab("/")
  tab.paste("People", people)
  tab
}

// Forty minutes, two replies in a row, 2:00 for a point and 0:30 for a reply.
pub fn open_meeting() -> BrowserTab {
  tab = fill_in("Di, Ana, Cy, Bo")
  tab.click("Open the floor")
  tab
}

// The first screen, with seven people and these topics.
pub fn form_with(topics: Str = "Rent Roof Bins") -> BrowserTab {
  tab = fill_in("Ana, Bo, Cy, Di, Ed, Flo, Gus")
  for topic in topics.words() {
    tab.type("Topics", topic)
    tab.press("enter")
  }

  tab
}

// Seven people, these topics, and the same settings. `speaker` has just begun a point on the first.
pub fn meeting_led_by(speaker: Str, topics: Str = "Rent Roof") -> BrowserTab {
  tab = form_with(topics)
  tab.click("Open the floor")
  tap_names(tab, "{speaker} {speaker}")
  tab
}

// Fills in the open form's topics from the top.
pub fn give_minutes(tab: BrowserTab, minutes: [Str]) {
  topics = tab.texts(css(".topic"))
  for i, typed in minutes { tab.type("Minutes for {topics[i]}", typed) }
}

// Rent, Roof and Bins have these minutes, and Di has just begun a point on Rent.
pub fn timed_meeting(minutes: [Str] = ["10", "20", "10"]) -> BrowserTab {
  tab = form_with()
  give_minutes(tab, minutes)
  tab.click("Open the floor")
  tap_names(tab, "Di Di")
  tab
}

pub fn tap_names(tab: BrowserTab, names: Str) {
  for name in names.words() { tab.click(css(".tile .name b", text: name)) }
}

pub fn move_to(tab: BrowserTab, topic: Str) { tab.click(css("[role=tab] span", text: topic)) }

pub fn park(tab: BrowserTab, name: Str, topic: Str) {
  tab.click("Park: {name}")
  tab.click("Park for “{topic}”")
}

pub fn current_topic(tab: BrowserTab) -> Text {
  tab.texts(css("[role=tab][aria-selected=true] span:not(.badge)")).join(" ")
}

// Each of these raises a reply, and Next starts it.
pub fn reply(tab: BrowserTab, names: Str) {
  for name in names.words() {
    for button in ["Reply", "Next"] { tab.click("{button}: {name}") }
  }
}

// With Di on the floor, she and Ana use up their two replies, and Ana asks for a third.
pub fn argue(tab: BrowserTab) {
  reply(tab, "Ana Di")
  tab.click("Reply: Ana")
}

pub fn find_and_run(tab: BrowserTab, typed: Str) {
  tab.press("/")
  tab.type(css("dialog input"), typed)
  tab.press("enter")
}

pub fn speak(tab: BrowserTab, name: Str, length: Duration) {
  tab.click("{name}: start speaking")
  wait(length)
}

pub fn queued(tab: BrowserTab) -> Text { tab.texts(css(".queue b")).join(" ") }

// Each place in the queue, with the reason for it.
pub fn places(tab: BrowserTab) -> List<Text> {
  tab.texts(css(".queue b, .queue small:not(.wait)")).chunks(2).map(pair => pair.join(": "))
}

// Ana speaks for 1:00 and 0:15, and Bo for 1:45. After a silence of 0:20, the meeting ends with
// Cy's and Bo's hands up. Di never asks.
pub fn finished_meeting() -> BrowserTab {
  tab = open_meeting()
  tap_names(tab, "Ana Bo")
  speak(tab, "Ana", 60s)
  tap_names(tab, "Cy")
  speak(tab, "Bo", 105s)
  tab.click("Reply: Ana")
  speak(tab, "Ana", 15s)
  tap_names(tab, "Ana Bo")
  wait(20s)
  tab.click("End meeting")
  tab
}

// Waits this long and ends the turn.
pub fn finish_after(tab: BrowserTab, length: Duration) {
  wait(length)
  tab.click("Finish")
}

// Ends the meeting, and reads the report's list of topics.
pub fn reported_topics(tab: BrowserTab) -> List<Text> {
  tab.click("End meeting")
  tab.texts(css(".topic-times b, .topic-times span")).chunks(2).map(pair => pair.join(": "))
}

pub fn topic_clock(tab: BrowserTab) -> Text { tab.texts(css(".topic-time")).join(" ") }
