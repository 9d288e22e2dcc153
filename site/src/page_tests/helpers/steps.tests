// What the chair does in the page tests, and the meetings that they start from.
import test_tabs { BrowserTab, css, open_tab, wait }

pub fn fill_in(people: Str) -> BrowserTab {
  tab = open_tab("/")
  tab.paste("People", people)
  tab
}

pub fn add_topics(tab: BrowserTab, topics: [Text]) {
  for topic in topics {
    tab.type("Topics", topic)
    tab.press("enter")
  }
}

// Fills in the open form's topics from the top.
pub fn give_minutes(tab: BrowserTab, minutes: [Str]) {
  topics = tab.texts(css(".topic"))
  for i, typed in minutes { tab.type("Minutes for {topics[i]}", typed) }
}

// The first screen, with seven people and these topics.
pub fn form_with(topics: Str = "Rent Roof Bins") -> BrowserTab {
  tab = fill_in("Ana, Bo, Cy, Di, Ed, Flo, Gus")
  add_topics(tab, topics.words().list().map(it => Text(it)))
  tab
}

pub table Form | button: Str {
  first_screen | "Open the floor"
  settings     | "Save"
}

// Either form, with seven people and three topics.
pub fn Form.open(self) -> BrowserTab {
  if self == :first_screen { return form_with() }
  tab = timed_meeting()
  tab.click("Settings")
  tab
}

// Four people and no topics, with forty minutes, two replies in a row, 2:00 for a point and 0:30
// for a reply.
pub fn open_meeting() -> BrowserTab {
  tab = fill_in("Di, Ana, Cy, Bo")
  tab.click("Open the floor")
  tab
}

// Seven people, these topics, and the same settings. `speaker` has just begun a point on the first.
pub fn untimed_meeting(speaker: Str = "Di", topics: Str = "Rent Roof Bins") -> BrowserTab {
  begun_by(speaker, form_with(topics))
}

// Rent, Roof and Bins have these minutes, and Di has just begun a point on Rent.
pub fn timed_meeting(minutes: [Str] = ["10", "20", "10"]) -> BrowserTab {
  tab = form_with()
  give_minutes(tab, minutes)
  begun_by("Di", tab)
}

fn begun_by(speaker: Str, tab: BrowserTab) -> BrowserTab {
  tab.click("Open the floor")
  tap_names(tab, "{speaker} {speaker}")
  tab
}

// Five minutes. Ana has just begun, Bo has a reply, and Cy and Di have points.
pub fn crowded_meeting() -> BrowserTab {
  tab = fill_in("Ana, Bo, Cy, Di")
  tab.type("Minutes in all", "5")
  tab.click("Open the floor")
  tap_names(tab, "Ana Ana Cy Di")
  tab.click("Reply: Bo")
  tab
}

// Ana speaks for 1:00 and 0:15, and Bo for 1:45. After a silence of 0:20, the meeting ends with
// Cy's and Bo's hands up. Di never asks.
pub fn finished_meeting() -> BrowserTab {
  tab = open_meeting()
  tap_names(tab, "Ana Bo")
  speak(tab, "Ana", 60s)
  tap_names(tab, "Cy")
  speak(tab, "Bo", 105s)
  tab.click("Reply: Ana")
  speak(tab, "Ana", 15s)
  tap_names(tab, "Ana Bo")
  wait(20s)
  tab.click("End meeting")
  tab
}

pub fn tap_names(tab: BrowserTab, names: Str) {
  for name in names.words() { tab.click(css(".tile .name b", text: name)) }
}

pub fn speak(tab: BrowserTab, name: Str, length: Duration) {
  tab.click("{name}: start speaking")
  wait(length)
}

// Waits this long and ends the turn.
pub fn finish_after(tab: BrowserTab, length: Duration) {
  wait(length)
  tab.click("Finish")
}

// Each of these raises a reply, and Next starts it.
pub fn reply(tab: BrowserTab, names: Str) {
  for name in names.words() {
    for button in ["Reply", "Next"] { tab.click("{button}: {name}") }
  }
}

// With Di on the floor, she and Ana use up their two replies, and Ana asks for a third.
pub fn argue(tab: BrowserTab) {
  reply(tab, "Ana Di")
  tab.click("Reply: Ana")
}

pub fn move_to(tab: BrowserTab, topic: Str) { tab.click(css("[role=tab] span", text: topic)) }

pub fn park(tab: BrowserTab, name: Str, topic: Str) {
  tab.click("Park: {name}")
  tab.click("Park for “{topic}”")
}

pub fn find_and_run(tab: BrowserTab, typed: Str) {
  tab.press("/")
  tab.type(css("dialog input"), typed)
  tab.press("enter")
}

pub fn save_setting(tab: BrowserTab, field: Str, typed: Str) {
  tab.click("Settings")
  tab.type(field, typed)
  tab.click("Save")
}

pub fn save_minutes(tab: BrowserTab, minutes: [Str]) {
  tab.click("Settings")
  give_minutes(tab, minutes)
  tab.click("Save")
}

// Goes to the next meeting's form, and ends this meeting first if it's still going on.
pub fn go_to_next_form(tab: BrowserTab) {
  if tab.is_visible("End meeting") { tab.click("End meeting") }
  for button in ["New meeting", "Start again"] { tab.click(button) }
}
