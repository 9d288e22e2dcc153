// Reply, for someone whose reply has been cut off by a point.
import test_tabs { BrowserTab, css, open_tab, role, wait }
import ./helpers/readings { places, queued }
import ./helpers/steps { argue, find_and_run, move_to, reply, tap_names, untimed_meeting }

with test_tabs

fn is_reply_on(tab: BrowserTab, name: Str) -> Bool {
  tab.attribute("Reply: {name}", "aria-pressed") == "true"
}

// Ana raises a reply to Di, and these raise points. Then Bo begins his.
fn ana_cut_off(points: Str) -> BrowserTab {
  tab = untimed_meeting()
  tab.click("Reply: Ana")
  tap_names(tab, "{points} Bo")
  tab
}

test "Reply renews a cut-off reply in its old place, and pressing it again lowers it" {
  tab = ana_cut_off("Bo Cy")
  expect not is_reply_on(tab, "Ana")
  for name in ["Ed", "Ana"] { tab.click("Reply: {name}") }
  expect places(tab) == ["Ana: Direct reply", "Ed: Direct reply", "Cy: New point · new voice"]
  expect is_reply_on(tab, "Ana") and tab.texts(css(".caption")) == ["Ana renewed a reply"]

  tab.click("Reply: Ana")
  expect queued(tab) == "Ed Cy"
  for _ in 0..2 { tab.click("Undo") }
  expect places(tab)
    == ["Ed: Direct reply", "Ana: Reply cut off · now a point", "Cy: New point · new voice"]
}

test "a held reply isn't called cut off until the point in front of it has begun" {
  (tab, room) = (untimed_meeting(), open_tab("/?view=room"))
  reply(tab, "Ana Bo")
  tab.click("Reply: Ed")
  expect places(tab) == ["Ed: Reply held · limit reached"]
  tap_names(tab, "Flo")
  for screen in [tab, room] {
    expect places(screen) == ["Flo: New point · new voice", "Ed: Reply held · will be a point"]
  }

  expect is_reply_on(tab, "Ed")
  tab.click("Next: Flo")
  for screen in [tab, room] { expect places(screen) == ["Ed: Reply cut off · now a point"] }
  expect not is_reply_on(tab, "Ed")
  tab.click("Reply: Ed")
  expect places(tab) == ["Ed: Direct reply"]
}

test "nor is a reply that's waiting on a later topic" {
  tab = untimed_meeting(topics: "Rent Roof")
  move_to(tab, "Roof")
  tab.click("Reply: Ed")
  move_to(tab, "Rent")
  tap_names(tab, "Flo")
  expect tab.texts(css(".parked .reason")) == ["Reply held · will be a point"]
  tab.click("Next: Flo")
  expect tab.texts(css(".parked .reason")) == ["Reply cut off · now a point"]
}

test "another point cuts a renewed reply off afresh" {
  tab = ana_cut_off("Bo Cy Flo")
  tab.click("Reply: Ana")
  tap_names(tab, "Flo")
  expect places(tab) == ["Ana: Reply cut off · now a point", "Cy: New point · new voice"]
  expect not is_reply_on(tab, "Ana")
}

test "renewing doesn't get a pair past their limit" {
  tab = untimed_meeting()
  argue(tab)
  tab.click("Finish")
  tap_names(tab, "Di Di Cy")
  tab.click("Reply: Ana")
  expect is_reply_on(tab, "Ana") and queued(tab) == "Cy Ana"
}

test "a renewed reply outlasts a reload, and has waited since it first rose" {
  tab = ana_cut_off("Bo")
  wait(40s)
  tab.click("Reply: Ana")
  tab.reload()
  wait(5s)
  expect places(tab) == ["Ana: Direct reply"]
  tab.click("End meeting")
  expect tab.texts(css(".unreached small")) == ["Direct reply · Rent · waited 0:45"]
}

test "typing a reply renews it, and an arrow then reaches the way to lower it" {
  tab = ana_cut_off("Bo Cy")
  for name in ["ed", "ana"] { find_and_run(tab, "{name} reply") }
  expect places(tab) == ["Ana: Direct reply", "Ed: Direct reply", "Cy: New point · new voice"]

  tab.press("/")
  tab.type(css("dialog input"), "ana reply")
  expect tab.texts(role(:option)) == ["Ana reply: start speaking", "Ana reply: lower the hand"]
  for key in ["down", "enter"] { tab.press(key) }
  expect queued(tab) == "Ed Cy" and tab.texts(css(".now h2")) == ["Bo"]
}

test "a cut-off reply can still be started from the keyboard" {
  tab = ana_cut_off("Bo")
  tab.press("/")
  tab.type(css("dialog input"), "ana reply")
  expect tab.texts(role(:option)) == ["Ana reply: renew the hand", "Ana reply: start speaking"]
  for key in ["down", "enter"] { tab.press(key) }
  expect tab.texts(css(".now h2, .now .eyebrow")) == ["New point", "Ana"]
}
