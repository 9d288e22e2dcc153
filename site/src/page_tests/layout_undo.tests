// Undo and the words beside it can be read in any window from 320 pixels wide.
import test_tabs { BrowserTab, css, open_blank_tab, wait }
import ./helpers/boxes { is_inside, window_of }
import ./helpers/steps { add_topics, move_to, save_setting, tap_names }

with test_tabs

// The first of these people is making a point on the first topic.
fn meeting_on_touch_screen(people: [Str], topics: [Text]) -> BrowserTab {
  tab = open_blank_tab()
  tab.add_touch_screen()
  tab.visit("/")
  tab.paste("People", people.join(", "))
  add_topics(tab, topics)
  tab.click("Open the floor")
  for deed in ["raise a new point", "start speaking"] { tab.click("{people[0]}: {deed}") }
  tab
}

fn expect_top_bar_in_view(tab: BrowserTab, width: Int, height: Int) {
  window = window_of(width, height)
  expect not tab.overflows_horizontally(css(".caption"))

  // The span's box is that of all the words, even any that the caption's own box cuts off.
  words = tab.bounding_box(css(".caption span"))
  expect is_inside(words, window) and is_inside(words, tab.bounding_box(css(".caption")))
  controls = tab.bounding_boxes(css("header :is(h1, p, button, a)"))
  for box in controls {
    expect is_inside(box, window) and not box.overlaps(words)
    expect controls.count(other => other.overlaps(box)) == 1
  }
}

test "on a narrow phone, Undo's words can be read, and every control can be reached" {
  set_time_limit(120s)
  (width, height) = each((320, 640), (360, 740))
  tab = meeting_on_touch_screen(
    ["Di", "Ana", "Bo", "Cy", "Ed", "Flo", "Gus"],
    ["Rent", "Roof", "Bins"],
  )
  tab.resize(width, height)
  tap_names(tab, "Ana")
  expect tab.texts(css(".caption")) == ["Ana has a new point"]
  expect_top_bar_in_view(tab, width, height)

  move_to(tab, "Roof")
  for button in ["Queue (0 on this topic)", "Bring here: Rent"] { tab.tap(button) }
  expect tab.texts(css(".caption")) == ["Brought the hands left on “Rent”"]
  expect_top_bar_in_view(tab, width, height)

  // A button that something had covered couldn't be pressed.
  for button in [
    "Undo", "Redo", "Settings", "Cancel", "Names", "Gus: raise a new point", "Reply: Gus",
    "Procedure: Gus", "Park: Gus", "Park for “Bins”", "End meeting",
  ] {
    tab.tap(button)
  }

  expect tab.is_visible("Reopen")
}

// There's one on each side of every width where the layout changes.
const windows: List<(Int, Int)> = [
  (320, 640), (568, 320), (639, 900), (640, 360), (895, 700), (896, 430), (1439, 700), (1440, 700),
]

test "in any window, the longest words are in view and leave the names where they were" {
  set_time_limit(120s)

  // W is the widest letter, and a name of 20 has to be shown whole.
  letters = each(20, 300)
  (name, topic) = ("W".repeat(letters), "{"W".repeat(letters - 1)}M")
  tab = meeting_on_touch_screen(["Di", "Ed", "Flo", "Gus", "Hal", "Ivy", name], ["Rent", topic])

  // The time left is at its widest too.
  save_setting(tab, "Minutes in all", "1440")
  wait(1s)
  tab.click("Pause the clock")

  for (buttons, words) in [
    (["Park: {name}", "Park for “{topic}”"], "{name} is parked for “{topic}”"),
    (["Undo", "Procedure: {name}"], "{name} has a procedural question"),
  ] {
    for button in buttons { tab.click(button) }
    shown = tab.texts(css(".caption"))[0]
    if letters == 20 { expect shown == words }
    expect shown.replace("W", "").replace("M", "").replace("…", "")
      == words.replace("W", "").replace("M", "")

    for (width, height) in windows {
      tab.resize(width, height)
      expect_top_bar_in_view(tab, width, height)
      if width >= 896 {
        top = tab.bounding_box(css(".people")).y
        tab.press("p")
        expect tab.bounding_box(css(".people")).y == top
        tab.press("ctrl+z")
      } else {
        tab.scroll_by(css("html"), 0, 5000)
        last = tab.bounding_box("Park: {name}")
        expect last.y >= 0.0 and last.y + last.height <= tab.bounding_box(css(".tools")).y
      }
    }
  }
}
