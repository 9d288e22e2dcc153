// Undo and the words beside it can be read in any window from 320 pixels wide.
import test_tabs { BoundingBox, BrowserTab, css, open_blank_tab }
import ./steps { move_to, tap_names }

with test_tabs

// The first of these people is making a point on the first topic.
fn meeting_on_touch_screen(people: [Str], topics: [Str]) -> BrowserTab {
  tab = open_blank_tab()
  tab.add_touch_screen()
  tab.visit("/")
  tab.paste("People", people.join(", "))
  for topic in topics {
    tab.type("Topics", topic)
    tab.press("enter")
  }

  tab.click("Open the floor")
  for deed in ["raise a new point", "start speaking"] { tab.click("{people[0]}: {deed}") }
  tab
}

fn is_inside(box: BoundingBox, frame: BoundingBox) -> Bool {
  box.width > 0.0
    and frame.x <= box.x
    and box.x + box.width <= frame.x + frame.width
    and frame.y <= box.y
    and box.y + box.height <= frame.y + frame.height
}

fn expect_in_view(tab: BrowserTab, width: Int, height: Int) {
  window = BoundingBox { x: 0.0, y: 0.0, width: F64(width), height: F64(height) }
  expect not tab.overflows_horizontally(css(".caption"))
  for target in [css(".caption"), "Undo", "Redo", "Settings", "End meeting"] {
    expect is_inside(tab.bounding_box(target), window)
  }
}

test "on a narrow phone, Undo's words can be read, and every control can be reached" {
  set_time_limit(120s)
  (width, height) = each((320, 640), (360, 740))
  tab = meeting_on_touch_screen(
    ["Di", "Ana", "Bo", "Cy", "Ed", "Flo", "Gus"],
    ["Rent", "Roof", "Bins"],
  )
  tab.resize(width, height)
  tap_names(tab, "Ana")
  expect tab.texts(css(".caption")) == ["Ana has a new point"]
  expect_in_view(tab, width, height)

  move_to(tab, "Roof")
  for button in ["Queue (0 on this topic)", "Bring here: Rent"] { tab.tap(button) }
  expect tab.texts(css(".caption")) == ["Brought the hands left on “Rent”"]
  expect_in_view(tab, width, height)

  // A button that something had covered couldn't be pressed.
  for button in [
    "Undo", "Redo", "Settings", "Cancel", "Names", "Gus: raise a new point", "Reply: Gus",
    "Procedure: Gus", "Park: Gus", "Park for “Bins”", "End meeting",
  ] {
    tab.tap(button)
  }

  expect tab.is_visible("Reopen")
}
