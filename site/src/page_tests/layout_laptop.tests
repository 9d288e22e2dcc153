// What stays in view in a small laptop's window, and in Settings.
import test_tabs { css, open_tab, role }
import ./helpers/boxes { is_inside, window_of }
import ./helpers/steps { fill_in }

with test_tabs

test "the time left, the speaker, Next and Undo stay in view among a hundred names" {
  set_time_limit(120s)
  (width, height) = each((1366, 650), (910, 430))
  window = window_of(width, height)
  names = List.filled_by(100, i => "Guest {i.zero_pad(2)}")
  tab = fill_in(names.join(", "))
  tab.resize(width, height)
  tab.click("Open the floor")
  for name in names[..15] { tab.click("{name}: raise a new point") }

  // These have to be scrolled to: a name in the middle, the last name, and the end of the queue.
  for button in [
    "Guest 50: raise a new point",
    "Guest 99: raise a new point",
    "Start Guest 99's new point",
  ] {
    expect not is_inside(tab.bounding_box(button), window)
    tab.click(button)
    for target in [role(:timer), css(".now h2"), css("button.next"), "Undo"] {
      expect is_inside(tab.bounding_box(target), window)
    }
  }

  expect tab.texts(css(".now h2")) == ["Guest 99"]
  for button in ["Park: Guest 98", "New point on this topic"] { tab.click(button) }
  expect tab.texts(css(".queue b")).last() == "Guest 98"
}

test "Save and Cancel stay in view in Settings, and don't cover the field that has the focus" {
  set_time_limit(120s)
  (width, height) = each((1366, 768), (910, 430), (360, 560))
  tab = open_tab("/")
  tab.resize(width, height)
  for button in ["Try a sample meeting", "Settings"] { tab.click(button) }

  // The words that refuse this take room beside the buttons.
  if each(false, true) { tab.click("Remove: Amara") }
  for field in ["Meeting", "Minutes for Summer party", "Minutes in all", "Seconds for a reply"] {
    tab.focus(field)
    box = tab.bounding_box(field)
    expect box.y + box.height <= tab.bounding_box(css("dialog footer")).y

    // The dialog hides whatever is past its edge, even if that's inside the window.
    for frame in [window_of(width, height), tab.bounding_box(css("dialog"))] {
      for target in [field, "Save", "Cancel"] { expect is_inside(tab.bounding_box(target), frame) }
    }
  }
}
