// Whatever else is done on a form, each field keeps what was typed, and a wrong one stops the form.
import test_tabs { BrowserTab, css, open_tab, role }
import ./helpers/readings { listed_with_waits, minutes_fields, reported_topics }
import ./helpers/steps {
  Form, add_topics, fill_in, form_with, give_minutes, tap_names, timed_meeting,
}

with test_tabs

table Field | label: Str            | wrong: Str | right: Str {
  rent      | "Minutes for Rent"    | "7.5"      | "7"
  roof      | "Minutes for Roof"    | "15m"      | "1,440"
  minutes   | "Minutes in all"      | ""         | "55"
  replies   | "Replies in a row"    | "10"       | "3"
  point     | "Seconds for a point" | "1:30"     | "90"
  reply     | "Seconds for a reply" | "4"        | "20"
}

// Made in this order, these leave the form with the people and topics that it began with.
type Change =
  | add_by_button
  | add_by_key
  | drag_topic
  | move_by_keys
  | move_by_taps
  | remove_by_button
  | remove_by_key
  | add_person
  | remove_person

fn Change.make(self, tab: BrowserTab) {
  match self {
    :add_by_button => {
      tab.type("Topics", "Yard")
      tab.click("Add")
    }
    :add_by_key => add_topics(tab, ["Gate"])
    :drag_topic => tab.drag(css(".topic", text: "Rent"), css(".topic", text: "Yard"))
    :move_by_keys => {
      tab.focus("Move Roof")
      for key in ["space", "down", "space"] { tab.press(key) }
    }
    :move_by_taps => for target in ["Move Rent", css(".topic", text: "Gate")] { tab.click(target) }
    :remove_by_button => tab.click("Remove Yard")
    :remove_by_key => tab.press_in("Remove Gate", "enter")
    :add_person => tab.paste(role(:field, "People"), "Bea, Gus")
    :remove_person => tab.click("Remove: Bea")
  }
}

test "on both forms, every number stays as it was typed through every change, right or wrong" {
  set_time_limit(120s)
  form = each(Form.all)
  tab = form.open()
  for field in Field.all { tab.type(field.label, field.right) }

  for mistyped in Field.all {
    tab.type(mistyped.label, mistyped.wrong)
    typed = Field.all.map(field => Text(if field == mistyped { field.wrong } else { field.right }))
    for change in Change.all {
      before = tab.texts(css(".topic, .chip"))
      change.make(tab)
      expect tab.texts(css(".topic, .chip")) != before
      expect Field.all.map(field => tab.value(field.label)) == typed
    }

    tab.click(form.button)
    expect tab.is_visible(form.button) and tab.value(mistyped.label) == mistyped.wrong
    tab.type(mistyped.label, mistyped.right)
  }

  tab.click(form.button)
  expect not tab.is_visible(form.button)
  tab.click("Settings")
  expect Field.all.map(field => tab.value(field.label)) == ["7", "1440", "55", "3", "90", "20"]
}

test "a number that's mistyped key by key isn't saved in part" {
  tab = form_with()
  for field in Field.all { tab.type(field.label, field.right) }
  for field in Field.all { tab.type(field.label, "7.5") }
  tab.reload()
  expect Field.all.map(field => tab.value(field.label)) == ["7", "1440", "55", "3", "90", "20"]
}

test "a wrong entry stays, and still stops Save, when another tab changes that number" {
  field = each(Field.rent, Field.point)
  (tab, other) = (timed_meeting(), open_tab("/"))
  for it in [tab, other] { it.click("Settings") }
  tab.type(field.label, field.wrong)
  other.type(field.label, field.right)
  for it in [other, tab] { it.click("Save") }
  expect tab.is_visible("Save") and tab.value(field.label) == field.wrong
}

test "a number that makes no sense keeps the form open" {
  tab = fill_in("Ana, Bo")
  tab.type(each("Minutes in all", "Replies in a row"), each("0", "", "ten"))
  tab.click("Open the floor")
  expect tab.is_visible("Open the floor")
}

test "minutes that aren't whole, or from 1 to 1,440, keep either form open" {
  set_time_limit(120s)
  form = each(Form.all)
  tab = form.open()
  for wrong in ["0", "2.5", "1441", "-3", "ten"] {
    give_minutes(tab, ["30", "5"])
    give_minutes(tab, [wrong, "6"])
    tab.click(form.button)
    expect tab.is_visible(form.button) and tab.value("Minutes for Rent") == wrong
  }

  give_minutes(tab, ["1440", "1"])
  tab.click(form.button)
  expect not tab.is_visible(form.button)
}

test "mistyped minutes stay when another topic is removed, and Save is refused until they're right" {
  tab = timed_meeting()
  tab.click("Settings")
  tab.type("Minutes for Roof", "7.5")
  for button in ["Remove Bins", "Save"] {
    tab.click(button)
    expect tab.value("Minutes for Roof") == "7.5"
  }

  tab.type("Minutes for Roof", "7")
  tab.click("Save")
  expect reported_topics(tab) == ["Rent: 0:00 of 10 minutes", "Roof: 0:00 of 7 minutes"]
}

test "mistyped minutes stay when another topic is moved, and the floor doesn't open" {
  tab = form_with()
  tab.type("Minutes for Roof", "15m")
  if each(true, false) {
    tab.drag(css(".topic", text: "Bins"), css(".topic", text: "Roof"))
  } else {
    tab.focus("Move Bins")
    for key in ["space", "up", "space"] { tab.press(key) }
  }

  expect minutes_fields(tab) == ["Rent ()", "Bins ()", "Roof 15m"]
  tab.click("Open the floor")
  expect tab.is_visible("Open the floor") and tab.value("Minutes for Roof") == "15m"
}

test "minutes can be typed key by key, and 2.5 doesn't become 2 or 25" {
  tab = form_with()
  tab.click("Minutes for Roof")
  for key in ["2", ".", "5", "enter"] { tab.press(key) }
  expect tab.value("Minutes for Roof") == "2.5" and tab.is_visible("Open the floor")
  for key in ["backspace", "backspace", "4", "down"] { tab.press(key) }
  expect minutes_fields(tab) == ["Rent (8)", "Roof 24", "Bins (8)"]
}

test "a number just outside its range keeps the floor from opening, and one at its edge counts" {
  set_time_limit(120s)
  tab = form_with()
  for (field, too_low, too_high, edge) in [
    (Field.minutes, "0", "1441", "1"),
    (Field.replies, "0", "10", "9"),
    (Field.point, "4", "3601", "3600"),
    (Field.reply, "4", "3601", "5"),
  ] {
    for wrong in [too_low, too_high] {
      tab.type(field.label, wrong)
      tab.click("Open the floor")
      expect tab.is_visible("Open the floor")
    }

    tab.type(field.label, edge)
  }

  tab.click("Open the floor")
  tap_names(tab, "Di Di")
  expect tab.texts(css(".chain, .length")) == ["Replies: 0 of 9", "0:00 of 60:00"]
  expect tab.texts(role(:timer)) == ["1:00 left"]
  tab.click("Reply: Ana")
  expect listed_with_waits(tab) == "Time runs out, Ana, won't fit"
  tab.click("Next: Ana")
  expect tab.texts(css(".now h2, .length")) == ["Ana", "0:00 of 0:05"]
}
