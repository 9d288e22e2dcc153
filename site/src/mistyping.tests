// Whatever else is done on a form, each field keeps what was typed, and a wrong one stops the form.
import test_tabs { BrowserTab, css, open_tab, role }
import ./steps { Form, add_topics, form_with, timed_meeting }

with test_tabs

table Field | label: Str            | wrong: Str | right: Str {
  rent      | "Minutes for Rent"    | "7.5"      | "7"
  roof      | "Minutes for Roof"    | "15m"      | "1,440"
  minutes   | "Minutes in all"      | ""         | "55"
  replies   | "Replies in a row"    | "10"       | "3"
  point     | "Seconds for a point" | "1:30"     | "90"
  reply     | "Seconds for a reply" | "4"        | "20"
}

// Made in this order, these leave the form with the people and topics that it began with.
type Change =
  | add_by_button
  | add_by_key
  | drag_topic
  | move_by_keys
  | move_by_taps
  | remove_by_button
  | remove_by_key
  | add_person
  | remove_person

fn Change.make(self, tab: BrowserTab) {
  match self {
    :add_by_button => {
      tab.type("Topics", "Yard")
      tab.click("Add")
    }
    :add_by_key => add_topics(tab, ["Gate"])
    :drag_topic => tab.drag(css(".topic", text: "Rent"), css(".topic", text: "Yard"))
    :move_by_keys => {
      tab.focus("Move Roof")
      for key in ["space", "down", "space"] { tab.press(key) }
    }
    :move_by_taps => for target in ["Move Rent", css(".topic", text: "Gate")] { tab.click(target) }
    :remove_by_button => tab.click("Remove Yard")
    :remove_by_key => tab.press_in("Remove Gate", "enter")
    :add_person => tab.paste(role(:field, "People"), "Bea, Gus")
    :remove_person => tab.click("Remove: Bea")
  }
}

test "on both forms, every number stays as it was typed through every change, right or wrong" {
  set_time_limit(120s)
  form = each(Form.all)
  tab = form.open()
  for field in Field.all { tab.type(field.label, field.right) }

  for mistyped in Field.all {
    tab.type(mistyped.label, mistyped.wrong)
    typed = Field.all.map(field => Text(if field == mistyped { field.wrong } else { field.right }))
    for change in Change.all {
      before = tab.texts(css(".topic, .chip"))
      change.make(tab)
      expect tab.texts(css(".topic, .chip")) != before
      expect Field.all.map(field => tab.value(field.label)) == typed
    }

    tab.click(form.button)
    expect tab.is_visible(form.button) and tab.value(mistyped.label) == mistyped.wrong
    tab.type(mistyped.label, mistyped.right)
  }

  tab.click(form.button)
  expect not tab.is_visible(form.button)
  tab.click("Settings")
  expect Field.all.map(field => tab.value(field.label)) == ["7", "1440", "55", "3", "90", "20"]
}

test "a number that's mistyped key by key isn't saved in part" {
  tab = form_with()
  for field in Field.all { tab.type(field.label, field.right) }
  for field in Field.all { tab.type(field.label, "7.5") }
  tab.reload()
  expect Field.all.map(field => tab.value(field.label)) == ["7", "1440", "55", "3", "90", "20"]
}

test "a wrong entry stays, and still stops Save, when another tab changes that number" {
  field = each(Field.rent, Field.point)
  (tab, other) = (timed_meeting(), open_tab("/"))
  for it in [tab, other] { it.click("Settings") }
  tab.type(field.label, field.wrong)
  other.type(field.label, field.right)
  for it in [other, tab] { it.click("Save") }
  expect tab.is_visible("Save") and tab.value(field.label) == field.wrong
}
