// A field for a whole number, which keeps whatever is typed and stops its form while that's wrong.
// One that's tied straight to a number would drop a wrong entry as soon as the form changed.
import browser
import editing { Draft }
import unicode
import ../rules/ranges { Range }

pub view NumberField<T: Owned + Copy>(
  number: Int?,
  range: Range<T>,
  may_be_blank: Bool = false,
  on.change: T,
  on.clear,
  ...input,
) {
  var draft = Draft.of(number)
  var before_edit = number
  live is_right = match @draft.value() {
    some(typed) => range.of(typed) is not none
    none => may_be_blank and unicode.trim(@draft.text()).is_empty()
  }

  task follow_other_tabs {
    restart on number

    if @is_right and @draft.value() != number { @draft = Draft.of(number) }
  }

  fn take_in(typing: EventHandle) {
    field = browser.event_of(typing)?.target?.as<HTMLInputElement>()
      else panic("only the field has this handler")
    field.set_custom_validity(if @is_right { "" } else { range.advice })

    // On the way to 7.5 the field reads 7, which mustn't be left in the plan.
    kept = if @is_right { @draft.value() } else { @before_edit }
    if kept is some(whole) and range.of(whole) is some(it) { on.change(it) } else { on.clear() }
  }

  <input
    inputmode="numeric"
    value={edit @draft}
    on.focus={@before_edit = number}
    on.input={take_in(event.handle)}
    ...
  />
}
