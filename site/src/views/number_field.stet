// A field for a whole number, which keeps whatever is typed and stops its form while that's wrong.
// One that's tied straight to a number would drop a wrong entry as soon as the form changed.
import browser
import editing { Draft }
import unicode

pub const minutes_advice = "Give a whole number of minutes, from 1 to 1,440."
pub const seconds_advice = "Give a whole number of seconds, from 5 to 3,600."
pub const replies_advice = "Allow from 1 to 9 replies."

// `of` gives none for a number that's out of range, and `advice` says what the range is.
pub view NumberField<T: Owned + Copy>(
  number: Int?,
  of: fn(Int) -> T?,
  advice: Str,
  may_be_blank: Bool = false,
  on.change: T,
  on.clear,
  ...input,
) {
  var draft = Draft.of(number)
  var before_edit = number
  live is_right = match @draft.value() {
    some(typed) => of(typed) is not none
    none => may_be_blank and unicode.trim(@draft.text()).is_empty()
  }

  task follow_other_tabs {
    restart on number

    if @is_right and @draft.value() != number { @draft = Draft.of(number) }
  }

  fn take_in(typing: EventHandle) {
    field = browser.event_of(typing)?.target?.as<HTMLInputElement>()
      else panic("only the field has this handler")
    field.set_custom_validity(if @is_right { "" } else { advice })

    // On the way to 7.5 the field reads 7, which mustn't be left in the plan.
    kept = if @is_right { @draft.value() } else { @before_edit }
    if kept is some(whole) and of(whole) is some(it) { on.change(it) } else { on.clear() }
  }

  <input
    inputmode="numeric"
    value={edit @draft}
    on.focus={@before_edit = number}
    on.input={take_in(event.handle)}
    ...
  />
}
