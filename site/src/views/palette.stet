// Finds a command by typing. Enter runs the first match, so the closest has to come first.
import text_search { fold }
import widgets/combobox
import widgets/dialog
import widgets/shortcuts { Command }
import ./keyboard { Action }
import ../rules/names { spelling_of }

// If a command is about one person, its label starts with their name.
pub data Entry { command: Command<Action>, person: Text? = none }

type Closeness = whole_name | name_and_more | start_of_label | inside_label

// `wanted` is the key of what was typed.
fn closeness(entry: Entry, wanted: Str, key_of: fn(Str) -> Text) -> Closeness {
  if not key_of(entry.command.label).starts_with(wanted) { return :inside_label }
  name = key_of(entry.person else return :start_of_label)
  if wanted == name { return :whole_name }
  if wanted.starts_with("{name} ") { :name_and_more } else { :start_of_label }
}

fn without_accents(text: Str) -> Text { fold(spelling_of(text)) }

// Accents needn't be typed, but they settle a tie, as between Zoe and Zoë.
fn matches(entries: [Entry], typed: Str) -> List<Entry> {
  (folded, spelled) = (without_accents(typed), spelling_of(typed))
  entries
    .filter(entry => without_accents(entry.command.label).contains(folded))
    .sorted_by(entry => {
      (Int(closeness(entry, folded, without_accents)), Int(closeness(entry, spelled, spelling_of)))
    })
}

pub view Palette(entries: List<Entry>, on.run: Action, on.close) {
  var typed = ""

  <dialog.Dialog class="palette" aria-label="Names and commands" on.close={on.close()}>
    <combobox.Combobox
      aria-label="Find a name or a command"
      placeholder="Find a name or a command"
      mode={:always_open}
      no_options="Nothing matches."
      text={@typed}
      options={matches(entries, @typed)}
      on.input={@typed = value}
      on.pick={
        on.close()
        on.run(value.command.id)
      }
    >
      view row(entry) {
        <span>{entry.command.label}</span>
        if not entry.command.keys.is_empty() { <shortcuts.KeyCaps keys={entry.command.keys}/> }
      }
    </combobox.Combobox>
  </dialog.Dialog>
}
