// Generated names that are very alike, typed in any capitals and spacing.
import unicode
import ../rules/hands { Kind }
import ../rules/names { distinct_names }

table Stem | written: Str {
  jo       | "Jo"
  jon      | "Jon"
  o        | "O"
}

// An o with a dot below is one character, but has no form of its own with a second accent.
table Accent | written: Str {
  plain      | ""
  grave      | "\u{300}"
  dot        | "\u{323}"
  both       | "\u{323}\u{300}"
}

table Gap  | written: Str {
  space    | " "
  two      | "  "
  tab      | "\t"
  no_break | "\u{a0}"
  wide     | " \u{3000}"
}

data Word { stem: Stem, accent: Accent }
data Name { first: Word, second: Word? }
data Style { gap: Gap, is_upper: Bool, is_composed: Bool }

fn Name.words(self) -> List<Word> {
  if @second is some(it) { [@first, it] } else { [@first] }
}

fn Name.bare(self) -> Text { @words().map(word => word.stem.written).join(" ") }

fn Name.written_in(self, style: Style) -> Text {
  text = @words().map(word => "{word.stem.written}{word.accent.written}").join(style.gap.written)
  cased = if style.is_upper { unicode.upper(text) } else { text }
  if style.is_composed { unicode.nfc(cased) } else { cased }
}

fn entries_for(people: [Text]) -> List<Entry> {
  people.flat_map(person => Kind.all.map(kind => {
    label = "{person} {kind.noun}: raise a hand"
    Entry { command: Command { id: Action.find, label }, person }
  }))
}

test "a whole name comes first, alone or before a kind of hand, and accents can be left out" (
  entered: List<(Name, Style)>,
  typing: Style,
) {
  people = distinct_names(entered.map(((name, style)) => name.written_in(style)))
  entries = entries_for(people)
  for (name, style) in entered {
    person = name.written_in(style)
    if not people.has(person) { continue }

    namesakes = entered.filter(it => it.0.bare() == name.bare()).map(it => it.0.written_in(it.1))
    for (more, kind) in [(Text(""), Kind.point), ("{typing.gap.written}reply", Kind.reply)] {
      first = matches(entries, name.written_in(typing) + more).first()?.command.label
      expect first == "{person} {kind.noun}: raise a hand"

      unaccented = matches(entries, name.bare() + more).first()?.command.label
      expect namesakes.any(it => unaccented == "{it} {kind.noun}: raise a hand")
    }
  }
}
