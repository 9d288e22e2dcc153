// How the names of people and topics are compared.
import unicode

// Two names are the same if these are, whatever their capitals and spacing. Accents count.
pub fn spelling_of(name: Str) -> Text { unicode.name_key(unicode.words(name).join(" ")) }

// Trims names that were typed, and drops blanks and repeats, however they're capitalized or spaced.
pub fn distinct_names(typed: [Text]) -> List<Text> {
  var names = List<Text>(), seen = Set<Text>()
  for text in typed {
    name = unicode.trim(text)
    if not name.is_empty() and seen.add(spelling_of(name)) { names.push(name) }
  }

  names
}

expect distinct_names([" Zoë ", "", "ZOË", "Zoe", "  "]) == ["Zoë", "Zoe"]
