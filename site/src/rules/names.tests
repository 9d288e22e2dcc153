table Gap  | written: Str {
  space    | " "
  tab      | "\t"
  no_break | "\u{a0}"
  narrow   | "\u{202f}"
  wide     | "\u{3000}"
}

test "however a name is spaced it's one person, and is kept as it was first typed" (
  first: Gap,
  more: List<Gap>,
) {
  gap = first.written + more.map(it => it.written).join("")
  spaced = "Mary{gap}Ann{gap}B"
  typed: List<Text> = [spaced, "mary ann b", "{gap}{spaced}{gap}", "Maryann B"]
  expect distinct_names(typed) == [spaced, "Maryann B"]
}
