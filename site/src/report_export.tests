test "a spreadsheet has a row for each person, whatever is in their name" {
  tally = Tally {
    person: `Zoë "Z", Jr`,
    seconds: 75,
    kinds: [:reply, :point, :reply],
    outcome: :spoke,
  }

  expect csv.rows(as_spreadsheet([tally]), ',')
    == [["Name", "Seconds", "Turns", "Detail"], [tally.person, "75", "3", "1 point, 2 replies"]]
}
