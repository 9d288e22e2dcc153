import ./hands { Kind, points_made }

// "A" is a new point from A, "A<" is a reply, and "A?" is a procedural question. "A<<" is a reply
// to the point before the latest, so it's been cut off.
fn read_hand(word: Str, number: Int, turns: [Turn]) -> Hand {
  kind: Kind = if word.has('<') { :reply } else if word.has('?') { :procedure } else { :point }
  person = word.first_bytes(1)
  points_before = points_made(turns) - (if word.ends_with("<<") { 1 } else { 0 })
  Hand { number, person, kind, topic: "Rent", raised_at: 0, points_before }
}

fn read_turns(script: Str) -> List<Turn> {
  var turns = List<Turn>()
  for word in script.words() { turns.push(read_hand(word, 0, turns).turn_after(turns)) }
  turns
}

// The order in which the `raised` hands are called, once the `spoken` turns are over.
fn queue(spoken: Str, raised: Str, limit: ReplyLimit = 2) -> Text {
  past = read_turns(spoken)
  words = raised.words().list()
  waiting = List.filled_by(words.size, i => read_hand(words[i], i, past))
  play_out(past, waiting, limit)[past.size..].map(turn => "{words[turn.hand.number]}").join(" ")
}

test "new voices go first, and ties go to the earlier hand" {
  expect queue("", "") == ""
  expect queue("", "C A B") == "C A B"
  expect queue("A B", "B A D C") == "D C B A"
  expect queue("A B A C A", "A B") == "A B"
}

test "only a point or a reply counts as having spoken, even one that's still to come" {
  expect queue("A? B<", "A B C") == "A C B"
  expect queue("A", "B C B?") == "B? B C"
  expect queue("A", "B C B<") == "B< C B"
}

test "procedural questions go before replies, and replies before points" {
  expect queue("A", "B C< D? E< F?") == "D? F? C< E< B"
}

test "replies past the limit are held, and then wait among the points" {
  expect queue("E F A", "B< C< D< E F") == "B< C< E D< F"
  expect queue("A B< A<", "B< C D") == "C D B<"
  expect queue("A B< A<", "B< C", limit: 3) == "B< C"
}

test "a cut-off reply takes its place among the points by its voice, and then by its hand" {
  expect queue("A B C", "A D<<") == "D<< A"
  expect queue("A B C", "A<< D") == "D A<<"
  expect queue("A B C", "D E<< F") == "D E<< F"
  expect queue("A B C", "C B<< A") == "C B<< A"
}

test "a procedural question doesn't start the count again" {
  expect queue("C A B< A< D?", "B< C") == "C B<"
}

test "two people can't start the count again with a point of their own" {
  expect queue("C A B< A< B", "A< C") == "C A<"
  expect queue("C A B< A< B", "A< C D<") == "D< A< C"
}

test "a cut-off reply that's taken as a point neither adds to a pair's count nor restarts it" {
  expect queue("C A<< B<<", "D A<") == "A< D"
  expect queue("C A<< B<< A<", "D B<") == "B< D"
  expect queue("C A B< A< B<<", "A< D") == "D A<"
}

test "a pair who have had their replies wait for a third person, even with a cut-off one" {
  expect queue("C A B< A< A", "B<< C") == "C B<<"
}

test "with no third person, a pair's cut-off reply waits among their points by its hand" {
  expect queue("A B< A< A", "B<< A") == "B<< A"
  expect queue("A B< A< A", "A B<<") == "A B<<"
  expect queue("A B< A< A", "B<< A C?") == "C? B<< A"
  expect queue("A B< A< A", "A< B<<") == "B<< A<"
}

test "when only replies are left, a third person's goes before the pair's" {
  expect queue("A B< A<", "B< C<") == "C< B<"
  expect queue("A B<", "A< C<", limit: 1) == "C< A<"
}

test "two people may go on if nobody else is waiting" { expect queue("A B< A<", "B<") == "B<" }

test "replies on another topic count too" {
  past = read_turns("A B< A<")
  reply = read_hand("B<", 1, past)
  expect standing(reply, [], past, 2) == :pair_held
  expect standing(Hand { ..reply, topic: "Roof" }, [], past, 2) == :pair_held
}
