import ./queue { Place, queue, queue_through }

fn names(places: [Place]) -> List<Text> { places.map(place => place.turn.hand.person) }

test "calling someone ends the speech before theirs" {
  var floor = Floor("Rent")
  floor.raise("Ana", :point, "Rent", 0)
  floor.raise("Bo", :point, "Rent", 5)
  floor.call(0, 10)
  floor.call(1, 55)
  expect floor.speeches(75).map(speech => (speech.start, speech.length)) == [(10, 45), (55, 20)]
  expect floor.is_speaking("Bo") and floor.hands.is_empty()
}

test "raising, calling or finishing twice is the same as once" {
  var floor = Floor("Rent")
  for _ in 0..2 { floor.raise("Ana", :point, "Rent", 0) }
  expect floor.hands.size == 1
  for now in [10, 20] { floor.call(0, now) }
  for now in [30, 40] { floor.finish(now) }
  expect floor.finished.map(speech => speech.length) == [20]
}

test "a question doesn't take down the same person's point" {
  var floor = Floor("Rent")
  floor.raise("Ana", :point, "Rent", 0)
  floor.raise("Ana", :procedure, "Rent", 0)
  floor.call(1, 0)
  expect floor.hands.map(hand => hand.kind) == [:point]
}

test "a parked hand waits for its topic, and a procedural question follows the meeting" {
  var floor = Floor("Rent")
  floor.raise("Ana", :point, "Roof", 0)
  floor.raise("Bo", :point, "Rent", 0)
  floor.raise("Cy", :procedure, "Rent", 0)
  expect names(queue(floor, 2)) == ["Cy", "Bo"]
  floor.move_to("Roof")
  floor.raise("Di", :point, "Roof", 0)
  expect names(queue(floor, 2)) == ["Cy", "Ana", "Di"]
  floor.move_to("Rent")
  expect names(queue(floor, 2)) == ["Cy", "Bo"]
}

test "someone who's in the queue now won't be a new voice on a later topic" {
  var floor = Floor("Rent")
  floor.raise("Ana", :point, "Roof", 0)
  floor.raise("Bo", :point, "Roof", 0)
  floor.raise("Ana", :point, "Rent", 0)
  expect names(queue_through(floor, ["Roof"], 2)) == ["Ana", "Bo", "Ana"]
}
