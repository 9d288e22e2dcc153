// Five minutes, with two for a point. Ana is speaking, Bo has a reply, and Cy and Di have points.
fn crowded() -> Meeting {
  var meeting = Meeting(Plan { people: ["Ana", "Bo", "Cy", "Di"], topics: ["Rent"], minutes: 5 })
  for name in ["Ana", "Ana", "Cy", "Di"] { meeting.apply(:name(name), Moment.epoch()) }
  meeting.apply(:toggle("Bo", :reply, "Rent"), Moment.epoch())
  meeting
}

fn outlook(meeting: Meeting, now: Seconds) -> List<(Int, Fit)> {
  forecast(meeting, meeting.queue(), now).map(slot => (slot.start, slot.fit))
}

test "the queue slips once the speaker runs over" {
  expect outlook(crowded(), 0) == [(120, :fits), (150, :fits), (270, :cut_short)]
  expect outlook(crowded(), 120) == outlook(crowded(), 0)
  expect outlook(crowded(), 150) == [(150, :fits), (180, :fits), (300, :too_late)]
  expect outlook(crowded(), 151) == [(151, :fits), (181, :cut_short), (301, :too_late)]
}

test "a short point shortens the points to come, and not the replies" {
  var meeting = crowded()
  meeting.apply(:finish, Moment.epoch() + 30s)
  expect outlook(meeting, 30) == [(30, :fits), (60, :fits), (150, :fits)]
}

test "the suggested length shares what the replies leave" {
  meeting = crowded()
  expect point_length_to_fit(forecast(meeting, meeting.queue(), 0), 300) == 75
  expect point_length_to_fit(forecast(meeting, meeting.queue(), 121), 300) == 70
  expect point_length_to_fit(forecast(meeting, meeting.queue(), 230), 300) == 20
  expect point_length_to_fit(forecast(meeting, meeting.queue(), 231), 300) is none
  expect point_length_to_fit([], 300) is none
}
