// A made-up meeting that's well under way, to try the page on.
import ./rules/meeting { Meeting, Tap }
import ./rules/plan { Plan }
import ./rules/ranges { Minutes }

const courtyard = "The courtyard"
const bikes = "Bike storage"
const party = "Summer party"

const example = Plan {
  title: "Alder Street Co-op",
  people: [
    "Amara", "Ben", "Carmen", "Dev", "Elif", "Femi", "Greta", "Hugo", "Ines", "Jun",
    "Kofi", "Lena", "Mateo", "Noor", "Oskar", "Priya", "Quinn", "Rosa", "Sami", "Tess",
  ],
  topics: [courtyard, bikes, party],
  topic_minutes: Map<Text, Minutes>.of_pairs([(courtyard, 30), (bikes, 5), (party, 5)]),
}

fn reply(person: Str) -> Tap { :toggle(person, :reply, courtyard) }
fn question(person: Str) -> Tap { :toggle(person, :procedure, courtyard) }

// Each of these hands was called at once, and spoke for this long.
const spoken: List<(Tap, Duration)> = [
  (:name("Greta"), 185s), (reply("Hugo"), 50s), (reply("Greta"), 40s), (:name("Amara"), 120s),
  (:name("Mateo"), 135s), (question("Lena"), 25s), (:name("Hugo"), 170s), (reply("Priya"), 35s),
  (:name("Jun"), 95s), (:name("Rosa"), 140s), (reply("Mateo"), 45s), (:name("Dev"), 115s),
  (:name("Tess"), 130s), (reply("Amara"), 30s), (:name("Oskar"), 150s), (:name("Noor"), 40s),
]

// One of these rises during each of the last speeches, and is still up.
const waiting: List<Tap> = [
  :toggle("Sami", :point, bikes), :toggle("Carmen", :point, party),
  :name("Greta"), :name("Femi"), :name("Rosa"), :name("Ines"), :name("Kofi"), :name("Elif"),
  :name("Mateo"), reply("Hugo"),
]

const made_up_speeches = sample_meeting(Moment.epoch() + 1h).floor.finished

// Settings can change any part of the plan, but no tap changes a finished speech.
pub fn is_sample(meeting: Meeting) -> Bool { meeting.floor.finished.starts_with(made_up_speeches) }

// A sample that real people have been added to may have a report that's wanted.
pub fn is_disposable(meeting: Meeting) -> Bool {
  is_sample(meeting) and meeting.plan.people == example.people
}

pub fn sample_meeting(now: Moment) -> Meeting {
  var meeting = Meeting(example), at = now - spoken.sum(it => it.1)
  for i, (tap, length) in spoken {
    meeting.apply(tap, at)
    meeting.apply(:call(meeting.floor.hands.last() else panic("a hand has just risen")), at)
    if waiting.get(i + waiting.size - spoken.size) is some(raise) { meeting.apply(raise, at + 20s) }
    at += length
  }

  meeting
}
