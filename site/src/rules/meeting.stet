// A whole meeting, as it's saved and as Undo brings it back.
import json { Json }
import ./effects
import ./fairness { is_queue_for, replies_ahead_are_few }
import ./floor { Floor }
import ./hands { Hand, Kind, Seconds }
import ./marking { Marking }
import ./plan { Plan }
import ./queue { Place, has_place_on_its_topic, is_queue_through, queue, queue_through }
import ./stopwatch { Stopwatch }
import ./tally { Tally, is_tally_of, tally }
import ./visits { Visit, end_visit, seconds_on, topic_at }

part meeting/lists, meeting/saves, meeting/taps

pub type Meeting {
  pub readonly plan: Plan,
  pub readonly floor: Floor,
  pub readonly clock: Stopwatch,
  pub readonly is_over: Bool = false,
  pub readonly marking: Marking = Marking(),
  // An older save has none, so all its time counts to its current topic.
  pub readonly visits: List<Visit> = [],
}
  claim every method {
    if old @is_consistent() { @is_consistent() }
  }

// Each hand and turn belongs to a listed person and topic, so none can drop out of the report.
pub spec fn Meeting.is_consistent(self) -> Bool {
  @floor.is_consistent() and @plan.topics.has(@floor.topic) and @fits_in(@plan.people, @plan.topics)
}

pub spec fn Meeting.fits_in(self, people: [Text], topics: [Text]) -> Bool {
  (every hand in @floor.hands { people.has(hand.person) and topics.has(hand.topic) })
    and every turn in @floor.record() {
      people.has(turn.hand.person) and topics.has(turn.hand.topic)
    }
}

// The topic that this second on the meeting's clock counts to.
pub spec fn Meeting.topic_at(self, second: Int) -> Text { topic_at(second, @visits, @floor.topic) }

pub fn Meeting.new(plan: Plan) -> Meeting {
  claim result.is_consistent() and result.plan == Plan { ..plan, topics: plan.agenda() }
  claim every second: Int { result.topic_at(second) == result.floor.topic }

  topics = plan.agenda()
  Meeting { floor: Floor(topics[0]), plan: Plan { ..plan, topics }, clock: Stopwatch() }
}

pub fn Meeting.tallies(self, now: Seconds) -> List<Tally> {
  // Everyone has a line, which counts the turn that's going on, and the hands on every topic.
  claim result.size == @plan.people.size
  claim every i, line in result {
    is_tally_of(line, @plan.people[i], @floor.speeches(now), @floor.hands)
  }

  speeches = @floor.speeches(now)
  @plan.people.map(person => tally(person, speeches, @floor.hands))
}

pub fn Meeting.time_used(self, topic: Text, now: Seconds) -> Seconds {
  claim result == range_list(0, now).count(second => @topic_at(second) == topic)

  seconds_on(topic, @visits, @floor.topic, now)
}

// A person or a topic that this plan leaves out, though a hand or a turn belongs to them.
pub fn Meeting.missing_from(self, plan: Plan) -> Text? {
  claim (result is none) == @fits_in(plan.people, plan.agenda())

  for hand in @floor.hands + @floor.turns().map(turn => turn.hand) {
    if not plan.people.has(hand.person) { return hand.person }
    if not plan.agenda().has(hand.topic) { return hand.topic }
  }

  none
}
