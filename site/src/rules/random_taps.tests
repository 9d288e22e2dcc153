// Taps for generated tests. A few people and topics make collisions and long exchanges likely.
import ./hands { Kind, Seconds }
import ./meeting { Meeting, Tap }
import ./next { next_tap }
import ./plan { Plan }
import ./topic_time { is_time_up }

pub const small_plan = Plan {
  people: ["ana", "bo", "cy", "di"],
  topics: ["rent", "roof"],
  minutes: 10,
}

pub type Person = ana | bo | cy | di
pub type Topic = rent | roof
pub type SmallLimit = Int where 1 <= it <= 3

pub type Move =
  | name(Person)
  | mark(Person, Kind)
  | park(Person, Topic)
  | call_next
  | lower_next
  | finish
  | move_to(Topic)
  | bring(Topic)
  | pause
  | resume
  | drop(Person)
  | limit_replies(SmallLimit)

pub fn tap_for(move: Move, meeting: Meeting, now: Seconds = 0) -> Tap {
  next = meeting.queue().first().map(place => copy place.turn.hand)
  match move {
    :name(person) => :name(person.name)
    :mark(person, kind) => :toggle(person.name, kind, meeting.floor.topic)
    :park(person, topic) => :toggle(person.name, :point, topic.name)
    :call_next => next_tap(meeting, is_time_up(meeting, now)) else :finish
    :lower_next => :lower(next else return :finish)
    :finish => :finish
    :move_to(topic) => :move_to(topic.name)
    :bring(topic) => :bring(topic.name)
    :pause => :stop_clock
    :resume => :run_clock
    :limit_replies(limit) => :replan(Plan { ..meeting.plan, reply_limit: limit })
    :drop(person) =>
      :replan(Plan { ..small_plan, people: small_plan.people.filter(name => name != person.name) })
  }
}
