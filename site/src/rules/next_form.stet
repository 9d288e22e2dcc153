// What the first screen is filled in with once a meeting is over.
import ./plan { Plan, stand_in_topic }

// It's that meeting's plan. The topic that stands in for none is left out, with any minutes, unless
// the chair typed it herself into the last form.
pub fn next_form(plan: Plan, last_form: Plan) -> Plan {
  // If Settings changed nothing, the last form comes back. The page never saves one with minutes
  // and no topics, but a save is taken on trust. Such minutes go with the stand-in topic.
  claim if plan == Plan { ..last_form, topics: last_form.agenda() } {
    result
      == if last_form.topics.is_empty() {
        Plan { ..last_form, topic_minutes: Map() }
      } else {
        last_form
      }
  }

  // The next meeting has the same people, agenda and settings.
  claim Plan { ..result, topics: plan.topics, topic_minutes: plan.topic_minutes } == plan
    and result.agenda() == plan.agenda()

  // Each topic keeps its minutes or its blank, and none are left over to time the next meeting.
  claim result == plan or (result.topics.is_empty() and result.topic_minutes.is_empty())

  has_stand_in = plan.topics == [stand_in_topic] and plan.topics != last_form.topics
  if has_stand_in { Plan { ..plan, topics: [], topic_minutes: Map() } } else { plan }
}
