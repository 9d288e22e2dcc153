// Lets a form that's open take in what another tab has saved, and keep its own changes.
import ./names { distinct_names }
import ./plan { Plan }
import ./ranges { Minutes }

// Joins two sets of changes that were both made to `base`. Where they clash, ours stand.
pub fn merged_plans(base: Plan, ours: Plan, theirs: Plan) -> Plan {
  claim if ours == base { result == theirs }

  Plan {
    title: merged(base.title, ours.title, theirs.title),
    people: merged_names(base.people, ours.people, theirs.people),
    topics: merged_names(base.topics, ours.topics, theirs.topics),
    topic_minutes: merged_minutes(base.topic_minutes, ours.topic_minutes, theirs.topic_minutes),
    minutes: merged(base.minutes, ours.minutes, theirs.minutes),
    reply_limit: merged(base.reply_limit, ours.reply_limit, theirs.reply_limit),
    point_seconds: merged(base.point_seconds, ours.point_seconds, theirs.point_seconds),
    reply_seconds: merged(base.reply_seconds, ours.reply_seconds, theirs.reply_seconds),
  }
}

fn merged<T: Equal + Copy>(base: T, ours: T, theirs: T) -> T {
  if ours == base { theirs } else { ours }
}

fn merged_names(base: [Text], ours: [Text], theirs: [Text]) -> List<Text> {
  if ours == base { return theirs.list() }
  kept = ours.filter(name => theirs.has(name) or not base.has(name))
  names.distinct_names(kept + theirs.filter(name => not base.has(name)))
}

fn merged_minutes(
  base: Map<Text, Minutes>,
  ours: Map<Text, Minutes>,
  theirs: Map<Text, Minutes>,
) -> Map<Text, Minutes> {
  if ours == base { return theirs }
  var joined = theirs.filter((topic, _) => ours.get(topic) == base.get(topic))
  for topic, minutes in ours {
    if base.get(topic) != minutes { joined[topic] = minutes }
  }

  joined
}

expect merged_names(["a", "b", "c"], ["c", "b", "d"], ["a", "c", "D", "e"]) == ["c", "d", "e"]
