// What the chair decides beforehand, and may change as the meeting goes on.
import json { Json }
import unicode
import ./hands { Kind }
import ./order { ReplyLimit }

const stand_in_topic = "Open discussion"

pub type Minutes = Int where 1 <= it <= 1440, "Give from 1 to 1,440 minutes."
pub type Allowance = Int where 5 <= it <= 3600, "Give from 5 to 3,600 seconds."

// People and topics are known by their names.
pub data Plan is Json {
  title: Text = "",
  people: List<Text> = [],
  topics: List<Text> = [],
  minutes: Minutes = 40,
  reply_limit: ReplyLimit = 2,
  point_seconds: Allowance = 120,
  reply_seconds: Allowance = 30,
}

pub fn Plan.heading(self) -> Text {
  if @title.is_blank() { "Today's discussion" } else { @title }
}

pub fn Plan.seconds(self) -> Int { @minutes * 60 }

// The topics, of which a meeting always has at least one.
pub fn Plan.agenda(self) -> List<Text> {
  claim not result.is_empty()
  claim @topics.is_empty() or result == @topics

  if @topics.is_empty() { [stand_in_topic] } else { @topics }
}

// A meeting's plan as the next form should have it. The topic that stands in for none is left out,
// unless the chair typed it herself into the last form.
pub fn Plan.for_next_form(self, last_form: Plan) -> Plan {
  claim if self == Plan { ..last_form, topics: last_form.agenda() } { result == last_form }
  claim Plan { ..result, topics: @topics } == self and result.agenda() == @agenda()

  has_stand_in = @topics == [stand_in_topic] and @topics != last_form.topics
  if has_stand_in { Plan { ..self, topics: [] } } else { self }
}

pub fn Plan.topics_before(self, topic: Text) -> List<Text> {
  claim every at in 0..@topics.size {
    if @topics[at] == topic and not @topics[..at].has(topic) { result == @topics[..at] }
  }

  claim @topics.has(topic) or result.is_empty()

  at = @topics.find(topic) else return []
  @topics[..at].list()
}

pub fn Plan.topics_after(self, topic: Text) -> List<Text> {
  claim every at in 0..@topics.size {
    if @topics[at] == topic and not @topics[..at].has(topic) { result == @topics[at + 1..] }
  }

  claim @topics.has(topic) or result.is_empty()

  at = @topics.find(topic) else return []
  @topics[at + 1..].list()
}

// A procedural question is meant to be as brief as a reply.
pub fn Plan.allowance(self, kind: Kind) -> Allowance {
  if kind == :point { @point_seconds } else { @reply_seconds }
}

// Joins two sets of changes that were both made to `base`. Where they clash, this plan's stand.
pub fn Plan.merged_with(self, other: Plan, base: Plan) -> Plan {
  claim if self == base { result == other }

  Plan {
    title: merged(base.title, @title, other.title),
    people: merged_names(base.people, @people, other.people),
    topics: merged_names(base.topics, @topics, other.topics),
    minutes: merged(base.minutes, @minutes, other.minutes),
    reply_limit: merged(base.reply_limit, @reply_limit, other.reply_limit),
    point_seconds: merged(base.point_seconds, @point_seconds, other.point_seconds),
    reply_seconds: merged(base.reply_seconds, @reply_seconds, other.reply_seconds),
  }
}

fn merged<T: Equal + Copy>(base: T, ours: T, theirs: T) -> T {
  if ours == base { theirs } else { ours }
}

fn merged_names(base: [Text], ours: [Text], theirs: [Text]) -> List<Text> {
  if ours == base { return theirs.list() }
  kept = ours.filter(name => theirs.has(name) or not base.has(name))
  distinct_names(kept + theirs.filter(name => not base.has(name)))
}

// Trims names that were typed, and drops blanks and repeats, however they're capitalized or spaced.
pub fn distinct_names(typed: [Text]) -> List<Text> {
  var names = List<Text>(), seen = Set<Text>()
  for text in typed {
    name = unicode.trim(text)
    spelling = unicode.name_key(unicode.words(name).join(" "))
    if not name.is_empty() and seen.add(spelling) { names.push(name) }
  }

  names
}

expect distinct_names([" Zoë ", "", "ZOË", "Zoe", "  "]) == ["Zoë", "Zoe"]
expect Plan { topics: ["a", "b", "c"] }.topics_after("b") == ["c"]
expect merged_names(["a", "b", "c"], ["c", "b", "d"], ["a", "c", "D", "e"]) == ["c", "d", "e"]
