// What the chair decides beforehand, and may change as the meeting goes on.
import json { Json }
import unicode
import ./hands { Kind }
import ./order { ReplyLimit }

const stand_in_topic = "Open discussion"

pub type Minutes = Int where 1 <= it <= 1440, "Give from 1 to 1,440 minutes."
pub type Allowance = Int where 5 <= it <= 3600, "Give from 5 to 3,600 seconds."

// People and topics are known by their names.
pub data Plan is Json {
  title: Text = "",
  people: List<Text> = [],
  topics: List<Text> = [],
  // A topic that's left blank has no entry.
  topic_minutes: Map<Text, Minutes> = Map(),
  minutes: Minutes = 40,
  reply_limit: ReplyLimit = 2,
  point_seconds: Allowance = 120,
  reply_seconds: Allowance = 30,
}

pub fn Plan.heading(self) -> Text {
  if @title.is_blank() { "Today's discussion" } else { @title }
}

pub fn Plan.seconds(self) -> Int { @minutes * 60 }

pub fn Plan.is_timed(self) -> Bool {
  claim result == any topic in @topics { @topic_minutes.has(topic) }

  @topics.any(topic => @topic_minutes.has(topic))
}

// The minutes that each blank topic gets. It's none if they're all blank, or none is.
pub fn Plan.blank_share(self) -> Int? {
  spec blanks = @topics.count(topic => not @topic_minutes.has(topic))
  spec rest = @minutes - @topics.sum(topic => Int(@topic_minutes.get(topic) else 0))
  claim (result is none) == (blanks == 0 or not @is_timed())

  // It's the most that each could have out of the rest, or else one.
  claim if result is some(share) {
    share >= 1 and (share == 1 or share * blanks <= rest) and (share + 1) * blanks > rest
  }

  sharing = @topics.count(topic => not @topic_minutes.has(topic))
  if sharing == 0 or not @is_timed() { return none }
  given = @topics.sum(topic => Int(@topic_minutes.get(topic) else 0))
  max((@minutes - given) / sharing, 1)
}

// A topic's own minutes or its share. It has neither if it isn't listed or the meeting is untimed.
pub fn Plan.minutes_for(self, topic: Text) -> Int? {
  claim (result is not none) == (@is_timed() and @topics.has(topic))
  claim if result is some(minutes) {
    minutes >= 1 and match @topic_minutes.get(topic) {
      some(given) => minutes == given
      none => @blank_share() == minutes
    }
  }

  if not @topics.has(topic) { return none }
  if @topic_minutes.get(topic) is some(given) { Int(given) } else { @blank_share() }
}

pub fn Plan.total_minutes(self, topics: [Text]) -> Int {
  topics.sum(topic => @minutes_for(topic) else 0)
}

pub fn Plan.set_minutes(edit self, topic: Text, minutes: Minutes?) {
  match minutes {
    some(given) => @topic_minutes[topic] = given
    none => @topic_minutes.swap_remove(topic)
  }
}

// A topic that stays keeps its minutes, wherever it goes, and one that's added is blank.
pub fn Plan.set_topics(edit self, topics: [Text]) {
  staying = @topics.filter(topic => topics.has(topic))
  @topic_minutes.retain((topic, _) => staying.has(topic))
  @topics = topics.list()
}

// The topics, of which a meeting always has at least one.
pub fn Plan.agenda(self) -> List<Text> {
  claim not result.is_empty()
  claim @topics.is_empty() or result == @topics

  if @topics.is_empty() { [stand_in_topic] } else { @topics }
}

// A meeting's plan as the next form should have it. The topic that stands in for none is left out,
// with any minutes, unless the chair typed it herself into the last form.
pub fn Plan.for_next_form(self, last_form: Plan) -> Plan {
  spec has_stray_minutes = last_form.topics.is_empty() and not last_form.topic_minutes.is_empty()
  claim if self == Plan { ..last_form, topics: last_form.agenda() } and not has_stray_minutes {
    result == last_form
  }

  claim Plan { ..result, topics: @topics, topic_minutes: @topic_minutes } == self
    and result.agenda() == @agenda()

  // Each topic keeps its minutes or its blank, and none are left over to time the next meeting.
  claim result == self or (result.topics.is_empty() and result.topic_minutes.is_empty())

  has_stand_in = @topics == [stand_in_topic] and @topics != last_form.topics
  if has_stand_in { Plan { ..self, topics: [], topic_minutes: Map() } } else { self }
}

pub fn Plan.topics_before(self, topic: Text) -> List<Text> {
  claim every at in 0..@topics.size {
    if @topics[at] == topic and not @topics[..at].has(topic) { result == @topics[..at] }
  }

  claim @topics.has(topic) or result.is_empty()

  at = @topics.find(topic) else return []
  @topics[..at].list()
}

pub fn Plan.topics_after(self, topic: Text) -> List<Text> {
  claim every at in 0..@topics.size {
    if @topics[at] == topic and not @topics[..at].has(topic) { result == @topics[at + 1..] }
  }

  claim @topics.has(topic) or result.is_empty()

  at = @topics.find(topic) else return []
  @topics[at + 1..].list()
}

// A procedural question is meant to be as brief as a reply.
pub fn Plan.allowance(self, kind: Kind) -> Allowance {
  if kind == :point { @point_seconds } else { @reply_seconds }
}

// Joins two sets of changes that were both made to `base`. Where they clash, this plan's stand.
pub fn Plan.merged_with(self, other: Plan, base: Plan) -> Plan {
  claim if self == base { result == other }

  Plan {
    title: merged(base.title, @title, other.title),
    people: merged_names(base.people, @people, other.people),
    topics: merged_names(base.topics, @topics, other.topics),
    topic_minutes: merged_minutes(base.topic_minutes, @topic_minutes, other.topic_minutes),
    minutes: merged(base.minutes, @minutes, other.minutes),
    reply_limit: merged(base.reply_limit, @reply_limit, other.reply_limit),
    point_seconds: merged(base.point_seconds, @point_seconds, other.point_seconds),
    reply_seconds: merged(base.reply_seconds, @reply_seconds, other.reply_seconds),
  }
}

fn merged<T: Equal + Copy>(base: T, ours: T, theirs: T) -> T {
  if ours == base { theirs } else { ours }
}

fn merged_names(base: [Text], ours: [Text], theirs: [Text]) -> List<Text> {
  if ours == base { return theirs.list() }
  kept = ours.filter(name => theirs.has(name) or not base.has(name))
  distinct_names(kept + theirs.filter(name => not base.has(name)))
}

fn merged_minutes(
  base: Map<Text, Minutes>,
  ours: Map<Text, Minutes>,
  theirs: Map<Text, Minutes>,
) -> Map<Text, Minutes> {
  if ours == base { return theirs }
  var joined = theirs.filter((topic, _) => ours.get(topic) == base.get(topic))
  for topic, minutes in ours {
    if base.get(topic) != minutes { joined[topic] = minutes }
  }

  joined
}

// Two names are the same if these are, whatever their capitals and spacing. Accents count.
pub fn spelling_of(name: Str) -> Text { unicode.name_key(unicode.words(name).join(" ")) }

// Trims names that were typed, and drops blanks and repeats, however they're capitalized or spaced.
pub fn distinct_names(typed: [Text]) -> List<Text> {
  var names = List<Text>(), seen = Set<Text>()
  for text in typed {
    name = unicode.trim(text)
    if not name.is_empty() and seen.add(spelling_of(name)) { names.push(name) }
  }

  names
}

expect distinct_names([" Zoë ", "", "ZOË", "Zoe", "  "]) == ["Zoë", "Zoe"]
expect Plan { topics: ["a", "b", "c"] }.topics_after("b") == ["c"]
expect merged_names(["a", "b", "c"], ["c", "b", "d"], ["a", "c", "D", "e"]) == ["c", "d", "e"]
