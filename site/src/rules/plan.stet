// What the chair decides beforehand, and may change as the meeting goes on.
import json { Json }
import ./hands { Kind }
import ./ranges { Allowance, Minutes, ReplyLimit }

// A meeting with no topics is on this one.
pub const stand_in_topic = "Open discussion"

// People and topics are known by their names.
pub data Plan is Json {
  title: Text = "",
  people: List<Text> = [],
  topics: List<Text> = [],
  // A topic that's left blank has no entry.
  topic_minutes: Map<Text, Minutes> = Map(),
  minutes: Minutes = 40,
  reply_limit: ReplyLimit = 2,
  point_seconds: Allowance = 120,
  reply_seconds: Allowance = 30,
}

pub fn Plan.heading(self) -> Text {
  if @title.is_blank() { "Today's discussion" } else { @title }
}

pub fn Plan.seconds(self) -> Int { @minutes * 60 }

pub fn Plan.is_timed(self) -> Bool {
  claim result == any topic in @topics { @topic_minutes.has(topic) }

  @topics.any(topic => @topic_minutes.has(topic))
}

// The minutes that each blank topic gets. It's none if they're all blank, or none is.
pub fn Plan.blank_share(self) -> Int? {
  spec blanks = @topics.count(topic => not @topic_minutes.has(topic))
  spec rest = @minutes - @topics.sum(topic => Int(@topic_minutes.get(topic) else 0))
  claim (result is none) == (blanks == 0 or not @is_timed())

  // It's the most that each could have out of the rest, or else one.
  claim if result is some(share) {
    share >= 1 and (share == 1 or share * blanks <= rest) and (share + 1) * blanks > rest
  }

  sharing = @topics.count(topic => not @topic_minutes.has(topic))
  if sharing == 0 or not @is_timed() { return none }
  given = @topics.sum(topic => Int(@topic_minutes.get(topic) else 0))
  max((@minutes - given) / sharing, 1)
}

// A topic's own minutes or its share. It has neither if it isn't listed or the meeting is untimed.
pub fn Plan.minutes_for(self, topic: Text) -> Int? {
  claim (result is not none) == (@is_timed() and @topics.has(topic))
  claim if result is some(minutes) {
    minutes >= 1 and match @topic_minutes.get(topic) {
      some(given) => minutes == given
      none => @blank_share() == minutes
    }
  }

  if not @topics.has(topic) { return none }
  if @topic_minutes.get(topic) is some(given) { Int(given) } else { @blank_share() }
}

pub fn Plan.total_minutes(self, topics: [Text]) -> Int {
  topics.sum(topic => @minutes_for(topic) else 0)
}

pub fn Plan.set_minutes(edit self, topic: Text, minutes: Minutes?) {
  match minutes {
    some(given) => @topic_minutes[topic] = given
    none => @topic_minutes.swap_remove(topic)
  }
}

// A topic that stays keeps its minutes, wherever it goes, and one that's added is blank.
pub fn Plan.set_topics(edit self, topics: [Text]) {
  staying = @topics.filter(topic => topics.has(topic))
  @topic_minutes.retain((topic, _) => staying.has(topic))
  @topics = topics.list()
}

// The topics, of which a meeting always has at least one.
pub fn Plan.agenda(self) -> List<Text> {
  claim not result.is_empty()
  claim @topics.is_empty() or result == @topics

  if @topics.is_empty() { [stand_in_topic] } else { @topics }
}

pub fn Plan.topics_before(self, topic: Text) -> List<Text> {
  claim every at in 0..@topics.size {
    if @topics[at] == topic and not @topics[..at].has(topic) { result == @topics[..at] }
  }

  claim @topics.has(topic) or result.is_empty()

  at = @topics.find(topic) else return []
  @topics[..at].list()
}

pub fn Plan.topics_after(self, topic: Text) -> List<Text> {
  claim every at in 0..@topics.size {
    if @topics[at] == topic and not @topics[..at].has(topic) { result == @topics[at + 1..] }
  }

  claim @topics.has(topic) or result.is_empty()

  at = @topics.find(topic) else return []
  @topics[at + 1..].list()
}

// A procedural question is meant to be as brief as a reply.
pub fn Plan.allowance(self, kind: Kind) -> Allowance {
  if kind == :point { @point_seconds } else { @reply_seconds }
}

expect Plan { topics: ["a", "b", "c"] }.topics_after("b") == ["c"]
