// How much time each topic has used, and how much the current one has left.
import ./hands { Seconds }
import ./meeting { Meeting }

// A topic has no minutes if it's been removed, or the meeting is untimed.
pub data TopicTime { key topic: Text, used: Seconds, minutes: Int? }

// A topic's minutes less what it has used, in seconds. It's negative once it has run over them.
pub fn unused_time(meeting: Meeting, topic: Text, now: Seconds) -> Int {
  claim if meeting.plan.minutes_for(topic) is some(minutes) {
    result == minutes * 60 - meeting.time_used(topic, now)
  }

  (meeting.plan.minutes_for(topic) else 0) * 60 - meeting.time_used(topic, now)
}

// What the current topic has left, which is negative once it's over. It's none if untimed.
pub fn time_left(meeting: Meeting, now: Seconds) -> Int? {
  spec plan = meeting.plan
  spec here = meeting.floor.topic
  spec in_meeting = plan.minutes * 60 - now
  claim (result is not none) == plan.is_timed()

  // It has its own unused time and any savings, within the meeting. The last has all that there is.
  claim if result is some(left) {
    savings = max(0, plan.topics_before(here).sum(topic => unused_time(meeting, topic, now)))
    own = unused_time(meeting, here, now) + savings
    left == if plan.topics_after(here).is_empty() { in_meeting } else { min(own, in_meeting) }
  }

  // Others' overruns never cost a topic its own minutes, unless the meeting ends first.
  claim if result is some(left) {
    min(unused_time(meeting, here, now), in_meeting) <= left <= in_meeting
  }

  if not meeting.plan.is_timed() { return none }
  current = meeting.floor.topic
  to_the_end = meeting.plan.seconds() - now
  if meeting.plan.topics_after(current).is_empty() { return to_the_end }
  saved = meeting.plan.topics_before(current).sum(topic => unused_time(meeting, topic, now))
  min(unused_time(meeting, current, now) + max(saved, 0), to_the_end)
}

pub fn is_time_up(meeting: Meeting, now: Seconds) -> Bool {
  time_left(meeting, now) is some(left) and left <= 0
}

// The topics that used time and are no longer on the agenda, in the order first taken up.
fn removed_topics(meeting: Meeting, now: Seconds) -> List<Text> {
  claim every topic: Text {
    is_removed = not meeting.plan.topics.has(topic) and meeting.time_used(topic, now) > 0
    if meeting.is_consistent() { result.count(it => it == topic) == Int(is_removed) }
  }

  claim every topic in result {
    not meeting.plan.topics.has(topic) and meeting.time_used(topic, now) > 0
  }

  var removed = List<Text>()
  for visit in meeting.visits {
    topic = visit.topic
    if meeting.plan.topics.has(topic) or removed.has(topic) { continue }
    if meeting.time_used(topic, now) > 0 { removed.push(topic) }
  }

  removed
}

// The report's lines: the agenda's topics, and then any removed ones that used time.
pub fn topic_times(meeting: Meeting, now: Seconds) -> List<TopicTime> {
  claim result.map(line => line.topic) == meeting.plan.topics + removed_topics(meeting, now)
  claim every line in result[meeting.plan.topics.size..] { line.used > 0 and line.minutes is none }
  claim every line in result {
    line.used == meeting.time_used(line.topic, now)
      and line.minutes == meeting.plan.minutes_for(line.topic)
  }

  (meeting.plan.topics + removed_topics(meeting, now)).map(topic => TopicTime {
    topic,
    used: meeting.time_used(topic, now),
    minutes: meeting.plan.minutes_for(topic),
  })
}

proof fn counts_one_more(meeting: Meeting, topics: [Text], now: Seconds) {
  require now > 0
  claim topics.sum(topic => Int(meeting.time_used(topic, now)))
    == topics.sum(topic => Int(meeting.time_used(topic, now - 1)))
      + topics.count(it => it == meeting.topic_at(now - 1))

  last = topics.last() else return
  prove meeting.time_used(last, now)
    == meeting.time_used(last, now - 1) + Int(last == meeting.topic_at(now - 1))
  counts_one_more(meeting, topics[..topics.size - 1], now)
}

proof fn counts_add_up(meeting: Meeting, topics: [Text], now: Seconds) {
  require every second in 0..now { topics.count(it => it == meeting.topic_at(second)) == 1 }
  claim topics.sum(topic => Int(meeting.time_used(topic, now))) == now

  if now == 0 { return }
  counts_add_up(meeting, topics, now - 1)
  counts_one_more(meeting, topics, now)
}

// Every second on the clock is in exactly one line of the report, so the lines add up to the clock.
pub proof fn reports_each_second_once(meeting: Meeting, now: Seconds) {
  require meeting.is_consistent()
  require every j, topic in meeting.plan.topics { not meeting.plan.topics[..j].has(topic) }

  spec lines = topic_times(meeting, now)
  claim every second in 0..now { lines.count(it => it.topic == meeting.topic_at(second)) == 1 }
  claim lines.sum(line => Int(line.used)) == now

  topics = meeting.plan.topics + removed_topics(meeting, now)
  prove every second in 0..now { topics.count(it => it == meeting.topic_at(second)) == 1 } by {
    prove meeting.time_used(meeting.topic_at(second), now) > 0
  }

  counts_add_up(meeting, topics, now)
}
