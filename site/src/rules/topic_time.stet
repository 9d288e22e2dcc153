// How much time each topic has used.
import ./hands { Seconds }
import ./meeting { Meeting }

// A topic has no minutes if it's been removed, or the meeting is untimed.
pub data TopicTime { key topic: Text, used: Seconds, minutes: Int? }

// The topics that used time and are no longer on the agenda, in the order first taken up.
fn removed_topics(meeting: Meeting, now: Seconds) -> List<Text> {
  claim every topic: Text {
    is_removed = not meeting.plan.topics.has(topic) and topic != meeting.floor.topic
    result.count(it => it == topic) == Int(is_removed and meeting.time_used(topic, now) > 0)
  }

  var removed = List<Text>()
  for visit in meeting.visits {
    topic = visit.topic
    if meeting.plan.topics.has(topic) or removed.has(topic) { continue }
    if meeting.time_used(topic, now) > 0 { removed.push(topic) }
  }

  removed
}

// The report's lines: the agenda's topics, and then any removed ones that used time.
pub fn topic_times(meeting: Meeting, now: Seconds) -> List<TopicTime> {
  claim result.map(line => line.topic).starts_with(meeting.plan.topics)
  claim every line in result {
    line.used == meeting.time_used(line.topic, now)
      and line.minutes == meeting.plan.minutes_for(line.topic)
  }

  (meeting.plan.topics + removed_topics(meeting, now)).map(topic => TopicTime {
    topic,
    used: meeting.time_used(topic, now),
    minutes: meeting.plan.minutes_for(topic),
  })
}
