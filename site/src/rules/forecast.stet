// Works out who will fit before time runs out.
import ./floor { Speech }
import ./hands { Kind, Seconds }
import ./meeting { Meeting }
import ./plan { Plan }
import ./queue { Place }
import ./topic_time { time_left, unused_time }

// The allowance counts as this many speeches, so that one odd speech doesn't swing the forecast.
const allowance_weight = 2
const shortest_useful_point = 20

pub type Fit = fits | cut_short | too_late
pub data Slot { place: Place, start: Int, length: Seconds, fit: Fit }

// When a topic's first hand could start, and when its time ends, which may be earlier.
pub data Period { key topic: Text, start: Int, end: Int }

// The README's rule, for proofs: the average of today's turns of this kind, with the allowance
// counted as two of them.
pub spec fn average_length(kind: Kind, plan: Plan, finished: [Speech]) -> Int {
  allowance = if kind == :point { plan.point_seconds } else { plan.reply_seconds }
  todays = finished.filter(speech => speech.turn.kind == kind)
  (2 * allowance + todays.sum(speech => Int(speech.length))) / (2 + todays.size)
}

// How long a turn of this kind will take: the allowance at first, and then nearer today's average.
pub fn expected_length(kind: Kind, plan: Plan, finished: [Speech]) -> Seconds {
  claim result == average_length(kind, plan, finished)

  alike = finished.filter(speech => speech.turn.kind == kind)
  total = allowance_weight * plan.allowance(kind) + alike.sum(speech => Int(speech.length))
  total / (allowance_weight + alike.size)
}

// When the floor should be free. Someone who has run over is expected to stop at any moment.
pub fn floor_free_at(meeting: Meeting, now: Seconds) -> Int {
  claim result >= now

  speaker = meeting.floor.speaker else return now
  max(now, speaker.start + expected_length(speaker.turn.kind, meeting.plan, meeting.floor.finished))
}

// When the current topic and each later one should begin and end. It's empty if untimed.
pub fn timetable(meeting: Meeting, now: Seconds) -> List<Period> {
  spec plan = meeting.plan
  spec floor = meeting.floor
  spec deadline = plan.minutes * 60
  claim result.map(period => period.topic)
    == if plan.is_timed() { [floor.topic] + plan.topics_after(floor.topic) } else { [] }

  claim if result.first() is some(first) {
    first.start == floor_free_at(meeting, now) and time_left(meeting, now) == first.end - now
  }

  // Each begins as the last one ends, but not before the speaker and the questions are done.
  claim every i in 1..result.size {
    asked = floor.hands.count(hand => hand.kind == :procedure)
    all_done = result[0].start + asked * average_length(:procedure, plan, floor.finished)
    result[i].start == max(result[i - 1].end, all_done)
  }

  // It has its own unused minutes, if any, up to the meeting's end. The last runs to that.
  claim every i in 1..result.size {
    own_end = result[i].start + max(unused_time(meeting, result[i].topic, now), 0)
    result[i].end == if i == result.size - 1 { deadline } else { min(own_end, deadline) }
  }

  claim every period in result { period.end <= deadline }

  var end = now + (time_left(meeting, now) else return [])
  free_at = floor_free_at(meeting, now)
  questions = meeting.floor.hands.count(hand => hand.kind == :procedure)
  questions_end =
    free_at + questions * expected_length(:procedure, meeting.plan, meeting.floor.finished)

  var periods: List<Period> = [Period { topic: meeting.floor.topic, start: free_at, end }]
  later = meeting.plan.topics_after(meeting.floor.topic)
  for i, topic in later {
    invariant periods.size == i + 1 and end == periods[i].end
    invariant every j in 1..periods.size {
      own_end = periods[j].start + max(unused_time(meeting, periods[j].topic, now), 0)
      periods[j].end == if j == later.size { deadline } else { min(own_end, deadline) }
    }

    start = max(end, questions_end)
    end = meeting.plan.seconds()
    if i < later.size - 1 {
      end = min(end, start + max(unused_time(meeting, topic, now), 0))
    }

    periods.push(Period { topic, start, end })
  }

  periods
}

fn period_of(place: Place, periods: [Period]) -> Period? {
  periods.first_where(period => period.topic == place.turn.hand.topic)
}

// Whether each slot starts as the one before it ends, except that the very first starts at `from`,
// and a timed topic's first when that topic does.
spec fn is_end_to_end(slots: [Slot], from: Int, periods: [Period]) -> Bool {
  every i, slot in slots {
    topic = slot.place.turn.hand.topic
    is_topics_first = i == 0 or slots[i - 1].place.turn.hand.topic != topic
    slot.start == match periods.first_where(it => it.topic == topic) {
      some(period) if is_topics_first => period.start
      else => if i == 0 { from } else { slots[i - 1].start + slots[i - 1].length }
    }
  }
}

// A point or a reply goes by its topic's end, if that's timed, and all else by the meeting's.
spec fn has_true_fit(slot: Slot, deadline: Int, periods: [Period]) -> Bool {
  end = match periods.first_where(it => it.topic == slot.place.turn.hand.topic) {
    some(period) if slot.place.turn.kind != :procedure => period.end
    else => deadline
  }

  (slot.fit == :fits) == (slot.start + slot.length <= end)
    and (slot.fit == :cut_short) == (slot.start < end < slot.start + slot.length)
}

// Lays the places end to end, each with its length, from `from` or within their topics' periods.
pub fn schedule(
  places: [(Place, Seconds)],
  from: Int,
  deadline: Int,
  periods: [Period],
) -> List<Slot> {
  claim result.map(slot => (slot.place, slot.length)) == places
  claim is_end_to_end(result, from, periods)
  claim every slot in result { has_true_fit(slot, deadline, periods) }
  claim every slot in result {
    if period_of(slot.place, periods) is some(period) { period.start <= slot.start }
  }

  claim every i, slot in result {
    if periods.is_empty() { slot.start == from + places[..i].sum(it => Int(it.1)) }
  }

  // Untimed, nobody is promised a turn if someone ahead of them won't fit.
  claim every j in 0..result.size {
    every i in 0..j {
      if periods.is_empty() and result[j].fit == :fits { result[i].fit == :fits }
    }
  }

  var slots = List<Slot>(), start = from
  for (place, length) in places {
    invariant start == if slots.last() is some(last) { last.start + last.length } else { from }

    var due = deadline
    if period_of(place, periods) is some(period) {
      if slots.last()?.place.turn.hand.topic != period.topic { start = period.start }
      if place.turn.kind != :procedure { due = period.end }
    }

    end = start + length
    fit: Fit = if end <= due { :fits } else if start < due { :cut_short } else { :too_late }

    slots.push(Slot { place, start, length, fit })
    start = end
  }

  slots
}

pub fn forecast(meeting: Meeting, places: [Place], now: Seconds) -> List<Slot> {
  spec plan = meeting.plan
  spec floor = meeting.floor
  spec deadline = plan.minutes * 60
  spec periods = timetable(meeting, now)
  claim result.map(slot => slot.place) == places
  claim every slot in result {
    slot.length == average_length(slot.place.turn.kind, plan, floor.finished)
  }

  // The first starts once the speaker has had an average turn.
  spec free_at = match floor.speaker {
    some(it) => max(now, it.start + average_length(it.turn.kind, plan, floor.finished))
    none => now
  }

  claim is_end_to_end(result, free_at, periods)
  claim every slot in result { has_true_fit(slot, deadline, periods) }

  // Nobody is promised time that the meeting doesn't have.
  claim every slot in result {
    if slot.fit == :fits { slot.start + slot.length <= deadline }
  }

  claim every i, slot in result {
    if slot.fit == :fits and not plan.is_timed() {
      now + result[..=i].sum(it => Int(it.length)) <= deadline
    }
  }

  // Nor is a point or a reply promised time that its topic doesn't have: what's left of the current
  // one, or the unused minutes of a later one, unless it's the last.
  claim every slot in result {
    topic = slot.place.turn.hand.topic
    end = slot.start + slot.length
    if slot.fit == :fits and slot.place.turn.kind != :procedure and plan.is_timed() {
      if topic == floor.topic {
        now <= slot.start and time_left(meeting, now) is some(left) and end <= now + left
      } else if plan.topics_after(floor.topic).has(topic) and topic != plan.topics.last() {
        period_of(slot.place, periods) is some(period)
          and period.start <= slot.start
          and end <= period.start + max(unused_time(meeting, topic, now), 0)
      }
    }
  }

  timed = places.map(
    place => (place, expected_length(place.turn.kind, meeting.plan, meeting.floor.finished))
  )
  schedule(timed, floor_free_at(meeting, now), meeting.plan.seconds(), timetable(meeting, now))
}

// The turns for the timeline. A point or a reply gives way where the next topic is due, so it's
// shortened or left out. The last topic's run on past the meeting's end, as an untimed meeting's
// do.
pub fn without_overlaps(slots: [Slot], periods: [Period]) -> List<Slot> {
  slots.filter_map(slot => match period_of(slot.place, periods) {
    some(period)
      if slot.place.turn.kind != :procedure and period != periods.last() => match slot.fit {
        :fits => some(slot)
        :cut_short => some(Slot { ..slot, length: period.end - slot.start })
        :too_late => none
      }
    else => some(slot)
  })
}

// Whether the last of these would end in time, if each point took this long.
pub spec fn all_fit(slots: [Slot], point_length: Int, deadline: Int) -> Bool {
  first = slots.first() else return true
  points = slots.count(slot => slot.place.turn.kind == :point)
  others = slots.sum(slot => if slot.place.turn.kind == :point { 0 } else { Int(slot.length) })
  first.start + point_length * points + others <= deadline
}

// How long each new point could be for everyone to fit, in round seconds. It's none if that would
// be too short to say anything in.
pub fn point_length_to_fit(slots: [Slot], deadline: Int) -> Int? {
  claim if result is some(length) {
    length % 5 == 0
      and all_fit(slots, length, deadline)
      and not all_fit(slots, length + 5, deadline)
  }

  claim (result is not none)
    == (all_fit(slots, 20, deadline) and any slot in slots { slot.place.turn.kind == :point })

  points = slots.count(is_point)
  if points == 0 { return none }
  share = (deadline - slots[0].start - slots.sum(length_unless_point)) / points
  if share < shortest_useful_point { return none }
  share - share % 5
}

fn is_point(slot: Slot) -> Bool { slot.place.turn.kind == :point }

fn length_unless_point(slot: Slot) -> Int {
  if is_point(slot) { 0 } else { slot.length }
}
