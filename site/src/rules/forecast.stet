// Works out who will fit before time runs out.
import ./floor { Speech }
import ./hands { Kind, Seconds }
import ./meeting { Meeting }
import ./plan { Plan }
import ./queue { Place }

// The allowance counts as this many speeches, so that one odd speech doesn't swing the forecast.
const allowance_weight = 2
const shortest_useful_point = 20

pub type Fit = fits | cut_short | too_late
pub data Slot { place: Place, start: Int, length: Seconds, fit: Fit }

// The README's rule, for proofs: the average of today's turns of this kind, with the allowance
// counted as two of them.
pub spec fn average_length(kind: Kind, plan: Plan, finished: [Speech]) -> Int {
  allowance = if kind == :point { plan.point_seconds } else { plan.reply_seconds }
  todays = finished.filter(speech => speech.turn.kind == kind)
  (2 * allowance + todays.sum(speech => Int(speech.length))) / (2 + todays.size)
}

// How long a turn of this kind will take: the allowance at first, and then nearer today's average.
pub fn expected_length(kind: Kind, plan: Plan, finished: [Speech]) -> Seconds {
  claim result == average_length(kind, plan, finished)

  alike = finished.filter(speech => speech.turn.kind == kind)
  total = allowance_weight * plan.allowance(kind) + alike.sum(speech => Int(speech.length))
  total / (allowance_weight + alike.size)
}

// When the floor should be free. Someone who has run over is expected to stop at any moment.
pub fn floor_free_at(meeting: Meeting, now: Seconds) -> Int {
  claim result >= now

  speaker = meeting.floor.speaker else return now
  max(now, speaker.start + expected_length(speaker.turn.kind, meeting.plan, meeting.floor.finished))
}

// Lays the places end to end from `from`, each with its length.
pub fn schedule(places: [(Place, Seconds)], from: Int, deadline: Int) -> List<Slot> {
  claim result.map(slot => (slot.place, slot.length)) == places
  claim every i, slot in result { slot.start == from + places[..i].sum(it => Int(it.1)) }
  claim every slot in result {
    (slot.fit == :fits) == (slot.start + slot.length <= deadline)
      and (slot.fit == :cut_short) == (slot.start < deadline < slot.start + slot.length)
  }

  // Nobody is promised a turn if someone ahead of them won't fit.
  claim every j in 0..result.size {
    every i in 0..j {
      if result[j].fit == :fits { result[i].fit == :fits }
    }
  }

  var slots = List<Slot>(), start = from
  for (place, length) in places {
    end = start + length
    fit: Fit = if end <= deadline {
      :fits
    } else if start < deadline {
      :cut_short
    } else {
      :too_late
    }

    slots.push(Slot { place, start, length, fit })
    start = end
  }

  slots
}

pub fn forecast(meeting: Meeting, places: [Place], now: Seconds) -> List<Slot> {
  spec plan = meeting.plan
  spec floor = meeting.floor
  spec deadline = plan.minutes * 60
  claim result.map(slot => slot.place) == places
  claim every slot in result {
    slot.length == average_length(slot.place.turn.kind, plan, floor.finished)
  }

  // The first starts once the speaker has had an average turn, and each other as the last ends.
  claim if result.first() is some(first) {
    first.start == match floor.speaker {
      some(it) => max(now, it.start + average_length(it.turn.kind, plan, floor.finished))
      none => now
    }
  }

  claim every i in 1..result.size {
    result[i].start == result[i - 1].start + result[i - 1].length
  }

  claim every slot in result {
    (slot.fit == :fits) == (slot.start + slot.length <= deadline)
      and (slot.fit == :cut_short) == (slot.start < deadline < slot.start + slot.length)
  }

  // Nobody is promised time that the meeting doesn't have.
  claim every i, slot in result {
    if slot.fit == :fits { now + result[..=i].sum(it => Int(it.length)) <= deadline }
  }

  timed = places.map(
    place => (place, expected_length(place.turn.kind, meeting.plan, meeting.floor.finished))
  )
  schedule(timed, floor_free_at(meeting, now), meeting.plan.seconds())
}

// Whether the last of these would end in time, if each point took this long.
pub spec fn all_fit(slots: [Slot], point_length: Int, deadline: Int) -> Bool {
  first = slots.first() else return true
  points = slots.count(slot => slot.place.turn.kind == :point)
  others = slots.sum(slot => if slot.place.turn.kind == :point { 0 } else { Int(slot.length) })
  first.start + point_length * points + others <= deadline
}

// How long each new point could be for everyone to fit, in round seconds. It's none if that would
// be too short to say anything in.
pub fn point_length_to_fit(slots: [Slot], deadline: Int) -> Int? {
  claim if result is some(length) {
    length % 5 == 0
      and all_fit(slots, length, deadline)
      and not all_fit(slots, length + 5, deadline)
  }

  claim (result is not none)
    == (all_fit(slots, 20, deadline) and any slot in slots { slot.place.turn.kind == :point })

  points = slots.count(is_point)
  if points == 0 { return none }
  share = (deadline - slots[0].start - slots.sum(length_unless_point)) / points
  if share < shortest_useful_point { return none }
  share - share % 5
}

fn is_point(slot: Slot) -> Bool { slot.place.turn.kind == :point }

fn length_unless_point(slot: Slot) -> Int {
  if is_point(slot) { 0 } else { slot.length }
}
