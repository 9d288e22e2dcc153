// The chair's list of hands and the outlook above it, worked out so that a view need only draw
// them.
import ./forecast { Period, Slot, point_length_to_fit }
import ./hands { Hand, Kind }
import ./meeting { Meeting }

pub type Row =
  | queued(slot: Slot, position: Int)
  | parked(slot: Slot)
  | left_behind(hand: Hand, has_room_here: Bool)

// The rows of this topic or a later one. "Time runs out" goes above the row at that index, if any.
pub data TopicAhead { key topic: Text, is_current: Bool, rows: List<Row>, runs_out_at: Int? }
pub data TopicBehind { key topic: Text, rows: List<Row>, can_bring: Bool }

// The seconds that some hands leave over, or else the length of a point that would let them all in.
pub type Margin = to_spare(Int) | point_length(Int)

pub data Outlook {
  ahead: Int,
  fitting: Int,
  left_behind: Int,
  margin: Margin?,
  // In a timed meeting, the margin is only for this topic's queue.
  margin_topic: Text?,
}

pub fn Row.hand(self) -> Hand {
  match self {
    :queued(slot, _) | :parked(slot) => slot.place.turn.hand
    :left_behind(hand, _) => hand
  }
}

// What its turn will count as. That isn't known of a hand left behind, so it has the hand's kind.
pub fn Row.kind(self) -> Kind {
  match self {
    :queued(slot, _) | :parked(slot) => slot.place.turn.kind
    :left_behind(hand, _) => hand.kind
  }
}

pub fn Row.is_misfit(self) -> Bool {
  self is :queued(slot, _) | :parked(slot) and slot.fit != :fits
}

// The current topic and the later ones, except those that have no hands.
pub fn topics_ahead(meeting: Meeting, slots: [Slot], periods: [Period]) -> List<TopicAhead> {
  meeting.plan.topics.filter_map(topic => {
    own = slots_on(topic, slots)
    if own.is_empty() { return none }

    is_current = topic == meeting.floor.topic
    rows = List.filled_by(own.size, i => {
      if is_current { Row.queued(own[i], i + 1) } else { Row.parked(own[i]) }
    })

    period = periods.first_where(it => it.topic == topic)
    first_misfit = slots_within(period, slots).first_where(slot => slot.fit != :fits)
    runs_out_at = own.find_where(slot => slot == first_misfit)
    some(TopicAhead { topic, is_current, rows, runs_out_at })
  })
}

// The topics that these hands were left on.
pub fn topics_behind(meeting: Meeting, left_behind: [Hand]) -> List<TopicBehind> {
  meeting.plan.topics.filter_map(topic => {
    hands = left_behind.filter(hand => hand.topic == topic)
    if hands.is_empty() { return none }

    rows = hands.map(hand => Row.left_behind(hand, meeting.floor.has_room_for(hand)))
    some(TopicBehind { topic, rows, can_bring: meeting.can_bring(topic) })
  })
}

pub fn outlook(meeting: Meeting, slots: [Slot], periods: [Period], left_behind: [Hand]) -> Outlook {
  period = periods.first()
  Outlook {
    ahead: slots.size,
    fitting: slots.count(slot => slot.fit == :fits),
    left_behind: left_behind.size,
    margin: margin_of(slots_within(period, slots), period?.end else meeting.plan.seconds()),
    margin_topic: period?.topic,
  }
}

fn margin_of(slots: [Slot], deadline: Int) -> Margin? {
  last = try slots.last()
  spare = deadline - last.start - last.length
  if spare >= 0 {
    :to_spare(spare)
  } else {
    :point_length(try point_length_to_fit(slots, deadline))
  }
}

// The slots that share a topic's time. An untimed meeting has no periods, and there they all do.
fn slots_within(period: Period?, slots: [Slot]) -> List<Slot> {
  if period is some(it) { slots_on(it.topic, slots) } else { slots.list() }
}

fn slots_on(topic: Text, slots: [Slot]) -> List<Slot> {
  slots.filter(slot => slot.place.turn.hand.topic == topic)
}
