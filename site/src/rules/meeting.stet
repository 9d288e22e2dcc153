// A whole meeting, and what each of the chair's taps does to it.
import json { Json }
import ./chains { is_third_person_among }
import ./effects
import ./fairness { has_third_person, is_queue_for, overlooks_someone, replies_ahead_are_few }
import ./floor { Floor }
import ./hands { Hand, Kind, Seconds }
import ./plan { Plan }
import ./queue { Place, has_place_on_its_topic, is_queue_through, queue, queue_through }
import ./stopwatch { Stopwatch }
import ./tally { Tally, is_tally_of, tally }
import ./visits { Visit, end_visit, seconds_on, topic_at }

// For this long after a tap on a name raises a hand, a mark changes it and doesn't add another.
const marking_time = 5s

pub type Tap =
  | name(Text)  // Raises this person's hand, or else starts their turn, or else ends it.
  | toggle(person: Text, kind: Kind, topic: Text)
  | call(Hand)
  | lower(Hand)
  | finish
  | move_to(Text)
  | bring(Text)  // Brings the hands left on this earlier topic to the current one.
  | run_clock
  | stop_clock
  | replan(Plan)
  | close
  | reopen

data Unmarked { hand: Hand, raised: Moment }

pub type Meeting {
  pub readonly plan: Plan,
  pub readonly floor: Floor,
  pub readonly clock: Stopwatch,
  pub readonly is_over: Bool = false,
  // For each name, the latest hand that a tap on it raised, as it is for as long as it's unmarked.
  tapped: Map<Text, Unmarked> = Map(),
  // An older save has none, so all its time counts to its current topic.
  pub readonly visits: List<Visit> = [],
}
  claim every method {
    if old @is_consistent() { @is_consistent() }
  }

pub Meeting is Json {
  version = 2
  fn upgrade(take old: MeetingV1) -> Meeting {
    var tapped = Map<Text, Unmarked>()
    if old.unmarked is some(it) { tapped[it.hand.person] = it }
    Meeting { plan: old.plan, floor: old.floor, clock: old.clock, is_over: old.is_over, tapped }
  }
}

// A meeting as it was saved when only the last name to be tapped could be marked.
data MeetingV1 {
  plan: Plan,
  floor: Floor,
  clock: Stopwatch,
  is_over: Bool = false,
  unmarked: Unmarked? = none,
}

pub MeetingV1 is Json

// Each hand and turn belongs to a listed person and topic, so none can drop out of the report.
pub spec fn Meeting.is_consistent(self) -> Bool {
  @floor.is_consistent()
    and @plan.topics.has(@floor.topic)
    and @fits_in(@plan.people, @plan.topics)
    and every name, it in @tapped { it.hand.person == name }
}

pub spec fn Meeting.fits_in(self, people: [Text], topics: [Text]) -> Bool {
  (every hand in @floor.hands { people.has(hand.person) and topics.has(hand.topic) })
    and every turn in @floor.record() {
      people.has(turn.hand.person) and topics.has(turn.hand.topic)
    }
}

// When a tap on its name raised this hand, if it's that name's latest and is still unmarked.
pub spec fn Meeting.tapped_at(self, hand: Hand) -> Moment? {
  it = try @tapped.get(hand.person)
  if it.hand == hand { it.raised } else { none }
}

// The topic that this second on the meeting's clock counts to.
pub spec fn Meeting.topic_at(self, second: Int) -> Text { topic_at(second, @visits, @floor.topic) }

pub fn Meeting.new(plan: Plan) -> Meeting {
  claim result.is_consistent() and result.plan == Plan { ..plan, topics: plan.agenda() }
  claim every second: Int { result.topic_at(second) == result.floor.topic }

  topics = plan.agenda()
  Meeting { floor: Floor(topics[0]), plan: Plan { ..plan, topics }, clock: Stopwatch() }
}

pub fn Meeting.queue(self) -> List<Place> {
  // It's for the hands on this topic, after the turns so far, and under the chair's own limit.
  claim is_queue_for(result, @floor.hands_on(@floor.topic), @floor.record(), @plan.reply_limit)
  claim every place in result {
    @floor.hands.has(place.turn.hand) and place.turn.hand.topic == @floor.topic
  }

  claim every hand in @floor.hands {
    hand.topic != @floor.topic or any place in result { place.turn.hand == hand }
  }

  // Nobody with a new point waits behind more direct replies than the chair allows.
  claim every at in 0..result.size {
    if @is_consistent() and result[at].turn.hand.kind == :point {
      result[..at].count(place => place.turn.kind == :reply) <= @plan.reply_limit
    }
  } by {
    replies_ahead_are_few(
      result,
      @floor.hands_on(@floor.topic),
      @floor.record(),
      @floor.record().size,
      @plan.reply_limit,
      at,
      at,
    )
  }

  // The replies that a point has had already count towards that, on whichever topics they were
  // made.
  claim every at in 0..result.size {
    every since in 0..=@floor.record().size {
      had = @floor.record()[since..]
      to_come = result[..at].count(place => place.turn.kind == :reply)
      is_one_chain = every turn in had { turn.kind != :point }
      if @is_consistent() and result[at].turn.hand.kind == :point and is_one_chain {
        to_come == 0 or had.count(turn => turn.kind == :reply) + to_come <= @plan.reply_limit
      }
    }
  } by {
    replies_ahead_are_few(
      result,
      @floor.hands_on(@floor.topic),
      @floor.record(),
      since,
      @plan.reply_limit,
      at,
      at,
    )
  }

  queue(@floor, @plan.reply_limit)
}

// The queue, and then the hands that are parked for the topics still to come.
pub fn Meeting.places_ahead(self) -> List<Place> {
  claim result.starts_with(@queue())
  claim is_queue_through(result, @floor, @plan.topics_after(@floor.topic), @plan.reply_limit)

  queue_through(@floor, @plan.topics_after(@floor.topic), @plan.reply_limit)
}

// Minutes never change the order of hands: a meeting that differs only in them has the same lists.
pub proof fn minutes_keep_the_order(meeting: Meeting, other: Meeting) {
  require identical(other.floor, meeting.floor)
  require Plan { ..other.plan, topic_minutes: meeting.plan.topic_minutes } == meeting.plan
  claim other.queue() == meeting.queue() and other.places_ahead() == meeting.places_ahead()
  claim other.left_behind() == meeting.left_behind()
}

// The hands on earlier topics, in the agenda's order and then the order raised.
pub fn Meeting.left_behind(self) -> List<Hand> {
  claim result == @plan.topics_before(@floor.topic).flat_map(topic => @floor.hands_on(topic))

  earlier = @plan.topics_before(@floor.topic)
  earlier.flat_map(topic => @floor.hands.filter(hand => hand.topic == topic))
}

// Whether this is an earlier topic, with a hand that the current one has room for.
pub fn Meeting.can_bring(self, topic: Text) -> Bool {
  claim result == any hand in @left_behind() {
    hand.topic == topic and not @floor.has_hand(hand.person, hand.kind, @floor.topic)
  }

  @plan.topics_before(@floor.topic).has(topic)
    and @floor.hands.any(hand => hand.topic == topic and @floor.has_room_for(hand))
}

proof fn is_among_hands_on(hand: Hand, floor: Floor, topics: [Text]) {
  require floor.hands.has(hand)
  claim topics.flat_map(topic => floor.hands_on(topic)).count(it => it == hand)
    == topics.count(topic => topic == hand.topic)

  prove floor.hands.count(it => it == hand) == 1

  last = topics.last() else return
  prove floor.hands_on(last).count(it => it == hand) == Int(hand.topic == last)
  is_among_hands_on(hand, floor, topics[..topics.size - 1])
}

// Every hand that's up is listed exactly once: queued, parked or left behind.
pub proof fn lists_each_hand_once(meeting: Meeting, hand: Hand) {
  require meeting.is_consistent() and meeting.floor.hands.has(hand)
  require every j, topic in meeting.plan.topics { not meeting.plan.topics[..j].has(topic) }
  claim meeting.places_ahead().count(place => place.turn.hand == hand)
      + meeting.left_behind().count(it => it == hand)
    == 1

  earlier = meeting.plan.topics_before(meeting.floor.topic)
  later = meeting.plan.topics_after(meeting.floor.topic)
  prove meeting.plan.topics.count(topic => topic == hand.topic) == 1
  is_among_hands_on(hand, meeting.floor, earlier)
  has_place_on_its_topic(
    hand,
    meeting.places_ahead(),
    meeting.floor,
    later,
    meeting.plan.reply_limit,
  )
}

pub fn Meeting.tallies(self, now: Seconds) -> List<Tally> {
  // Everyone has a line, which counts the turn that's going on, and the hands on every topic.
  claim result.size == @plan.people.size
  claim every i, line in result {
    is_tally_of(line, @plan.people[i], @floor.speeches(now), @floor.hands)
  }

  speeches = @floor.speeches(now)
  @plan.people.map(person => tally(person, speeches, @floor.hands))
}

pub fn Meeting.time_used(self, topic: Text, now: Seconds) -> Seconds {
  claim result == range_list(0, now).count(second => @topic_at(second) == topic)

  seconds_on(topic, @visits, @floor.topic, now)
}

// The tap that pauses the clock if it's running, and starts it if not.
pub fn Meeting.clock_tap(self) -> Tap {
  if @clock.is_running() { :stop_clock } else { :run_clock }
}

// The tap that Next makes, if there's anything for it to do. It isn't given the time itself, so
// that the page needn't work out the queue again every second.
pub fn Meeting.next_tap(self, is_time_up: Bool) -> Tap? {
  spec later = @plan.topics_after(@floor.topic)
  spec waiting = @floor.hands.filter(hand => hand.topic == @floor.topic or later.has(hand.topic))
  spec must_move_on = is_time_up and not later.is_empty()

  // A pair get no reply past their limit while a third person waits, here or on a later topic.
  claim if result is some(:call(hand)) {
    not overlooks_someone(hand, waiting, @floor.record(), @plan.reply_limit)
  }

  // It has something to offer whenever anyone is waiting, or the topic has to give way.
  claim (result is none) == (waiting.is_empty() and not must_move_on)

  // No procedural question is passed over, whatever the time.
  claim if any hand in @floor.hands { hand.kind == :procedure } {
    result is some(:call(hand)) and hand.kind == :procedure
  }

  // It's the first hand, unless there's none, or time is up and it's no question, or it's a pair's,
  // held while a third person is parked.
  claim result == match @queue().first() {
    none if must_move_on => some(Tap.move_to(later[0]))
    some(first) if must_move_on and first.turn.hand.kind != :procedure =>
      some(Tap.move_to(later[0]))
    none => if waiting.is_empty() { none } else { some(Tap.move_to(later[0])) }
    some(first) => {
      parked = @floor.hands.filter(hand => later.has(hand.topic))
      gives_way = first.standing == :pair_held
        and has_third_person(parked, @floor.record(), @plan.reply_limit)
      some(if gives_way { Tap.move_to(later[0]) } else { Tap.call(first.turn.hand) })
    }
  }

  to_come = @plan.topics_after(@floor.topic)
  places = @queue()
  is_question_first = places.first()?.turn.hand.kind == Kind.procedure
  if is_time_up and not to_come.is_empty() and not is_question_first { return :move_to(to_come[0]) }

  parked = @floor.hands.filter(hand => to_come.has(hand.topic))
  if places.first() is some(first) {
    gives_way = first.standing == :pair_held
      and is_third_person_among(parked, @floor.turns(), @plan.reply_limit)
    if not gives_way { return :call(first.turn.hand) }
  }

  if parked.is_empty() { none } else { :move_to(to_come[0]) }
}

pub fn Meeting.apply(edit self, tap: Tap, now: Moment) {
  spec before = old self
  spec time = before.clock.elapsed(now)
  spec is_open = not before.is_over and before.is_consistent()

  claim if is_open and tap is :name(person) and before.plan.people.has(person) {
    effects.taps_name(before, self, person, now)
  }

  claim if is_open and tap is :toggle(person, kind, topic) and before.plan.people.has(person) {
    can_be_up = topic == before.floor.topic or (kind == :point and before.plan.topics.has(topic))
    if can_be_up { effects.toggles(before, self, person, kind, topic, now) }
  }

  claim if is_open and tap is :call(hand) and before.floor.hands_on(before.floor.topic).has(hand) {
    effects.calls(before.floor, @floor, hand, time)
  }

  claim if is_open and tap is :lower(hand) { effects.lowers(before.floor, @floor, hand) }
  claim if is_open and tap is :finish | :close { effects.finishes(before.floor, @floor, time) }
  claim if tap is not :name(_) | :call(_) | :finish | :close {
    effects.keeps_speeches(before.floor, @floor)
  }

  claim if tap is :move_to(_) | :replan(_) | :run_clock | :stop_clock | :reopen {
    effects.keeps_hands(before.floor, @floor)
  }

  claim if is_open and tap is :bring(topic) { effects.brings(before, @floor, topic) }

  // Bringing costs nobody their place or their turn, and no topic any of its time.
  claim if tap is :bring(_) {
    @floor.hands.map(it => (it.person, it.number, it.raised_at))
        == before.floor.hands.map(it => (it.person, it.number, it.raised_at))
      and @floor.speaker == before.floor.speaker
      and @floor.topic == before.floor.topic
      and (@plan, @clock, @visits) == (before.plan, before.clock, before.visits)
  }

  claim if is_open { effects.steers(before, self, tap) }
  claim if before.is_over {
    identical(self, Meeting { ..before, is_over: tap != :reopen })
  }

  // Whatever is tapped in between, a name keeps its five seconds until it raises another hand.
  claim every hand: Hand {
    raises_another = tap == :name(hand.person) and @floor.hands.size > before.floor.hands.size
    if not raises_another and tap is not :bring(_) { @tapped_at(hand) == before.tapped_at(hand) }
  }

  // When hands are brought, the five seconds go with them.
  claim if tap is :bring(_) { effects.keeps_marking_time(before, self) }

  // No tap adds time to the clock, or takes any off.
  claim @clock.reading(now) == before.clock.reading(now)

  claim effects.keeps_topic_time(before, self, time)
  claim effects.loses_no_hand(before.floor, @floor, tap)

  if @is_over and tap is not :reopen { return }

  match tap {
    :name(person) => @tap_name(person, now)
    :toggle(person, kind, topic) => @toggle(person, kind, topic, now)
    :call(hand) => @call(hand, now)
    :lower(hand) => @floor.lower(hand.number)
    :finish => @floor.finish(@clock.elapsed(now))
    :move_to(topic) => @move_to(topic, now)
    :bring(topic) => @bring(topic)
    :run_clock => @clock.start(now)
    :stop_clock => @clock.stop(now)
    :replan(plan) => @replan(plan, now)
    :close => @close(now)
    :reopen => @is_over = false
  }
}

fn Meeting.tap_name(edit self, person: Text, now: Moment) {
  claim if old @is_consistent() and @plan.people.has(person) {
    effects.taps_name(old self, self, person, now)
  }

  claim effects.loses_no_hand(old @floor, @floor, :name(person))

  if @floor.is_speaking(person) { return @floor.finish(@clock.elapsed(now)) }
  if @queue().first_where(it => it.turn.hand.person == person) is some(place) {
    return @call(place.turn.hand, now)
  }

  topic = copy @floor.topic
  @raise(person, :point, topic, now)
  hand = @floor.find_hand(person, :point, topic) else return
  @tapped[person] = Unmarked { hand, raised: now }
}

fn Meeting.toggle(edit self, person: Text, kind: Kind, topic: Text, now: Moment) {
  if @floor.find_hand(person, kind, topic) is some(hand) {
    if hand.is_cut_off(@floor.turns()) {
      @floor.renew(hand.number)
    } else {
      @floor.lower(hand.number)
    }

    return
  }

  if @hand_to_mark(person, now) is some(hand) and @plan.topics.has(topic) {
    return @floor.mark(hand.number, kind, topic)
  }

  @raise(person, kind, topic, now)
}

// A hand that's been called, lowered or marked is no longer on the floor as it's noted here.
fn Meeting.hand_to_mark(self, person: Text, now: Moment) -> Hand? {
  it = try @tapped.get(person)
  if 0s <= now - it.raised < marking_time and @floor.hands.has(it.hand) { it.hand } else { none }
}

fn Meeting.raise(edit self, person: Text, kind: Kind, topic: Text, now: Moment) {
  if not @plan.people.has(person) or not @plan.topics.has(topic) { return }
  @floor.raise(person, kind, topic, @clock.elapsed(now))
}

// The clock starts too, so that a speech isn't lost because the chair forgot it.
fn Meeting.call(edit self, hand: Hand, now: Moment) {
  claim if old @floor.hands.has(hand) and hand.topic == @floor.topic {
    effects.calls(old @floor, @floor, hand, old @clock.elapsed(now))
  }

  @clock.start(now)
  @floor.call(hand.number, @clock.elapsed(now))
}

fn Meeting.move_to(edit self, topic: Text, now: Moment) {
  if topic == @floor.topic or not @plan.topics.has(topic) { return }
  end_visit(edit @visits, @floor.topic, @clock.elapsed(now))
  @floor.move_to(topic)
}

fn Meeting.bring(edit self, topic: Text) {
  claim effects.keeps_marking_time(old self, self)

  if not @can_bring(topic) { return }
  @tapped = tapped_once_brought(@tapped, @floor, topic)
  @floor.bring(topic)
}

// An unmarked hand keeps its five seconds. The rest are forgotten, or one that was parked would
// pass for unmarked if it were brought back to the topic where it rose.
fn tapped_once_brought(
  tapped: Map<Text, Unmarked>,
  floor: Floor,
  topic: Text,
) -> Map<Text, Unmarked> {
  claim every name: Text {
    result.get(name) == match tapped.get(name) {
      some(it) if floor.hands.has(it.hand) =>
        some(Unmarked { ..it, hand: floor.once_brought(it.hand, topic) })
      else => none
    }
  }

  var kept = Map<Text, Unmarked>()
  for name, it in tapped {
    if floor.hands.has(it.hand) {
      kept[name] = Unmarked { ..it, hand: floor.once_brought(it.hand, topic) }
    }
  }

  kept
}

fn Meeting.close(edit self, now: Moment) {
  @clock.stop(now)
  @floor.finish(@clock.elapsed(now))
  @is_over = true
}

// A person or a topic that this plan leaves out, though a hand or a turn belongs to them.
pub fn Meeting.missing_from(self, plan: Plan) -> Text? {
  claim (result is none) == @fits_in(plan.people, plan.agenda())

  for hand in @floor.hands + @floor.turns().map(turn => turn.hand) {
    if not plan.people.has(hand.person) { return hand.person }
    if not plan.agenda().has(hand.topic) { return hand.topic }
  }

  none
}

fn Meeting.replan(edit self, plan: Plan, now: Moment) {
  if @missing_from(plan) is not none { return }
  topics = plan.agenda()
  follower = @plan.topics_after(@floor.topic).first_where(topic => topics.has(topic))
  @plan = Plan { ..plan, topics }
  if not topics.has(@floor.topic) { @move_to(follower else topics[topics.size - 1], now) }
}
