// What each of the chair's taps does to a meeting.
part of meeting

pub type Tap =
  | name(Text)  // Raises this person's hand, or else starts their turn, or else ends it.
  | toggle(person: Text, kind: Kind, topic: Text)
  | call(Hand)
  | lower(Hand)
  | finish
  | move_to(Text)
  | bring(Text)  // Brings the hands left on this earlier topic to the current one.
  | run_clock
  | stop_clock
  | replan(Plan)
  | close
  | reopen

// The tap that pauses the clock if it's running, and starts it if not.
pub fn Meeting.clock_tap(self) -> Tap {
  if @clock.is_running() { :stop_clock } else { :run_clock }
}

pub fn Meeting.apply(edit self, tap: Tap, now: Moment) {
  spec before = old self
  claim if before.is_over {
    identical(self, Meeting { ..before, is_over: tap != :reopen })
  }

  claim if not before.is_over { effects.changes_floor(before, self, tap, now) }
  claim if not before.is_over and before.is_consistent() { effects.steers(before, self, tap) }

  // Whatever the tap, nobody loses a speech, a hand, their five seconds or any time.
  claim tap is :name(_) | :call(_) | :finish | :close
    or effects.keeps_speeches(before.floor, @floor)
  claim effects.loses_no_hand(before.floor, @floor, tap)
  claim effects.keeps_marking_time(before, self, tap)
  claim effects.keeps_topic_time(before, self, before.clock.elapsed(now))
  claim @clock.reading(now) == before.clock.reading(now)

  if @is_over and tap is not :reopen { return }

  match tap {
    :name(person) => @tap_name(person, now)
    :toggle(person, kind, topic) => @toggle(person, kind, topic, now)
    :call(hand) => @call(hand, now)
    :lower(hand) => @floor.lower(hand.number)
    :finish => @floor.finish(@clock.elapsed(now))
    :move_to(topic) => @move_to(topic, now)
    :bring(topic) => if @can_bring(topic) { @floor.bring(topic) }
    :run_clock => @clock.start(now)
    :stop_clock => @clock.stop(now)
    :replan(plan) => @replan(plan, now)
    :close => @close(now)
    :reopen => @is_over = false
  }
}

fn Meeting.tap_name(edit self, person: Text, now: Moment) {
  claim if old @is_consistent() and @plan.people.has(person) {
    effects.taps_name(old self, self, person, now)
  }

  claim effects.loses_no_hand(old @floor, @floor, :name(person))

  if @floor.is_speaking(person) { return @floor.finish(@clock.elapsed(now)) }
  if @queue().first_where(it => it.turn.hand.person == person) is some(place) {
    return @call(place.turn.hand, now)
  }

  topic = copy @floor.topic
  @raise(person, :point, topic, now)
  hand = @floor.find_hand(person, :point, topic) else return
  @marking.start(hand, now)
}

fn Meeting.toggle(edit self, person: Text, kind: Kind, topic: Text, now: Moment) {
  if @floor.find_hand(person, kind, topic) is some(hand) {
    if hand.is_cut_off(@floor.turns()) {
      @floor.renew(hand.number)
    } else {
      @floor.lower(hand.number)
    }

    return
  }

  if not @plan.topics.has(topic) or not @floor.can_be_up(kind, topic) { return }
  if @marking.hand_to_mark(person, @floor.hands, now) is some(hand) {
    @floor.mark(hand.number, kind, topic)
    @marking.end(hand)
  } else {
    @raise(person, kind, topic, now)
  }
}

fn Meeting.raise(edit self, person: Text, kind: Kind, topic: Text, now: Moment) {
  if not @plan.people.has(person) or not @plan.topics.has(topic) { return }
  @floor.raise(person, kind, topic, @clock.elapsed(now))
}

// The clock starts too, so that a speech isn't lost because the chair forgot it.
fn Meeting.call(edit self, hand: Hand, now: Moment) {
  claim if old @floor.hands.has(hand) and hand.topic == @floor.topic {
    effects.calls(old @floor, @floor, hand, old @clock.elapsed(now))
  }

  @clock.start(now)
  @floor.call(hand.number, @clock.elapsed(now))
}

fn Meeting.move_to(edit self, topic: Text, now: Moment) {
  if topic == @floor.topic or not @plan.topics.has(topic) { return }
  end_visit(edit @visits, @floor.topic, @clock.elapsed(now))
  @floor.move_to(topic)
}

fn Meeting.close(edit self, now: Moment) {
  @clock.stop(now)
  @floor.finish(@clock.elapsed(now))
  @is_over = true
}

fn Meeting.replan(edit self, plan: Plan, now: Moment) {
  if @missing_from(plan) is not none { return }
  topics = plan.agenda()
  follower = @plan.topics_after(@floor.topic).first_where(topic => topics.has(topic))
  @plan = Plan { ..plan, topics }
  if not topics.has(@floor.topic) { @move_to(follower else topics[topics.size - 1], now) }
}
