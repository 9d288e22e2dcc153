// Every hand that's up is in one of a meeting's lists: queued, parked or left behind.
part of meeting

pub fn Meeting.queue(self) -> List<Place> {
  // It's for the hands on this topic, after the turns so far, and under the chair's own limit.
  claim is_queue_for(result, @floor.hands_on(@floor.topic), @floor.record(), @plan.reply_limit)
  claim every place in result {
    @floor.hands.has(place.turn.hand) and place.turn.hand.topic == @floor.topic
  }

  claim every hand in @floor.hands {
    hand.topic != @floor.topic or any place in result { place.turn.hand == hand }
  }

  // Nobody with a new point waits behind more direct replies than the chair allows, counting those
  // that the latest point has had already, on whichever topics they were made.
  claim every at in 0..result.size {
    every since in 0..=@floor.record().size {
      had = @floor.record()[since..]
      to_come = result[..at].count(place => place.turn.kind == :reply)
      is_one_chain = every turn in had { turn.kind != :point }
      if @is_consistent() and result[at].turn.hand.kind == :point and is_one_chain {
        to_come == 0 or had.count(turn => turn.kind == :reply) + to_come <= @plan.reply_limit
      }
    }
  } by {
    replies_ahead_are_few(
      result,
      @floor.hands_on(@floor.topic),
      @floor.record(),
      since,
      @plan.reply_limit,
      at,
      at,
    )
  }

  queue(@floor, @plan.reply_limit)
}

// The queue, and then the hands that are parked for the topics still to come.
pub fn Meeting.places_ahead(self) -> List<Place> {
  claim result.starts_with(@queue())
  claim is_queue_through(result, @floor, @plan.topics_after(@floor.topic), @plan.reply_limit)

  queue_through(@floor, @plan.topics_after(@floor.topic), @plan.reply_limit)
}

// Minutes never change the order of hands: a meeting that differs only in them has the same lists.
pub proof fn minutes_keep_the_order(meeting: Meeting, other: Meeting) {
  require identical(other.floor, meeting.floor)
  require Plan { ..other.plan, topic_minutes: meeting.plan.topic_minutes } == meeting.plan
  claim other.queue() == meeting.queue() and other.places_ahead() == meeting.places_ahead()
  claim other.left_behind() == meeting.left_behind()
}

// The hands on earlier topics, in the agenda's order and then the order raised.
pub fn Meeting.left_behind(self) -> List<Hand> {
  claim result == @plan.topics_before(@floor.topic).flat_map(topic => @floor.hands_on(topic))

  earlier = @plan.topics_before(@floor.topic)
  earlier.flat_map(topic => @floor.hands.filter(hand => hand.topic == topic))
}

// Whether this is an earlier topic, with a hand that the current one has room for.
pub fn Meeting.can_bring(self, topic: Text) -> Bool {
  claim result == any hand in @left_behind() {
    hand.topic == topic and not @floor.has_hand(hand.person, hand.kind, @floor.topic)
  }

  @plan.topics_before(@floor.topic).has(topic)
    and @floor.hands.any(hand => hand.topic == topic and @floor.has_room_for(hand))
}

proof fn is_among_hands_on(hand: Hand, floor: Floor, topics: [Text]) {
  require floor.hands.has(hand)
  claim topics.flat_map(topic => floor.hands_on(topic)).count(it => it == hand)
    == topics.count(topic => topic == hand.topic)

  prove floor.hands.count(it => it == hand) == 1

  last = topics.last() else return
  prove floor.hands_on(last).count(it => it == hand) == Int(hand.topic == last)
  is_among_hands_on(hand, floor, topics[..topics.size - 1])
}

// Every hand that's up is listed exactly once: queued, parked or left behind.
pub proof fn lists_each_hand_once(meeting: Meeting, hand: Hand) {
  require meeting.is_consistent() and meeting.floor.hands.has(hand)
  require every j, topic in meeting.plan.topics { not meeting.plan.topics[..j].has(topic) }
  claim meeting.places_ahead().count(place => place.turn.hand == hand)
      + meeting.left_behind().count(it => it == hand)
    == 1

  earlier = meeting.plan.topics_before(meeting.floor.topic)
  later = meeting.plan.topics_after(meeting.floor.topic)
  prove meeting.plan.topics.count(topic => topic == hand.topic) == 1
  is_among_hands_on(hand, meeting.floor, earlier)
  has_place_on_its_topic(
    hand,
    meeting.places_ahead(),
    meeting.floor,
    later,
    meeting.plan.reply_limit,
  )
}
