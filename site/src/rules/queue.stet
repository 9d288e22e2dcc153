// The queue as the chair sees it: each hand in its place, with the reason that it's there.
import ./fairness { holds_only_for_others, is_queue_for }
import ./floor { Floor }
import ./hands { Hand, Turn }
import ./order { Standing, play_out, standing }
import ./ranges { ReplyLimit }

pub data Place { turn: Turn, standing: Standing }

// The queue for one topic, if it's taken up after the turns in `past`.
fn line_up(floor: Floor, topic: Str, past: [Turn], reply_limit: ReplyLimit) -> List<Place> {
  claim is_queue_for(result, floor.hands_on(topic), past, reply_limit)

  all = play_out(past, floor.hands.filter(hand => hand.topic == topic), reply_limit)
  hands = all[past.size..].map(turn => turn.hand)
  places = List.filled_by(all.size - past.size, i => {
    turn = all[past.size + i]
    Place { turn, standing: standing(turn.hand, hands[i..], all[..past.size + i], reply_limit) }
  })

  spec turns = places.map(place => place.turn)
  prove turns == all[past.size..]

  // What play_out claims of each turn is so of its place, which is counted from the queue's start.
  prove every i, hand in hands {
    holds_only_for_others(past + turns[..i], hand, hands[i..], reply_limit)
  } by {
    prove past + turns[..i] == all[..past.size + i]
    prove hands[i..] == all[past.size + i..].map(turn => turn.hand)
  }

  places
}

pub fn queue(floor: Floor, reply_limit: ReplyLimit) -> List<Place> {
  claim is_queue_for(result, floor.hands_on(floor.topic), floor.record(), reply_limit)

  line_up(floor, floor.topic, floor.turns(), reply_limit)
}

// Whether `places` is the current topic's queue, and then the queue that each of these topics would
// have once everyone in front had spoken.
pub spec fn is_queue_through(
  places: [Place],
  floor: Floor,
  later_topics: [Text],
  limit: Int,
) -> Bool {
  topic = later_topics.last()
    else return is_queue_for(places, floor.hands_on(floor.topic), floor.record(), limit)

  start = places.size - floor.hands_on(topic).size
  if start < 0 { return false }
  past = floor.record() + places[..start].map(place => place.turn)
  is_queue_for(places[start..], floor.hands_on(topic), past, limit)
    and is_queue_through(places[..start], floor, later_topics[..later_topics.size - 1], limit)
}

proof fn has_place_in_queue(
  hand: Hand,
  places: [Place],
  floor: Floor,
  topic: Str,
  past: [Turn],
  limit: Int,
) {
  require floor.hands.has(hand) and is_queue_for(places, floor.hands_on(topic), past, limit)
  claim places.count(place => place.turn.hand == hand) == Int(hand.topic == topic)

  prove floor.hands.count(it => it == hand) == 1
  prove places.map(place => place.turn).map(turn => turn.hand).count(it => it == hand)
    == Int(hand.topic == topic)
}

// A hand has one place for each time that its topic is taken up.
pub proof fn has_place_on_its_topic(
  hand: Hand,
  places: [Place],
  floor: Floor,
  later_topics: [Text],
  limit: Int,
) {
  require floor.hands.has(hand) and is_queue_through(places, floor, later_topics, limit)
  claim places.count(place => place.turn.hand == hand)
    == Int(hand.topic == floor.topic) + later_topics.count(topic => topic == hand.topic)

  topic = later_topics.last()
    else return has_place_in_queue(hand, places, floor, floor.topic, floor.record(), limit)

  start = places.size - floor.hands_on(topic).size
  past = floor.record() + places[..start].map(place => place.turn)
  has_place_in_queue(hand, places[start..], floor, topic, past, limit)
  has_place_on_its_topic(hand, places[..start], floor, later_topics[..later_topics.size - 1], limit)
}

// The queue, followed by the hands that are parked for each of these topics.
pub fn queue_through(floor: Floor, later_topics: [Text], reply_limit: ReplyLimit) -> List<Place> {
  claim result.starts_with(queue(floor, reply_limit))
  claim is_queue_through(result, floor, later_topics, reply_limit)

  var places = queue(floor, reply_limit)
  for done, topic in later_topics {
    invariant is_queue_through(places, floor, later_topics[..done], reply_limit)

    past = floor.turns() + places.map(place => place.turn)
    places.append(line_up(floor, topic, past, reply_limit))
  }

  places
}
