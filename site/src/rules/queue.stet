// The queue as the chair sees it: each hand in its place, with the reason that it's there.
import ./fairness { is_fair, kind_taken }
import ./floor { Floor }
import ./hands { Turn }
import ./order { ReplyLimit, Standing, play_out, standing }

pub data Place { turn: Turn, standing: Standing }

// The queue for one topic, if it's taken up after the turns in `past`.
fn line_up(floor: Floor, topic: Str, past: [Turn], reply_limit: ReplyLimit) -> List<Place> {
  spec turns = result.map(place => place.turn)
  claim is_permutation(
    turns.map(turn => turn.hand),
    floor.hands.filter(hand => hand.topic == topic),
  )
  claim every i, turn in turns { turn.kind == kind_taken(turn.hand, past + turns[..i]) }
  claim every j in 0..turns.size {
    every i in 0..j {
      is_fair(past + turns[..i], turns[i].hand, turns[j].hand, reply_limit)
    }
  }

  all = play_out(past, floor.hands.filter(hand => hand.topic == topic), reply_limit)
  List.filled_by(all.size - past.size, i => {
    turn = all[past.size + i]
    Place { turn, standing: standing(turn.hand, all[..past.size + i], reply_limit) }
  })
}

pub fn queue(floor: Floor, reply_limit: ReplyLimit) -> List<Place> {
  spec turns = result.map(place => place.turn)
  spec past = floor.finished.map(speech => speech.turn)
    + (if floor.speaker is some(speaker) { [speaker.turn] } else { [] })

  // Each hand for this topic has one place, and a parked hand has none.
  claim is_permutation(
    turns.map(turn => turn.hand),
    floor.hands.filter(hand => hand.topic == floor.topic),
  )

  // Each hand is taken as what it was raised for, unless it's a reply that's been cut off by then.
  claim every i, turn in turns { turn.kind == kind_taken(turn.hand, past + turns[..i]) }

  // Each place is fair to everyone behind it, once those in front have spoken.
  claim every j in 0..turns.size {
    every i in 0..j {
      is_fair(past + turns[..i], turns[i].hand, turns[j].hand, reply_limit)
    }
  }

  line_up(floor, floor.topic, floor.turns(), reply_limit)
}

// The queue, followed by the hands that are parked for each of these topics.
pub fn queue_through(floor: Floor, later_topics: [Text], reply_limit: ReplyLimit) -> List<Place> {
  claim result.starts_with(queue(floor, reply_limit))

  var places = queue(floor, reply_limit)
  for topic in later_topics {
    past = floor.turns() + places.map(place => place.turn)
    places.append(line_up(floor, topic, past, reply_limit))
  }

  places
}
