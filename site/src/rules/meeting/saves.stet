// How a meeting is saved, and how those that earlier versions of the page saved are opened.
part of meeting

pub Meeting is Json {
  version = 3
  fn upgrade(take old: MeetingV2) -> Meeting {
    var marking = Marking()
    for _, it in old.tapped {
      if old.floor.hands.has(it.hand) { marking.start(it.hand, it.raised) }
    }

    Meeting {
      plan: old.plan,
      floor: old.floor,
      clock: old.clock,
      is_over: old.is_over,
      marking,
      visits: old.visits,
    }
  }
}

// These versions kept a copy of a hand as it rose. It was unmarked so long as the two were equal.
data Unmarked { hand: Hand, raised: Moment }

data MeetingV2 {
  plan: Plan,
  floor: Floor,
  clock: Stopwatch,
  is_over: Bool = false,
  tapped: Map<Text, Unmarked> = Map(),
  visits: List<Visit> = [],
}

pub MeetingV2 is Json {
  version = 2
  fn upgrade(take old: MeetingV1) -> MeetingV2 {
    var tapped = Map<Text, Unmarked>()
    if old.unmarked is some(it) { tapped[it.hand.person] = it }
    MeetingV2 { plan: old.plan, floor: old.floor, clock: old.clock, is_over: old.is_over, tapped }
  }
}

// Only the last name to be tapped could be marked.
data MeetingV1 {
  plan: Plan,
  floor: Floor,
  clock: Stopwatch,
  is_over: Bool = false,
  unmarked: Unmarked? = none,
}

pub MeetingV1 is Json
