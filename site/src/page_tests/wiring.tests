// The proofs stop at the rules. This makes the same moves on the page and on a bare Meeting, and
// checks that what the chair and the room see is what was proved.
import random
import test_tabs { BrowserTab, css, open_tab, wait }
import ../rules/forecast { forecast }
import ../rules/hands { Kind }
import ../rules/meeting { Meeting, Tap }
import ../rules/next { next_tap }
import ../rules/plan { Plan }
import ../rules/random_taps { Move, Person, Topic, small_plan, tap_for }
import ../rules/topic_time { is_time_up, time_left }
import ../words { minutes_and_seconds, reason_for, wait_for }
import ./helpers/readings { places, topic_clock }
import ./helpers/steps { add_topics, fill_in, move_to, save_setting, tap_names }

with test_tabs

fn open_plan(plan: Plan) -> BrowserTab {
  tab = fill_in(plan.people.join(", "))
  tab.type("Minutes in all", "{plan.minutes}")
  add_topics(tab, plan.topics)
  for topic, minutes in plan.topic_minutes { tab.type("Minutes for {topic}", "{minutes}") }

  tab.click("Open the floor")
  tab
}

fn toggle_point(tab: BrowserTab, person: Str, topic: Str, here: Str) {
  tab.click("Park: {person}")
  tab.click(if topic == here { "New point on this topic" } else { "Park for “{topic}”" })
}

// Returns false if the page has no control for the move, or it isn't tried here.
fn make(move: Move, tab: BrowserTab, meeting: Meeting) -> Bool {
  here = meeting.floor.topic
  next = next_tap(meeting, is_time_up(meeting, meeting.clock.elapsed(Clock.now())))
  match move {
    :name(person) => tap_names(tab, person.name)
    :mark(person, :reply) => tab.click("Reply: {person.name}")
    :mark(person, :procedure) => tab.click("Procedure: {person.name}")
    :mark(person, :point) => toggle_point(tab, person.name, here, here)
    :park(person, topic) => toggle_point(tab, person.name, topic.name, here)
    :call_next if next is none => return false
    :lower_next if meeting.queue().is_empty() => return false
    :call_next => tab.press("n")
    :lower_next => {
      hand = meeting.queue()[0].turn.hand
      tab.click("Lower {hand.person}'s {hand.kind.label.lower_ascii()}")
    }
    :finish => tab.press("f")
    :move_to(topic) => move_to(tab, topic.name)
    :bring(topic) if not meeting.can_bring(topic.name) => return false
    :bring(topic) => tab.click("Bring here: {topic.name}")
    :pause | :resume => if meeting.clock.is_running() == (move == :pause) { tab.press("p") }
    :drop(_) => return false
    :limit_replies(limit) => { save_setting(tab, "Replies in a row", "{limit}") }
  }

  true
}

fn expect_shown(meeting: Meeting, now: Moment, chair: BrowserTab, room: BrowserTab) {
  queue = meeting.queue()
  lines = queue.map(place => "{place.turn.hand.person}: {reason_for(place, meeting.floor)}")
  elapsed = meeting.clock.elapsed(now)
  slots = forecast(meeting, meeting.places_ahead(), elapsed)
  waits = slots.map(slot => wait_for(slot, elapsed))
  speaker = meeting.floor.speaker?.turn.hand.person else "The floor is open"
  next = match next_tap(meeting, is_time_up(meeting, elapsed)) {
    some(:call(hand)) => "Next: {hand.person}"
    some(:move_to(topic)) => "Next topic: {topic}"
    else => if meeting.floor.hands.is_empty() {
      "Nobody is waiting"
    } else {
      "Nobody on this topic"
    }
  }

  replying = meeting.floor.hands.filter(hand => {
    hand.kind == :reply
      and hand.topic == meeting.floor.topic
      and not hand.is_cut_off(meeting.floor.turns())
  })

  expect chair.texts(css(".tile:has(.mark.kind-reply[aria-pressed=true]) b"))
    == replying.map(hand => hand.person).sorted()
  expect places(chair) == lines and chair.texts(css(".wait")) == waits
  expect chair.texts(css(".parked b")) == slots[queue.size..].map(it => it.place.turn.hand.person)
  expect chair.texts(css(".left b")) == meeting.left_behind().map(hand => hand.person)
  expect chair.texts(css(".now h2, button.next")) == [speaker, next]

  shown = min(queue.size, 5)
  expect places(room) == lines[..shown] and room.texts(css(".wait")) == waits[..shown]
  expect room.texts(css("h1, .now h2")) == [meeting.floor.topic, speaker]

  time = time_left(meeting, elapsed).map(left => {
    side = if left < 0 { "over" } else { "left" }
    "{meeting.floor.topic}: {minutes_and_seconds(left.abs())} {side}"
  })

  for tab in [chair, room] { expect topic_clock(tab) == (time else "") }
}

// This goes by the hands that are up, and not by what the rules make of them.
fn expect_nobody_hidden(meeting: Meeting, chair: BrowserTab) {
  raised = meeting.floor.hands.map(hand => hand.person)
  expect chair.texts(css(".waiting li b")).sorted() == raised.sorted()

  for words in ["The queue is empty", "Nobody is waiting", "No hands are up."] {
    expect chair.has_text(css("main"), words) == raised.is_empty()
  }

  if chair.is_visible("Everyone will fit") { expect chair.count(css(".wait")) == raised.size }
}

// The parts of one long meeting, since opening the page for each of many generated ones takes
// minutes. For something that the shuffle doesn't bring about, add a scene.
type Scene = shuffle | moving_on | renewing | bringing

fn Scene.moves(self) -> List<Move> {
  match self {
    :shuffle => shuffled_moves()
    :moving_on => [Move.move_to(:rent)] + List.filled(10, Move.call_next)
    :renewing => [:finish, :mark(:ana, :reply), :name(:bo), :name(:bo), :mark(:ana, :reply)]
    :bringing => [
      :move_to(:rent), :mark(:cy, :point), :mark(:di, :reply), :mark(:ana, :reply), :move_to(:roof),
      :bring(:rent), :call_next, :call_next,
    ]
  }
}

// Each move is made on each topic. The seed was picked so that every reason comes up.
fn shuffled_moves() -> List<Move> {
  var deck: List<Move> = [
    :lower_next, :finish, :pause, :resume, :limit_replies(1), :limit_replies(2),
  ]
  for person in Person.all {
    deck += [Move.call_next, :name(person), :park(person, :roof), :mark(person, :reply)]
    deck += Kind.all.map(kind => Move.mark(person, kind))
  }

  var moves = List<Move>(), dice = random.new(6)
  for topic in Topic.all {
    dice.shuffle(edit deck)
    moves.push(:move_to(topic))
    moves.extend(deck)
  }

  moves
}

// A move that was made, with the meeting on each side of it and the words that Undo then had.
data Step { scene: Scene, move: Move, tap: Tap, before: Meeting, after: Meeting, caption: Text }

// Whether this step brought about what its scene is there for.
fn Step.makes_its_scene(self) -> Bool {
  match @scene {
    :shuffle => not @after.left_behind().is_empty()
    :moving_on => @move == :call_next and @tap is :move_to(_)
    :renewing => @caption.contains("renewed")
    :bringing => @caption.contains("Brought")
  }
}

// Plays every scene, and compares both screens with the rules this long after each move.
fn play(plan: Plan, gap: Duration) -> List<Step> {
  room = open_tab("/?view=room")
  chair = open_plan(plan)
  var meeting = Meeting(plan), steps = List<Step>()
  for scene in Scene.all {
    for move in scene.moves() {
      if not make(move, chair, meeting) { continue }
      before = copy meeting
      tap = tap_for(move, meeting, now: meeting.clock.elapsed(Clock.now()))
      meeting.apply(tap, Clock.now())
      wait(gap)
      expect_shown(meeting, Clock.now(), chair, room)

      // Once a topic's time is up, Next offers another even if nobody is waiting.
      if not plan.is_timed() { expect_nobody_hidden(meeting, chair) }
      caption = chair.texts(css(".caption")).join(" ")
      steps.push(Step { scene, move, tap, before, after: meeting, caption })
    }
  }

  steps
}

test "through a long meeting, the chair and the room see the rules' queue and forecast" {
  set_time_limit(120s)
  steps = play(small_plan, 2s)
  for scene in Scene.all {
    expect steps.any(it => it.scene == scene and it.makes_its_scene())
  }

  reasons = steps.flat_map(it => it.after.queue().map(place => reason_for(place, it.after.floor)))
  expect Set.of(reasons).size == 8
}

test "through a timed meeting, they see the rules' time left, forecast and Next" {
  set_time_limit(120s)
  var plan = small_plan
  plan.set_minutes("rent", 1)
  steps = play(plan, 4s)

  // At some point, Next offered what it did only because the topic's time was up.
  expect steps.any(it => it.move == :call_next and it.tap != tap_for(it.move, it.before, now: 0))
}
