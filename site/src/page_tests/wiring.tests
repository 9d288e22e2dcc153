// The proofs stop at the rules. This makes the same moves on the page and on a bare Meeting, and
// checks that what the chair and the room see is what was proved.
import random
import test_tabs { BrowserTab, css, open_tab, wait }
import ../rules/forecast { forecast }
import ../rules/hands { Kind }
import ../rules/meeting { Meeting }
import ../rules/plan { Plan }
import ../rules/random_taps { Move, Person, Topic, small_plan, tap_for }
import ../rules/topic_time { is_time_up, time_left }
import ../words { minutes_and_seconds, reason_for, wait_for }
import ./helpers/readings { places, topic_clock }
import ./helpers/steps { add_topics, fill_in, move_to, save_setting, tap_names }

with test_tabs

fn open_plan(plan: Plan) -> BrowserTab {
  tab = fill_in(plan.people.join(", "))
  tab.type("Minutes in all", "{plan.minutes}")
  add_topics(tab, plan.topics)
  for topic, minutes in plan.topic_minutes { tab.type("Minutes for {topic}", "{minutes}") }

  tab.click("Open the floor")
  tab
}

fn toggle_point(tab: BrowserTab, person: Str, topic: Str, here: Str) {
  tab.click("Park: {person}")
  tab.click(if topic == here { "New point on this topic" } else { "Park for “{topic}”" })
}

// Returns false if the page has no control for the move, or it isn't tried here.
fn make(move: Move, tab: BrowserTab, meeting: Meeting) -> Bool {
  here = meeting.floor.topic
  next = meeting.next_tap(is_time_up(meeting, meeting.clock.elapsed(Clock.now())))
  match move {
    :name(person) => tap_names(tab, person.name)
    :mark(person, :reply) => tab.click("Reply: {person.name}")
    :mark(person, :procedure) => tab.click("Procedure: {person.name}")
    :mark(person, :point) => toggle_point(tab, person.name, here, here)
    :park(person, topic) => toggle_point(tab, person.name, topic.name, here)
    :call_next if next is none => return false
    :lower_next if meeting.queue().is_empty() => return false
    :call_next => tab.press("n")
    :lower_next => {
      hand = meeting.queue()[0].turn.hand
      tab.click("Lower {hand.person}'s {hand.kind.label.lower_ascii()}")
    }
    :finish => tab.press("f")
    :move_to(topic) => move_to(tab, topic.name)
    :bring(topic) if not meeting.can_bring(topic.name) => return false
    :bring(topic) => tab.click("Bring here: {topic.name}")
    :pause | :resume => if meeting.clock.is_running() == (move == :pause) { tab.press("p") }
    :drop(_) => return false
    :limit_replies(limit) => { save_setting(tab, "Replies in a row", "{limit}") }
  }

  true
}

fn expect_shown(meeting: Meeting, now: Moment, chair: BrowserTab, room: BrowserTab) {
  queue = meeting.queue()
  lines = queue.map(place => "{place.turn.hand.person}: {reason_for(place, meeting.floor)}")
  elapsed = meeting.clock.elapsed(now)
  slots = forecast(meeting, meeting.places_ahead(), elapsed)
  waits = slots.map(slot => wait_for(slot, elapsed))
  speaker = meeting.floor.speaker?.turn.hand.person else "The floor is open"
  next = match meeting.next_tap(is_time_up(meeting, elapsed)) {
    some(:call(hand)) => "Next: {hand.person}"
    some(:move_to(topic)) => "Next topic: {topic}"
    else => if meeting.floor.hands.is_empty() {
      "Nobody is waiting"
    } else {
      "Nobody on this topic"
    }
  }

  replying = meeting.floor.hands.filter(hand => {
    hand.kind == :reply
      and hand.topic == meeting.floor.topic
      and not meeting.floor.has_cut_off(hand)
  })

  expect chair.texts(css(".tile:has(.mark.kind-reply[aria-pressed=true]) b"))
    == replying.map(hand => hand.person).sorted()
  expect places(chair) == lines and chair.texts(css(".wait")) == waits
  expect chair.texts(css(".parked b")) == slots[queue.size..].map(it => it.place.turn.hand.person)
  expect chair.texts(css(".left b")) == meeting.left_behind().map(hand => hand.person)
  expect chair.texts(css(".now h2, button.next")) == [speaker, next]

  shown = min(queue.size, 5)
  expect places(room) == lines[..shown] and room.texts(css(".wait")) == waits[..shown]
  expect room.texts(css("h1, .now h2")) == [meeting.floor.topic, speaker]

  time = time_left(meeting, elapsed).map(left => {
    side = if left < 0 { "over" } else { "left" }
    "{meeting.floor.topic}: {minutes_and_seconds(left.abs())} {side}"
  })

  for tab in [chair, room] { expect topic_clock(tab) == (time else "") }
}

// This goes by the hands that are up, and not by what the rules make of them.
fn expect_nobody_hidden(meeting: Meeting, chair: BrowserTab) {
  raised = meeting.floor.hands.map(hand => hand.person)
  expect chair.texts(css(".waiting li b")).sorted() == raised.sorted()

  for words in ["The queue is empty", "Nobody is waiting", "No hands are up."] {
    expect chair.has_text(css("main"), words) == raised.is_empty()
  }

  if chair.is_visible("Everyone will fit") { expect chair.count(css(".wait")) == raised.size }
}

// Each move is made on each topic, in a shuffled order.
fn shuffled_moves(seed: u64) -> List<Move> {
  var deck: List<Move> = [
    :lower_next, :finish, :pause, :resume, :limit_replies(1), :limit_replies(2),
  ]
  for person in Person.all {
    deck += [Move.call_next, :name(person), :park(person, :roof), :mark(person, :reply)]
    deck += Kind.all.map(kind => Move.mark(person, kind))
  }

  var moves = List<Move>(), dice = random.new(seed)
  for topic in Topic.all {
    dice.shuffle(edit deck)
    moves.push(:move_to(topic))
    moves.extend(deck)
  }

  // At the end, Next runs through what was left on the first topic, and on into the second. There,
  // a point cuts off a reply, which is renewed.
  moves += [Move.move_to(:rent)] + List.filled(10, Move.call_next)
  moves += [Move.finish, :mark(:ana, :reply), :name(:bo), :name(:bo), :mark(:ana, :reply)]

  // Then some hands are left on the first topic, brought to the second, and heard there.
  moves += [Move.move_to(:rent), :mark(:cy, :point), :mark(:di, :reply), :mark(:ana, :reply)]
  moves + [Move.move_to(:roof), :bring(:rent), :call_next, :call_next]
}

// This is one long meeting, since opening the page for each of many generated ones takes minutes.
test "through a long meeting, the chair and the room see the rules' queue and forecast" {
  set_time_limit(120s)
  room = open_tab("/?view=room")
  chair = open_plan(small_plan)
  var meeting = Meeting(small_plan), reasons = Set<Text>()
  var has_moved_on = false, has_renewed = false, has_left_behind = false, has_brought = false
  for move in shuffled_moves(6) {
    if not make(move, chair, meeting) { continue }
    tap = tap_for(move, meeting, now: meeting.clock.elapsed(Clock.now()))
    meeting.apply(tap, Clock.now())
    wait(2s)
    expect_shown(meeting, Clock.now(), chair, room)
    expect_nobody_hidden(meeting, chair)
    for place in meeting.queue() { reasons.add(reason_for(place, meeting.floor)) }
    if move == :call_next and tap is :move_to(_) { has_moved_on = true }
    if chair.has_text(css(".caption"), "renewed") { has_renewed = true }
    if chair.has_text(css(".caption"), "Brought") { has_brought = true }
    if not meeting.left_behind().is_empty() { has_left_behind = true }
  }

  // The seed was picked so that every reason comes up, and each of these.
  expect reasons.size == 8
  expect has_moved_on and has_renewed and has_left_behind and has_brought
}

test "through a timed meeting, they see the rules' time left, forecast and Next" {
  set_time_limit(120s)
  var plan = small_plan
  plan.set_minutes("rent", 1)
  room = open_tab("/?view=room")
  chair = open_plan(plan)
  var meeting = Meeting(plan), has_run_out = false
  for move in shuffled_moves(6) {
    if not make(move, chair, meeting) { continue }
    elapsed = meeting.clock.elapsed(Clock.now())
    tap = tap_for(move, meeting, now: elapsed)
    if move == :call_next and tap != tap_for(move, meeting, now: 0) { has_run_out = true }
    meeting.apply(tap, Clock.now())
    wait(4s)
    expect_shown(meeting, Clock.now(), chair, room)
  }

  expect has_run_out
}
