// What the page knows, and the only ways to change it.
import json { Json }
import locale
import storage
import ./rules/forecast { forecast, timetable }
import ./rules/meeting { Meeting, Tap }
import ./rules/next
import ./rules/next_form { next_form }
import ./rules/plan { Plan }
import ./rules/session { Session, Version }
import ./rules/stopwatch { Stopwatch }
import ./rules/tally { Tally }
import ./rules/topic_time { is_time_up, time_left }
import ./sample { is_sample }

data Saved { meeting: Meeting? = none }
Saved is Json { is_saved = true }

// Another tab's change clears the history, or Undo here would erase what was done there.
live saved = storage.slot("meeting", Saved {}, area: :unsent, on.outside_change: load())
live saved_draft = storage.slot("draft", Plan {})

var session = Session(@saved.value.meeting)
var now = Clock.now()

pub live meeting = @session.current.meeting
pub live caption = @session.current.caption
pub live can_undo = @session.can_undo()
pub live can_redo = @session.can_redo()
pub live is_save_unreadable = @saved.is_unreadable
pub live draft = @saved_draft.value

live clock = @meeting?.clock else Stopwatch()
pub live elapsed = @clock.elapsed(@now)
pub live topic_time_left = if @meeting is some(it) { time_left(it, @elapsed) } else { none }
pub live queue = @meeting?.queue() else []
live is_topic_time_up = @meeting is some(it) and is_time_up(it, @elapsed)
pub live next_tap = if @meeting is some(it) { next.next_tap(it, @is_topic_time_up) } else { none }
pub live left_behind = @meeting?.left_behind() else []
pub live is_any_hand_up = @meeting is some(it) and not it.floor.hands.is_empty()
pub live tallies = by_name(@meeting?.tallies(@elapsed) else [])

// The order only changes at a tap, so it's kept apart from the times, which change every second.
live places_ahead = @meeting?.places_ahead() else []
pub live slots = @meeting.map(it => forecast(it, @places_ahead, @elapsed)) else []
pub live periods = @meeting.map(it => timetable(it, @elapsed)) else []

task keep_time {
  run while @clock.is_running()
  restart on @clock

  loop {
    @now = Clock.now()
    await sleep(@clock.until_next_second(@now))
  }
}

fn by_name(take tallies: List<Tally>) -> List<Tally> {
  locale.sort_by(edit tallies, tally => tally.person)
  tallies
}

fn load() { @session = Session(@saved.value.meeting) }

fn save() {
  @now = Clock.now()
  @saved.set(Saved { meeting: @meeting })
}

pub fn keep_draft(plan: Plan) { @saved_draft.set(plan) }

pub fn open(opened: Meeting) {
  @session.advance(Version { meeting: opened, caption: "Opened the meeting" })
  save()
}

// Goes back to the first screen, with this meeting's plan filled in.
pub fn start_again() {
  if @meeting is some(ended) and not is_sample(ended) { keep_draft(next_form(ended.plan, @draft)) }

  @session = Session(none)
  save()
}

pub fn tap(tapped: Tap) {
  if @session.tap(tapped, Clock.now()) { save() }
}

// This is for buttons in the queue, where a double click's second half would hit the next person.
pub fn click(pointer: PointerEvent, tapped: Tap) {
  if pointer.click_count != 2 { tap(tapped) }
}

pub fn undo() {
  @session.undo()
  save()
}

pub fn redo() {
  @session.redo()
  save()
}
