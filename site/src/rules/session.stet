// The meeting together with its earlier versions, so that any tap can be taken back.
import extra/undo
import ./captions { caption_for }
import ./meeting { Meeting, Tap }

// There's no meeting while one is being set up. The caption says what led to this version.
pub data Version { meeting: Meeting?, caption: Text = "" }

pub type Session { pub readonly current: Version, history: undo.History<Version> }
  claim @history.max_steps > 0

pub fn Session.new(meeting: Meeting?) -> Session {
  claim result.current.meeting == meeting and not result.can_undo() and not result.can_redo()

  Session { current: Version { meeting }, history: undo.History<Version>.new(max_steps: 500) }
}

pub fn Session.can_undo(self) -> Bool { @history.can_undo() }
pub fn Session.can_redo(self) -> Bool { @history.can_redo() }
pub fn Session.undo(edit self) { @history.undo(edit @current) }
pub fn Session.redo(edit self) { @history.redo(edit @current) }

pub fn Session.advance(edit self, take next: Version) {
  @history.record(replace(edit @current, next))
}

// Returns false if the tap changed nothing, which leaves nothing to undo.
pub fn Session.tap(edit self, tap: Tap, now: Moment) -> ignorable Bool {
  claim if old @current.meeting is some(meeting) { @current.meeting == applied(meeting, tap, now) }
  claim result == (@current.meeting != old @current.meeting)
  claim if result { @can_undo() and not @can_redo() } else { identical(self, old self) }

  before = @current.meeting else return false
  var after = copy before
  after.apply(tap, now)
  if after == before { return false }
  @advance(Version { caption: caption_for(tap, before, after), meeting: after })
  true
}

// This and the rest of the file are only here for proofs.
fn applied(take meeting: Meeting, tap: Tap, now: Moment) -> Meeting {
  meeting.apply(tap, now)
  meeting
}

// Undoing a tap restores the whole meeting, and so the exact queue, which depends on nothing else.
pub fn undo_restores(take session: Session, tap: Tap, now: Moment) -> Bool {
  claim result

  before = copy session.current
  if session.tap(tap, now) { session.undo() }
  session.current == before
}

// Makes any run of taps, and then undoes them, last first. Each Undo brings back the meeting as it
// was before that tap. Returns false if the history filled up on the way.
pub fn undo_retraces(edit session: Session, taps: [(Tap, Moment)]) -> ProofOnly<Bool> {
  claim if result {
    identical(session.current, old session.current)
      and identical(without_redo(session.history), without_redo(old session.history))
  }

  (tap, now) = taps.first() else return proof_only(true)
  had_room = has_room(session.history, session.current)
  is_step = session.tap(tap, now)
  rest_had_room = undo_retraces(edit session, taps[1..])
  if is_step { session.undo() }
  proof_only(had_room and rest_had_room)
}

// It doesn't fill up before it has 500 steps.
pub fn has_room_for_500(meeting: Meeting?, steps: [Version]) -> ProofOnly<Bool> {
  claim if steps.size < 500 { result }

  var session = Session(meeting)
  for step in steps { session.advance(step) }
  has_room(session.history, session.current)
}

// Presses Undo any number of times, and Redo as often. Each Redo brings back what that Undo took.
pub fn redo_retraces(edit session: Session, presses: Size) {
  claim identical(session, old session)

  if presses == 0 or not session.can_undo() { return }
  session.undo()
  redo_retraces(edit session, presses - 1)
  if session.can_redo() { session.redo() }
}

// Whether another step would forget none. A History's steps are private, so a proof can't count
// them, and has to ask by trying.
fn has_room(history: undo.History<Version>, take version: Version) -> ProofOnly<Bool> {
  var tried = copy history
  tried.record(version)
  tried.undo(edit version)
  (kept, had) = (without_redo(tried), without_redo(history))
  proof_only(identical(kept, had))
}

// The same steps to undo, with none to redo.
fn without_redo(take history: undo.History<Version>) -> undo.History<Version> {
  var latest = Version { meeting: none }
  if history.undo(edit latest) { history.record(latest) } else { history.clear() }
  history
}
