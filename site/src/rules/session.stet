// The meeting together with its earlier versions, so that any tap can be taken back.
import extra/undo
import ./captions { caption_for }
import ./meeting { Meeting, Tap }

// There's no meeting while one is being set up. The caption says what led to this version.
pub data Version { meeting: Meeting?, caption: Text = "" }

pub type Session { pub readonly current: Version, history: undo.History<Version> }
  claim @history.max_steps > 0

pub fn Session.new(meeting: Meeting?) -> Session {
  Session { current: Version { meeting }, history: undo.History<Version>.new(max_steps: 500) }
}

pub fn Session.can_undo(self) -> Bool { @history.can_undo() }
pub fn Session.can_redo(self) -> Bool { @history.can_redo() }
pub fn Session.undo(edit self) { @history.undo(edit @current) }
pub fn Session.redo(edit self) { @history.redo(edit @current) }

pub fn Session.advance(edit self, take next: Version) {
  @history.record(replace(edit @current, next))
}

// Returns false if the tap changed nothing, which leaves nothing to undo.
pub fn Session.tap(edit self, tap: Tap, now: Moment) -> ignorable Bool {
  before = @current.meeting else return false
  var after = copy before
  after.apply(tap, now)
  if after == before { return false }
  @advance(Version { caption: caption_for(tap, before, after), meeting: after })
  true
}

// Undoing a tap restores the whole meeting, and so the exact queue, which depends on nothing else.
// This is only here to be proved.
pub fn undo_restores(take session: Session, tap: Tap, now: Moment) -> Bool {
  claim result

  before = copy session.current
  if session.tap(tap, now) { session.undo() }
  session.current == before
}
