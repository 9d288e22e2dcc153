// Chairing from the keyboard: a few shortcuts, and a palette that finds a person by name.
import widgets/shortcuts { Command }
import ../rules/floor { Floor }
import ../rules/hands { Kind }
import ../rules/meeting { Meeting, Tap }
import ../state
import ./palette { Entry }

pub type Action = tap(Tap) | undo | redo | find

// Undo and Redo lead from one screen to another, so they work on them all.
const history_commands: List<Command<Action>> = [
  Command { id: Action.undo, label: "Undo", keys: "mod+z" },
  Command { id: Action.redo, label: "Redo", keys: "mod+shift+z" },
]

var listener = shortcuts.Listener()
var shows_palette = false

live commands = match state.meeting {
  some(meeting) if not meeting.is_over => meeting_commands(meeting) + history_commands
  else => history_commands
}

live entries = @commands.map(command => Entry { command }) + match state.meeting {
  some(meeting) if not meeting.is_over => hand_entries(meeting)
  else => []
}

fn meeting_commands(meeting: Meeting) -> List<Command<Action>> {
  var listed = List<Command<Action>>()
  if state.next_tap is some(tap) {
    label = if tap is :move_to(_) { "Go to the next topic" } else { "Start the next speaker" }
    listed.push(Command { id: :tap(tap), label, keys: "n" })
  }

  listed + [
    Command { id: Action.tap(:finish), label: "Finish this turn", keys: "f" },
    Command { id: Action.tap(meeting.clock_tap()), label: "Pause or start the clock", keys: "p" },
    Command { id: Action.find, label: "Find a name", keys: "/" },
  ]
}

fn hand_entries(meeting: Meeting) -> List<Entry> {
  meeting.plan.people.flat_map(person => Kind.all.flat_map(kind => {
    // The palette looks for what's typed as one phrase, so "cy r" is enough to find Cy's reply.
    choices_for(person, kind, meeting.floor).map(((tap, deed)) => {
      command = Command { id: Action.tap(tap), label: "{person} {kind.noun}: {deed}" }
      Entry { command, person }
    })
  }))
}

// What can be done about one kind of hand of this person's. Enter does the first.
fn choices_for(person: Text, kind: Kind, floor: Floor) -> List<(Tap, Text)> {
  toggle = Tap.toggle(person, kind, floor.topic)
  hand = floor.find_hand(person, kind, floor.topic) else return [(toggle, "raise a hand")]
  start: (Tap, Text) = (:call(hand), "start speaking")
  if hand.is_cut_off(floor.turns()) { return [(toggle, "renew the hand"), start] }
  if kind == :reply { [start, (toggle, "lower the hand")] } else { [start] }
}

fn run(chosen: Action) {
  match chosen {
    :tap(tap) => state.tap(tap)
    :undo => state.undo()
    :redo => state.redo()
    :find => open_palette()
  }
}

pub fn open_palette() { @shows_palette = true }

pub fn press(key: KeyEvent) {
  // A key that's held down mustn't run through the whole queue.
  if @listener.press(key, @commands) is some(chosen) and not key.repeat { run(chosen) }
}

pub view Palette() {
  if @shows_palette {
    <palette.Palette entries={@entries} on.run={run(value)} on.close={@shows_palette = false}/>
  }
}
