// A tile for each person. The tiles never move, so the chair's finger learns where everyone is.
import icons { Icon }
import widgets/menus
import ../rules/floor { Floor }
import ../rules/hands { Kind }
import ../rules/meeting { Meeting }
import ../rules/tally { Tally }
import ../state
import ../words { minutes_and_seconds }
import ./kinds { KindIcon }

pub view People(meeting: Meeting) {
  <ul aria-label="People">
    for tally in state.tallies {
      <Tile tally={tally} floor={meeting.floor} topics={meeting.plan.topics}/>
    }
  </ul>
}

view Tile(tally: Tally, floor: Floor, topics: List<Text>) {
  live position = state.queue.find_where(place => place.turn.hand.person == tally.person)
  live kind = state.queue.first_where(place => place.turn.hand.person == tally.person)?.turn.kind
    else Kind.point
  live is_speaking = floor.is_speaking(tally.person)
  live deed = if @is_speaking {
    "finish"
  } else if @position is none {
    "raise a new point"
  } else {
    "start speaking"
  }

  <li
    class="tile kind-{@kind.name}"
    class.raised={@position is not none}
    class.speaking={@is_speaking}
  >
    <button
      class="plain name"
      aria-label="{tally.person}: {@deed}"
      on.click={state.tap(:name(tally.person))}
    >
      <b>{tally.person}</b>
      <small>
        if @is_speaking {
          "Speaking now"
        } else if tally.outcome == :spoke {
          "Spoke for {minutes_and_seconds(tally.seconds)}"
        } else {
          <i></i> "Not heard yet"
        }
      </small>
      if @position is some(at) { <span class="position">"{at + 1}"</span> }
    </button>
    <div class="marks">
      <Mark person={tally.person} kind={:reply} label="Reply" floor={floor}/>
      <Mark person={tally.person} kind={:procedure} label="Procedure" floor={floor}/>
      <TopicMenu person={tally.person} floor={floor} topics={topics}/>
    </div>
  </li>
}

view Mark(person: Text, kind: Kind, label: Str, floor: Floor) {
  <button
    class="plain mark kind-{kind.name}"
    aria-label="{label}: {person}"
    aria-pressed={
      floor.find_hand(person, kind, floor.topic) is some(hand)
        and not hand.is_cut_off(floor.turns())
    }
    on.click={state.tap(:toggle(person, kind, floor.topic))}
  >
    <KindIcon kind={kind}/>
    {label}
  </button>
}

// The current topic is here too, for someone who's speaking or already has a reply up.
view TopicMenu(person: Text, floor: Floor, topics: List<Text>) {
  // That hand may be parked or left behind.
  live has_hand_elsewhere =
    floor.hands.any(hand => hand.person == person and hand.topic != floor.topic)

  <menus.Menu class="plain mark" aria-label="Park: {person}" data-tip="Park a point for a topic">
    view label() {
      <span class="park" class.filled={@has_hand_elsewhere}><Icon name={icons.bookmark}/></span>
    }
    for topic in topics {
      <menus.CheckboxItem
        checked={floor.find_hand(person, :point, topic) is not none}
        on.click={
          state.tap(:toggle(person, :point, topic))
          menus.close_menu()
        }
      >
        if topic == floor.topic { "New point on this topic" } else { "Park for “{topic}”" }
      </menus.CheckboxItem>
    }
  </menus.Menu>
}
