// The screen that the chair works from.
import icons { Icon }
import ../rules/meeting { Meeting }
import ../state
import ./keyboard
import ./people { People }
import ./queue_list { QueueList }
import ./settings { Settings }
import ./speaker { SpeakerCard }
import ./timeline { Timeline }
import ./top_bar { TopBar }
import ./topics { Topics }

pub view Chair(meeting: Meeting) {
  var shows_settings = false

  // A phone has room for the names or the queue, and not both.
  var shows_queue = false

  <main>
    <TopBar meeting={meeting}>
      <button
        class="ghost icon wide-only"
        aria-label="Keyboard"
        data-tip="Find a name, or see the shortcuts"
        data-tip-keys="/"
        on.click={keyboard.open_palette()}
      >
        <Icon name={icons.keyboard}/>
      </button>
      <button
        class="ghost icon"
        aria-label="Settings"
        data-tip="People, topics and time"
        on.click={@shows_settings = true}
      >
        <Icon name={icons.sliders_horizontal}/>
      </button>
      <a
        class="button ghost icon wide-only"
        href="?view=room"
        target="_blank"
        aria-label="Show the room"
        data-tip="Open a display for the projector"
      >
        <Icon name={icons.presentation}/>
      </a>
      <button class="outlined" on.click={state.tap(:close)}>"End meeting"</button>
    </TopBar>
    <Timeline meeting={meeting} slots={state.slots} periods={state.periods}/>
    <div class="desk" class.shows-queue={@shows_queue}>
      <div class="speaker">
        <SpeakerCard meeting={meeting}/>
        <div class="segmented" role="group" aria-label="Show">
          <button aria-pressed={not @shows_queue} on.click={@shows_queue = false}>"Names"</button>
          <button aria-pressed={@shows_queue} on.click={@shows_queue = true}>
            if state.queue.is_empty() and state.is_any_hand_up {
              "Queue (0 on this topic)"
            } else {
              "Queue ({state.queue.size})"
            }
          </button>
        </div>
      </div>
      <div class="people"><Topics meeting={meeting}><People meeting={meeting}/></Topics></div>
      <div class="waiting"><QueueList meeting={meeting}/></div>
    </div>
    if @shows_settings {
      <Settings meeting={meeting} on.close={@shows_settings = false}/>
    }
  </main>
}
