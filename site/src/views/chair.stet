// The screen that the chair works from.
import ../rules/meeting { Meeting }
import ../state
import ./people { People }
import ./queue_list { QueueList }
import ./speaker { SpeakerCard }
import ./timeline { Timeline }
import ./top_bar { TopBar }
import ./topics { Topics }

pub view Chair(meeting: Meeting) {
  <main>
    <TopBar meeting={meeting}>
      <button class="outlined" on.click={state.tap(:close)}>"End meeting"</button>
    </TopBar>
    <Timeline meeting={meeting} slots={state.slots}/>
    <div class="desk">
      <div class="speaker"><SpeakerCard meeting={meeting}/></div>
      <div class="people"><Topics meeting={meeting}><People meeting={meeting}/></Topics></div>
      <div class="waiting"><QueueList meeting={meeting}/></div>
    </div>
  </main>
}
