// The screen that the chair works from.
import ../rules/meeting { Meeting }
import ./people { People }
import ./queue_list { QueueList }

pub view Chair(meeting: Meeting) {
  <main>
    <h1>{meeting.plan.heading()}</h1>
    <div class="desk">
      <div class="people"><People meeting={meeting}/></div>
      <div class="waiting"><QueueList/></div>
    </div>
  </main>
}
