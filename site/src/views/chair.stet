// The screen that the chair works from.
import ../rules/meeting { Meeting }

pub view Chair(meeting: Meeting) {
  <main>
    <h1>{meeting.plan.heading()}</h1>
  </main>
}
