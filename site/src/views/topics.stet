// The agenda as a row of tabs. Choosing one moves the meeting to that topic.
import widgets/tabs
import ../rules/meeting { Meeting }
import ../state

pub view Topics(meeting: Meeting, children: view()) {
  <tabs.Tabs
    id="topics"
    aria-label="Topic being discussed"
    items={meeting.plan.topics}
    selected={meeting.floor.topic}
    on.select={state.tap(:move_to(value))}
  >
    view label(topic) {
      raised = meeting.floor.hands.count(hand => hand.topic == topic)
      <span>{topic}</span>
      if raised > 0 {
        <span class="badge">{raised.with_noun("hand", "hands")}</span>
      }
    }
  </tabs.Tabs>
  <tabs.Panel id="topics" style.padding="0.625rem 0 0">children()</tabs.Panel>
}
