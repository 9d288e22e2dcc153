// The meeting's name and clock, and the controls that aren't about one person.
import icons { Icon }
import ../rules/meeting { Meeting }
import ../state
import ../words { minutes_and_seconds }

pub view TopBar(meeting: Meeting, children: view()) {
  <header>
    <div class="heading">
      <h1>{meeting.plan.heading()}</h1>
      <TopicTimeLeft topic={meeting.floor.topic}/>
    </div>
    <div class="timing">
      <TimeLeft meeting={meeting}/>
      label = if meeting.clock.is_running() { "Pause the clock" } else { "Start the clock" }
      <button
        class="outlined icon"
        aria-label={label}
        data-tip={label}
        on.click={state.tap(meeting.clock_tap())}
      >
        <Icon name={if meeting.clock.is_running() { icons.pause } else { icons.play }}/>
      </button>
    </div>
    <div class="tools">
      <small class="caption" role="status"><span>{state.caption}</span></small>
      <button class="outlined" disabled={not state.can_undo} on.click={state.undo()}>
        <Icon name={icons.undo_2}/>"Undo"
      </button>
      <button
        class="ghost icon"
        aria-label="Redo"
        data-tip="Redo"
        disabled={not state.can_redo}
        on.click={state.redo()}
      >
        <Icon name={icons.redo_2}/>
      </button>
      children()
    </div>
  </header>
}

pub view TimeLeft(meeting: Meeting) {
  live left = meeting.plan.seconds() - state.elapsed

  <p role="timer" class.over={@left < 0}>
    <b>{minutes_and_seconds(@left.abs())}</b>
    if @left < 0 { " over" } else { " left" }
    if state.elapsed > 0 and not meeting.clock.is_running() { ", paused" }
  </p>
}

pub view TopicTimeLeft(topic: Text) {
  if state.topic_time_left is some(left) {
    <p class="topic-time" class.over={left < 0}>
      <span>{topic}</span>
      ": "
      <b>{minutes_and_seconds(left.abs())}</b>
      if left < 0 { " over" } else { " left" }
    </p>
  }
}
