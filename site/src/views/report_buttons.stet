// What the chair can do with a finished meeting.
import browser
import icons { Icon }
import widgets/dialog
import widgets/toasts
import ../report_export
import ../rules/meeting { Meeting }
import ../rules/topic_time { TopicTime }
import ../sample { is_disposable, is_sample }
import ../state

pub view ReportButtons(meeting: Meeting, topics: List<TopicTime>) {
  <div class="row screen-only">
    if state.can_undo {
      <button class="ghost" on.click={state.undo()}><Icon name={icons.undo_2}/>"Undo"</button>
    }
    <button class="ghost" on.click={state.tap(:reopen)}><Icon name={icons.play}/>"Reopen"</button>
    <button class="outlined" on.click={copy_report(meeting.plan.heading(), topics)}>
      <Icon name={icons.copy_icon}/>"Copy"
    </button>
    <button class="outlined" on.click={download()}><Icon name={icons.download}/>"CSV"</button>
    <button
      class="primary"
      on.click={
        if is_disposable(meeting) { state.start_again() } else { ask_to_start_again(meeting) }
      }
    >
      "New meeting"
    </button>
  </div>
}

action ask_to_start_again(ended: Meeting) {
  skip if running

  detail = if is_sample(ended) {
    "This sample will be gone, and so will your changes to it."
  } else {
    "This report will be gone. The names and the settings are kept."
  }

  agreed = await dialog.confirm("Start a new meeting?", detail: detail, accept: "Start again")
  if not agreed { return }
  if state.meeting == ended {
    state.start_again()
  } else {
    toasts.show("The meeting has changed in another tab, so nothing was erased here.")
  }
}

action copy_report(heading: Text, topics: List<TopicTime>) {
  skip if running

  if await Clipboard.write(report_export.as_text(heading, state.tallies, topics)) {
    toasts.show("Copied, ready to paste into the minutes.", kind: :success)
  } else {
    toasts.show("This browser wouldn't copy it. Try CSV instead.", kind: :error)
  }
}

fn download() {
  Files.download(File([report_export.as_spreadsheet(state.tallies)], "speaking-time.csv"))
}
