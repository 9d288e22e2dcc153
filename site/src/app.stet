import site
import widgets/dialog
import widgets/toasts
import widgets/tooltips
import ./state
import ./views/chair { Chair }
import ./views/report { Report }
import ./views/setup { Setup }

const config = site.Config { base: "./" }

view Page() {
  match state.meeting {
    none => <Setup/>
    some(meeting) if meeting.is_over => <Report meeting={meeting}/>
    some(meeting) => <Chair meeting={meeting}/>
  }
  <dialog.ConfirmDialog/>
  <toasts.ToastList/>
  <tooltips.Tooltips/>
}
