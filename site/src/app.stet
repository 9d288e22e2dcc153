import router
import site
import widgets/dialog
import widgets/toasts
import widgets/tooltips
import ./state
import ./views/chair { Chair }
import ./views/report { Report }
import ./views/room { Room }
import ./views/setup { Setup }

const config = site.Config { base: "./" }

live is_room_display = router.query("view") == "room"

view Page() {
  match state.meeting {
    _ if @is_room_display => <Room/>
    none => <Setup/>
    some(meeting) if meeting.is_over => <Report meeting={meeting}/>
    some(meeting) => <Chair meeting={meeting}/>
  }
  <dialog.ConfirmDialog/>
  <toasts.ToastList/>
  <tooltips.Tooltips/>
}
