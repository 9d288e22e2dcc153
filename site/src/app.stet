import router
import site
import widgets/dialog
import widgets/toasts
import widgets/tooltips
import ./state
import ./views/chair { Chair }
import ./views/keyboard
import ./views/report { Report }
import ./views/room { Room }
import ./views/setup { Setup }

const config = site.Config { base: "./" }

live is_room_display = router.query("view") == "room"

view Page() {
  <div on.keydown={if not @is_room_display { keyboard.press(event) }}>
    if @is_room_display { <Room/> } else { <ChairsScreen/> }
    <keyboard.Palette/>
    <dialog.ConfirmDialog/>
    <toasts.ToastList/>
    <tooltips.Tooltips/>
  </div>
}

view ChairsScreen() {
  live is_over = state.meeting?.is_over

  task start_at_top {
    restart on @is_over

    Window.scroll("html", 0, 0)
  }

  match state.meeting {
    none => <Setup/>
    some(meeting) if meeting.is_over => <Report meeting={meeting}/>
    some(meeting) => <Chair meeting={meeting}/>
  }
}
