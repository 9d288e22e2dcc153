import site
import widgets/tooltips
import ./state
import ./views/chair { Chair }
import ./views/setup { Setup }

const config = site.Config { base: "./" }

view Page() {
  match state.meeting {
    none => <Setup/>
    some(meeting) => <Chair meeting={meeting}/>
  }
  <tooltips.Tooltips/>
}
