// A screen keeps its last reply while it waits for the next, which with no signal may be for hours.
// It draws this for as long as that reply isn't for what the walker has chosen.
import icons { Icon }

// A reply that's quicker than this doesn't make the warning flash.
const patience = 700ms

pub view NotArrived(missing: Str, showing: Str) {
  var is_late = false

  task allow_for_a_quick_reply {
    await sleep(patience)
    @is_late = true
  }

  if @is_late {
    <div class="alert warning not-arrived" role="alert">
      <Icon name={icons.cloud_off}/>
      <div><p><strong>{missing}</strong></p><p>{showing}</p></div>
    </div>
  }
}
