// The parts of a form for a segment, whether it's a whole one or a part of a split.
import editing { Draft }
import ../../share/trail { Directions, Distance, Rise }
import ./layout { Field }
import ./wording

pub view FigureFields(
  edit distance: Draft<Distance>,
  edit climb: Draft<Rise>,
  edit descent: Draft<Rise>,
) {
  <div class="fields">
    <Field label="Distance in meters" inputmode="numeric" value={edit @distance} required/>
    <Field label="Climb in meters" inputmode="numeric" value={edit @climb} required/>
    <Field label="Descent in meters" inputmode="numeric" value={edit @descent} required/>
  </div>
}

// Measured figures seldom agree to the meter, so one that's well out is only pointed at.
const allowed_height_error = 10

pub view HeightHint(gain: Int, climb: Int?, descent: Int?) {
  live is_out =
    climb is some(up) and descent is some(down) and (up - down - gain).abs() > allowed_height_error

  <p class={if @is_out { "alert warning" } else { "muted" }} role="status">
    if gain == 0 {
      "Both ends are at the same height, so the climb and the descent should be equal."
    } else if gain > 0 {
      "It ends {wording.height(gain)} higher, so the climb should be that much more than the descent."
    } else {
      "It ends {wording.height(-gain)} lower, so the descent should be that much more than the climb."
    }
  </p>
}

// `from` and `to` are what the segment's ends are called.
pub view DirectionFields(
  from: Str,
  to: Str,
  edit there: Draft<Directions>,
  edit back: Draft<Directions>,
) {
  <div>
    <label>"Directions to {to}" <textarea value={edit @there} required></textarea></label>
  </div>
  <div>
    <label>"Directions back to {from}" <textarea value={edit @back} required></textarea></label>
  </div>
}
