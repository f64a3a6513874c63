// An editor builds a route by choosing where to go next, so it can't have a gap.
import icons { Icon }
import ../../share/atlas { Atlas }
import ../../share/route { leg_from }
import ../../share/walk { Leg }
import ./grades { GradeBadge }
import ./wording

pub fn ways_on(atlas: Atlas, junction: Str) -> List<Leg> {
  legs = atlas.segments.map((id, segment) => leg_from(junction, id, segment)).filter_map(leg => leg)
  legs.sorted_by(leg => Text(atlas.segment(leg.segment).name))
}

// The chain's legs, as far as they join up. They may not, if the start has been changed or another
// editor has moved a segment.
pub fn legs_so_far(atlas: Atlas, start: Str, chain: [Text]) -> List<Leg> {
  for size in reverse 1..=chain.size {
    if route.follow(start, chain[..size], atlas.segments) is some(legs) { return legs }
  }

  []
}

// `on.cut` is given the number of legs to keep.
pub view ChosenLegs(atlas: Atlas, legs: List<Leg>, on.cut: Size) {
  <ol class="list chosen-legs">
    for i, leg in legs key i {
      name = atlas.segment(leg.segment).name
      <li>
        <span class="stop">"{i + 2}"</span>
        <div>
          {atlas.junction_name(leg.to)}<small>"By {name} · {wording.distance(leg.distance)}"</small>
        </div>
        <GradeBadge grade={leg.grade}/>
        <button
          type="button"
          class="ghost icon small"
          aria-label="Remove stop {i + 2} and those after it"
          title="Remove this stop and those after it"
          on.click={on.cut(i)}
        >
          <Icon name={icons.x}/>
        </button>
      </li>
    }
  </ol>
}

pub view WaysOn(atlas: Atlas, junction: Text, on.choose: Text) {
  live legs = ways_on(atlas, junction)

  <div class="ways-on" role="group" aria-label="Where next">
    <p class="muted">
      if @legs.is_empty() {
        "No segment ends at {atlas.junction_name(junction)} yet."
      } else {
        "Where next from {atlas.junction_name(junction)}? Choose here or on the map."
      }
    </p>
    for leg in @legs key leg.segment {
      name = atlas.segment(leg.segment).name
      <button
        type="button"
        class="plain"
        aria-label="Take {name}"
        on.click={on.choose(leg.segment)}
      >
        <Icon name={icons.plus}/>
        <span>
          <b>{name}</b>
          " to {atlas.junction_name(leg.to)}"
          <small class="muted">{wording.figures(leg)}</small>
        </span>
        <GradeBadge grade={leg.grade}/>
      </button>
    }
  </div>
}
