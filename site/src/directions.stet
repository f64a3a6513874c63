// A walk's junctions in order, with the directions from each one to the next.
import icons { Icon }
import ../../src/itinerary { Itinerary, Step }
import ./grades { GradeBadge }
import ./wording

pub view Directions(itinerary: Itinerary) {
  <ol class="directions">
    <li>
      <Stop
        number={1}
        name={itinerary.start}
        height={itinerary.start_height}
        so_far={0}
        is_sight={itinerary.starts_at_a_sight}
      />
    </li>
    for i, step in itinerary.steps key i {
      <li>
        <Stretch step={step}/>
        <Stop
          number={i + 2}
          name={step.to}
          height={step.to_height}
          so_far={step.so_far}
          is_sight={step.arrival is not :junction}
        />
        if step.arrival is :sight_to_turn_back_at {
          <p class="turn-back">
            <Icon name={icons.undo_2}/>"Turn back at {step.to}, and return along {step.name}."
          </p>
        }
      </li>
    }
  </ol>
}

view Stop(number: Int, name: Str, height: Int, so_far: Int, is_sight: Bool) {
  <div class="junction">
    <span class="stop" class.sight={is_sight}>"{number}"</span>
    <h3>{name}</h3>
    if is_sight {
      <span class="badge sight-badge"><Icon name={icons.star}/>"Sight"</span>
    }
    <small class="muted">
      "Height {wording.height(height)}"
      if so_far > 0 { " · {wording.distance(so_far)} walked" }
    </small>
  </div>
}

view Stretch(step: Step) {
  live leg = step.leg

  <div class="stretch" class.detour={@leg.is_detour}>
    <div class="row">
      <strong>{step.name}</strong>
      <GradeBadge grade={@leg.grade}/>
      if @leg.is_detour { <span class="badge warning">"Detour"</span> }
    </div>
    <p>{step.directions}</p>
    <small class="muted">{wording.figures(@leg)}</small>
  </div>
}
