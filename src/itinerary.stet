// Puts a plan into words and figures.
import ../share/atlas { Atlas }
import ../share/profile { Point }
import ../share/walk { Detour, Leg, Plan, Totals, totals }

// `so_far` is the distance from the start to the end of this leg.
pub data Step { leg: Leg, name: Text, directions: Text, to: Text, to_height: Int, so_far: Int }

// `via` is empty if part of the route is left out. `added` is in meters, and may be negative.
pub data DetourNote { from: Text, to: Text, via: List<Text>, added: Int }

// `missed` names the route's junctions that this walk doesn't get to.
pub data Itinerary {
  start: Text,
  start_height: Int,
  steps: List<Step>,
  totals: Totals,
  profile: List<Point>,
  detours: List<DetourNote>,
  missed: List<Text>,
}

pub fn of(plan: Plan, atlas: Atlas) -> Itinerary {
  start = atlas.junction(plan.legs[0].from)
  Itinerary {
    start: start.name,
    start_height: start.height,
    steps: steps(plan.legs, atlas),
    totals: totals(plan.legs),
    profile: profile.of(plan.legs, atlas),
    detours: plan.detours.map(detour => note(detour, atlas)),
    missed: missed(plan, atlas),
  }
}

fn steps(legs: [Leg], atlas: Atlas) -> List<Step> {
  claim result.size == legs.size and every i in 0..legs.size { result[i].leg == legs[i] }

  var found = List<Step>(), so_far = 0
  for done, leg in legs {
    invariant found.size == done and every i in 0..done { found[i].leg == legs[i] }

    (segment, to) = (atlas.segment(leg.segment), atlas.junction(leg.to))
    so_far += leg.distance
    found.push(Step {
      leg,
      name: segment.name,
      directions: if leg.is_backward { segment.directions_back } else { segment.directions },
      to: to.name,
      to_height: to.height,
      so_far,
    })
  }

  found
}

fn note(detour: Detour, atlas: Atlas) -> DetourNote {
  replaces = detour.replaces
  DetourNote {
    from: atlas.junction_name(replaces[0].from),
    to: atlas.junction_name(replaces[replaces.size - 1].to),
    via: detour.legs.map(leg => Text(atlas.segment(leg.segment).name)),
    added: detour.added(),
  }
}

pub fn missed(plan: Plan, atlas: Atlas) -> List<Text> {
  passed = Set.of(plan.legs.flat_map(leg => [Text(leg.from), Text(leg.to)]))
  replaced = plan.detours.flat_map(detour => detour.replaces.map(leg => Text(leg.to)))
  Set.of(replaced).keys().filter(id => not passed.has(id)).map(id => atlas.junction_name(id))
}
