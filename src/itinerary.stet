// Puts a plan into words and figures.
import json { Json }
import ../share/atlas { Atlas }
import ../share/profile { Point }
import ../share/trail { Junction, Segment }
import ../share/walk { Detour, Leg, Plan, Totals, totals }

// `so_far` is the distance from the start to the end of this leg, and `arrival` is what's there.
pub data Step {
  leg: Leg,
  name: Text,
  directions: Text,
  to: Text,
  to_height: Int,
  so_far: Int,
  arrival: Arrival,
}

// A walker turns back at a sight if they leave it by the segment that they came on.
pub type Arrival = junction | sight | sight_to_turn_back_at

// `via` is empty if part of the route is left out. `added` is in meters, and may be negative.
pub data DetourNote { from: Text, to: Text, via: List<Text>, added: Int }

// `missed_sight_names` has the route's sights that this walk doesn't get to, and `missed` names the
// other junctions.
pub data Itinerary {
  start: Text,
  start_height: Int,
  starts_at_a_sight: Bool,  // as it may in reverse
  steps: List<Step>,
  totals: Totals,
  profile: List<Point>,
  detours: List<DetourNote>,
  missed_sight_names: List<Text>,
  missed: List<Text>,
}

pub Itinerary is Json { missed_sight_names as "missed_sights" }

// Whether the totals, and each step's distance so far, are the sums of the steps.
pub spec fn Itinerary.adds_up(self) -> Bool {
  @totals.distance == @steps.sum(step => step.leg.distance)
    and @totals.climb == @steps.sum(step => step.leg.climb)
    and @totals.descent == @steps.sum(step => step.leg.descent)
    and every i in 0..@steps.size {
      @steps[i].so_far == @steps[..i + 1].sum(step => step.leg.distance)
    }
}

// Whether the step has the words and figures that were entered for the way that it's walked. This
// goes by the junction that it leaves, and not by `is_backward` as the code does.
pub spec fn Step.is_told_from(self, segment: Segment, to: Junction) -> Bool {
  @name == segment.name
    and @to == to.name
    and @to_height == to.height
    and @leg.distance == segment.distance
    and @leg.grade == segment.grade
    and if @leg.from == segment.from {
      @leg.to == segment.to
        and @directions == segment.directions
        and @leg.climb == segment.climb
        and @leg.descent == segment.descent
    } else {
      @leg.from == segment.to
        and @leg.to == segment.from
        and @directions == segment.directions_back
        and @leg.climb == segment.descent
        and @leg.descent == segment.climb
    }
}

spec fn Step.is_in(self, atlas: Atlas) -> Bool {
  atlas.segments.get(@leg.segment) is some(segment)
    and atlas.junctions.get(@leg.to) is some(to)
    and @is_told_from(segment, to)
}

pub fn of(plan: Plan, atlas: Atlas) -> Itinerary {
  proved require every leg in plan.legs { leg.is_true_to(atlas.segments) }
  claim result.steps.size == plan.legs.size
    and every i in 0..plan.legs.size { result.steps[i].leg == plan.legs[i] }
  claim result.adds_up() and result.totals == totals(plan.legs)
  claim every step in result.steps { step.is_in(atlas) }
  claim atlas.junctions.get(plan.legs[0].from) is some(start)
    and result.start == start.name
    and result.start_height == start.height

  start = atlas.junction(plan.legs[0].from)
  Itinerary {
    start: start.name,
    start_height: start.height,
    starts_at_a_sight: plan.sights.has(plan.legs[0].from),
    steps: steps(plan.legs, plan.sights, atlas),
    totals: totals(plan.legs),
    profile: profile.of(plan.legs, plan.sights, atlas),
    detours: plan.detours.map(detour => note(detour, atlas)),
    missed_sight_names: atlas.junction_names(plan.missed_sights()),
    missed: missed(plan, atlas),
  }
}

fn steps(legs: [Leg], sights: [Text], atlas: Atlas) -> List<Step> {
  proved require every leg in legs { leg.is_true_to(atlas.segments) }
  claim result.size == legs.size and every i in 0..legs.size { result[i].leg == legs[i] }
  claim every step in result { step.is_in(atlas) }
  claim every i in 0..legs.size { result[i].so_far == legs[..i + 1].sum(leg => leg.distance) }

  var found = List<Step>(), so_far = 0
  for done, leg in legs {
    invariant found.size == done and every i in 0..done { found[i].leg == legs[i] }
    invariant every step in found { step.is_in(atlas) }
    invariant so_far == legs[..done].sum(leg => leg.distance)
    invariant every i in 0..done { found[i].so_far == legs[..i + 1].sum(leg => leg.distance) }

    (segment, to) = (atlas.segment(leg.segment), atlas.junction(leg.to))
    so_far += leg.distance
    found.push(Step {
      leg,
      name: segment.name,
      directions: if leg.is_backward { segment.directions_back } else { segment.directions },
      to: to.name,
      to_height: to.height,
      so_far,
      arrival: arrival(leg, legs.get(done + 1), sights),
    })
  }

  found
}

fn arrival(leg: Leg, next: Leg?, sights: [Text]) -> Arrival {
  if not sights.has(leg.to) { return :junction }
  if next?.segment == leg.segment { :sight_to_turn_back_at } else { :sight }
}

fn note(detour: Detour, atlas: Atlas) -> DetourNote {
  replaces = detour.replaces
  DetourNote {
    from: atlas.junction_name(replaces[0].from),
    to: atlas.junction_name(replaces[replaces.size - 1].to),
    via: detour.legs.map(leg => Text(atlas.segment(leg.segment).name)),
    added: detour.added(),
  }
}

pub fn missed(plan: Plan, atlas: Atlas) -> List<Text> {
  passed = Set.of(plan.legs.flat_map(leg => [Text(leg.from), Text(leg.to)]))
  replaced = plan.detours.flat_map(detour => detour.replaces.map(leg => Text(leg.to)))
  atlas.junction_names(
    Set.of(replaced).keys().filter(id => not passed.has(id) and not plan.sights.has(id))
  )
}
