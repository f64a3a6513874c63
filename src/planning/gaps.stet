// The best way round one closed stretch of a route.
//
// A position on a route counts the legs before it, so 0 is the start and `route.size` is the finish.
import ../../share/walk { Leg, is_unbroken, totals }
import ./shortest { Paths }

// The legs from `first` to `end` have to be got round. Those beside them, back to `earliest` and on
// to `latest`, are open, and a detour may leave and rejoin the route anywhere along those.
pub data Gap { earliest: Size, first: Size, end: Size, latest: Size }
  where earliest <= first < end <= latest

// With no legs, it's a cut: the route comes back to the same junction, and what's between is left
// out.
pub data Bypass { gap: Gap, leave: Size, rejoin: Size, legs: List<Leg> }
  where gap.earliest <= leave <= gap.first and gap.end <= rejoin <= gap.latest

pub fn junction_at(route: [Leg], position: Size) -> Str {
  require 0 < route.size and position <= route.size

  if position < route.size { route[position].from } else { route[position - 1].to }
}

pub spec fn Bypass.fits(self, route: [Leg], usable: [Leg]) -> Bool {
  @gap.latest <= route.size
    and is_unbroken(@legs, junction_at(route, @leave), junction_at(route, @rejoin))
    and every leg in @legs { usable.has(leg) }
}

pub fn best_bypass(route: [Leg], usable: [Leg], gap: Gap) -> Bypass? {
  require gap.latest <= route.size
  claim if result is some(bypass) { bypass.gap == gap and bypass.fits(route, usable) }

  // Turning off sooner does all that walking back along the route could, without the wasted walk.
  beside = route[gap.earliest..gap.first] + route[gap.end..gap.latest]
  paths = Paths.of(usable.filter(leg => not beside.any(other => is_retracing(leg, other))))

  var best: Bypass? = none
  for leave in reverse gap.earliest..=gap.first {
    invariant if best is some(bypass) { bypass.gap == gap and bypass.fits(route, usable) }

    // Leaving any earlier would miss more of the route than the best so far costs in all.
    least = Cost { is_last_resort: false, meters: totals(route[leave..gap.first]).distance, walked: 0 }
    if best is some(bypass) and bypass.cost(route) < least { break }

    ways = paths.shortest_from(junction_at(route, leave))
    for rejoin in gap.end..=gap.latest {
      invariant if best is some(bypass) { bypass.gap == gap and bypass.fits(route, usable) }
      way = ways.get(junction_at(route, rejoin)) else continue
      if is_only_the_route(way.legs, beside) { continue }
      found = Bypass { gap, leave, rejoin, legs: way.legs }
      if best is some(bypass) and bypass.cost(route) <= found.cost(route) { continue }
      best = found
    }
  }

  best
}

fn is_retracing(leg: Leg, other: Leg) -> Bool { leg.segment == other.segment and leg.from == other.to }

fn is_only_the_route(legs: [Leg], beside: [Leg]) -> Bool {
  not legs.is_empty() and legs.all(leg => beside.any(other => other.segment == leg.segment))
}

// `meters` is the detour's own distance, which is `walked`, plus the open route that it misses. A cut
// that misses open route is a last resort, or else a loop would be dropped to save a detour.
data Cost { is_last_resort: Bool, meters: Int, walked: Int }

Cost is Ordered

fn Bypass.cost(self, route: [Leg]) -> Cost {
  walked = totals(@legs).distance
  missed = totals(route[@leave..@gap.first]).distance + totals(route[@gap.end..@rejoin]).distance
  Cost { is_last_resort: walked == 0 and missed > 0, meters: walked + missed, walked }
}
