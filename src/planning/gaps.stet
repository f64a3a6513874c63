// The best way round one closed stretch of a route.
//
// A position on a route counts the legs before it, so 0 is the start and `route.size` is the
// finish.
import ../../share/walk { Leg, is_unbroken, totals }
import ./shortest { Paths }

// The legs from `first` to `end` have to be got round. Those beside them, back to `earliest` and on
// to `latest`, are open, and a detour may leave and rejoin the route anywhere along those.
pub data Gap { earliest: Size, first: Size, end: Size, latest: Size }
  where earliest <= first < end <= latest

// With no legs, it's a cut: the route comes back to the same junction, and what's between is left
// out.
pub data Bypass { gap: Gap, leave: Size, rejoin: Size, legs: List<Leg> }
  where gap.earliest <= leave <= gap.first and gap.end <= rejoin <= gap.latest

pub fn junction_at(route: [Leg], position: Size) -> Str {
  require 0 < route.size and position <= route.size

  if position < route.size { route[position].from } else { route[position - 1].to }
}

pub spec fn Bypass.fits(self, route: [Leg], usable: [Leg]) -> Bool {
  @gap.latest <= route.size
    and is_unbroken(@legs, junction_at(route, @leave), junction_at(route, @rejoin))
    and every leg in @legs { usable.has(leg) }
}

pub fn best_bypass(route: [Leg], usable: [Leg], gap: Gap) -> Bypass? {
  require gap.latest <= route.size
  claim if result is some(bypass) { bypass.gap == gap and bypass.fits(route, usable) }

  var best: Bypass? = none
  improve(edit best, route, gap, Paths.of(usable))

  // On a circuit, the shortest way round may be the rest of the circuit, which is no detour. That
  // would hide a longer one that is, so look again, away from the route.
  beside = gap.segments_beside(route)
  improve(edit best, route, gap, Paths.of(usable.filter(leg => not beside.has(leg.segment))))
  best
}

fn Gap.segments_beside(self, route: [Leg]) -> Set<Text> {
  Set.of((route[@earliest..@first] + route[@end..@latest]).map(leg => Text(leg.segment)))
}

// Tries each place to leave the route with each place to rejoin it.
fn improve(edit best: Bypass?, route: [Leg], gap: Gap, paths: Paths) {
  require gap.latest <= route.size
  claim best == old best
    or (best is some(bypass) and bypass.gap == gap and bypass.is_over(paths, route))

  beside = gap.segments_beside(route)
  for leave in reverse gap.earliest..=gap.first {
    invariant best == old best
      or (best is some(bypass) and bypass.gap == gap and bypass.is_over(paths, route))

    // Leaving here or earlier would miss more of the route than the best so far costs in all.
    least = Cost { meters: totals(route[leave..gap.first]).distance }
    if best is some(bypass) and bypass.cost(route) < least { break }

    ways = paths.shortest_from(junction_at(route, leave))
    for rejoin in gap.end..=gap.latest {
      invariant best == old best
        or (best is some(bypass) and bypass.gap == gap and bypass.is_over(paths, route))

      way = ways.get(junction_at(route, rejoin)) else continue
      if not way.legs.is_empty() and way.legs.all(leg => beside.has(leg.segment)) { continue }
      found = Bypass { gap, leave, rejoin, legs: way.legs }
      if best is some(bypass) and bypass.cost(route) <= found.cost(route) { continue }
      best = found
    }
  }
}

spec fn Bypass.is_over(self, paths: Paths, route: [Leg]) -> Bool {
  paths.lead(@legs, junction_at(route, @leave), junction_at(route, @rejoin))
}

// `meters` is the detour's own distance, which is `walked`, plus the open route that it misses. A
// cut that misses open route is a last resort, or else a loop would be dropped to save a detour. A
// tie goes to less walking, which is what keeps a detour from doubling back along the route.
data Cost { is_last_resort: Bool = false, meters: Int, walked: Int = 0 }

Cost is Ordered

fn Bypass.cost(self, route: [Leg]) -> Cost {
  walked = totals(@legs).distance
  missed = totals(route[@leave..@gap.first]).distance + totals(route[@gap.end..@rejoin]).distance
  Cost { is_last_resort: walked == 0 and missed > 0, meters: walked + missed, walked }
}
