// Takes a route round all of its closed segments.
import ../../share/walk { Detour, Leg, Plan, is_unbroken }
import ./gaps { Bypass, Gap, best_bypass, junction_at }

// `usable` has the legs that a detour may take. The result is none if there's no way round, or if
// nothing would be left to walk.
pub fn avoiding(route: [Leg], closed: Set<Text>, usable: [Leg]) -> Plan? {
  require route.size > 0
  proved require is_unbroken(route, route[0].from, route[route.size - 1].to)
  claim if result is some(plan) {
    plan.legs.size > 0
      and is_unbroken(plan.legs, route[0].from, route[route.size - 1].to)
      and every leg in plan.legs {
        usable.has(leg) or (route.has(leg) and not closed.has(leg.segment))
      }
  }

  claim if every leg in route { not closed.has(leg.segment) } {
    result is some(plan) and plan.legs == route and plan.detours.is_empty()
  }

  var legs = List<Leg>(), detours = List<Detour>(), at: Size = 0
  while next_closed(route, closed, at) < route.size {
    invariant at <= route.size and is_unbroken(legs, route[0].from, junction_at(route, at))
    invariant every leg in legs {
      usable.has(leg) or (route.has(leg) and not closed.has(leg.segment))
    }

    invariant if every leg in route { not closed.has(leg.segment) } {
      at == 0 and legs.is_empty() and detours.is_empty()
    }

    bypass = joined_up(route, closed, usable, try next_bypass(route, closed, usable, at))
    legs.extend(route[at..bypass.leave])
    legs.extend(bypass.legs)
    detours.push(Detour { legs: bypass.legs, replaces: route[bypass.leave..bypass.rejoin] })
    at = bypass.rejoin
  }

  legs.extend(route[at..])
  if legs.is_empty() { none } else { Plan { legs, detours } }
}

// The position of the first closed leg from `from` on, or else the finish.
fn next_closed(route: [Leg], closed: Set<Text>, from: Size) -> Size {
  require from <= route.size
  claim from <= result <= route.size
  claim every i in from..result { not closed.has(route[i].segment) }
  claim result == route.size or closed.has(route[result].segment)

  for position in from..route.size {
    if closed.has(route[position].segment) { return position }
  }

  route.size
}

// Gets round the next closed leg after `at`. If the route can't be reached again before the closed
// leg after that, it gets round both at once, and so on.
fn next_bypass(route: [Leg], closed: Set<Text>, usable: [Leg], at: Size) -> Bypass? {
  require at <= route.size
  claim if result is some(bypass) {
    bypass.fits(route, usable)
      and bypass.gap.earliest == at
      and every i in at..bypass.gap.first { not closed.has(route[i].segment) }
  }

  first = next_closed(route, closed, at)
  for last in first..route.size {
    if not closed.has(route[last].segment) { continue }
    gap = Gap { earliest: at, first, end: last + 1, latest: next_closed(route, closed, last + 1) }
    if best_bypass(route, usable, gap) is some(bypass) { return bypass }
  }

  none
}

// If the next detour leaves just where this one rejoins, nothing is gained by touching the route
// between them, so one detour replaces both. But a route that turns back, as at a summit, still
// goes there.
fn joined_up(route: [Leg], closed: Set<Text>, usable: [Leg], take bypass: Bypass) -> Bypass {
  proved require bypass.fits(route, usable)
  claim result.fits(route, usable)
  claim result.gap.earliest == bypass.gap.earliest and result.gap.first == bypass.gap.first

  var joined = copy bypass
  loop {
    invariant joined.fits(route, usable)
    invariant joined.gap.earliest == bypass.gap.earliest and joined.gap.first == bypass.gap.first

    next = next_bypass(route, closed, usable, joined.rejoin) else return joined
    gap = Gap { ..joined.gap, end: next.gap.end, latest: next.gap.latest }
    if next.leave > joined.rejoin or comes_back(route[gap.first..gap.end]) { return joined }
    longer = best_bypass(route, usable, gap) else return joined
    if longer.legs.is_empty() { return joined }
    joined = longer
  }
}

fn comes_back(legs: [Leg]) -> Bool {
  Set.of(legs.flat_map(leg => [Text(leg.from), Text(leg.to)])).size <= legs.size
}
