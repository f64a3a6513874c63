// Takes a route round all of its closed segments.
import ../../share/walk { Detour, Leg, Plan, is_unbroken }
import ./bypasses { Course }
import ./cheapest

// `usable` has the legs that a detour may take. The result is none if there's no way round, or if
// nothing would be left to walk.
pub fn avoiding(route: [Leg], closed: Set<Text>, usable: [Leg]) -> Plan? {
  require route.size > 0
  proved require is_unbroken(route, route[0].from, route[route.size - 1].to)
  claim if result is some(plan) {
    plan.legs.size > 0
      and is_unbroken(plan.legs, route[0].from, route[route.size - 1].to)
      and every leg in plan.legs {
        usable.has(leg) or (route.has(leg) and not closed.has(leg.segment))
      }
  }

  claim if every leg in route { not closed.has(leg.segment) } {
    result is some(plan) and plan.legs == route and plan.detours.is_empty()
  }

  if not route.any(leg => closed.has(leg.segment)) { return Plan { legs: route, detours: [] } }
  choice = try cheapest.choice(Course { route, closed, usable })
  var legs = List<Leg>(), detours = List<Detour>(), at: Size = 0
  for bypass in choice.bypasses {
    legs.extend(route[at..bypass.leave])
    legs.extend(bypass.legs)
    detours.push(Detour { legs: bypass.legs, replaces: route[bypass.leave..bypass.rejoin] })
    at = bypass.rejoin
  }

  legs.extend(route[at..])
  if legs.is_empty() { none } else { Plan { legs, detours } }
}
