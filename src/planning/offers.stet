// What a walker is offered for a route, a direction and a day. The promises in NOTES.md about
// guides are claimed here, in terms of the rows that an editor saves.
import time { Date }
import ../../share/closure { Closure }
import ../../share/route { Direction, Route, follow }
import ../../share/trail { Grade, Segment }
import ../../share/walk { Leg, Plan, is_unbroken, totals }
import ./detours

// All that a plan is made from. Members' reports are no part of it.
pub data Ground { segments: Map<Text, Segment>, closures: List<Closure> }

// It's none if the route can't be walked that day.
pub fn Ground.offer(self, route: Route, direction: Direction, day: Date) -> Plan? {
  claim if result is some(plan) {
    follow(route.start, route.chain, @segments) is some(usual)
      and plan.legs.size > 0
      and match direction {
        :forward => is_unbroken(plan.legs, route.start, usual[usual.size - 1].to)
        :reverse => is_unbroken(plan.legs, usual[usual.size - 1].to, route.start)
      }
  }

  claim if result is some(plan) {
    every leg in plan.legs {
      leg.is_true_to(@segments) and not @is_closed(leg.segment, day)
    }
  }

  claim if result is some(plan) {
    every leg in plan.legs {
      if leg.is_detour { Int(leg.grade) <= Int(route.grade) } else { route.chain.has(leg.segment) }
    }
  }

  // The claims above would all hold if nothing were ever offered.
  claim if follow(route.start, route.chain, @segments) is some(usual)
      and every id in route.chain { not @is_closed(id, day) } {
    result is some(plan) and plan.detours.is_empty() and plan.legs.size == usual.size
  }

  usual = try follow(route.start, route.chain, @segments)
  closed = @closed_on(day)
  plan = try detours.avoiding(usual, closed, @suitable_legs(route.grade, closed))
  if direction is :reverse { plan.reversed() } else { plan }
}

pub proof fn reversing_swaps_climb_and_descent(ground: Ground, route: Route, day: Date) {
  spec there = ground.offer(route, :forward, day)
  spec back = ground.offer(route, :reverse, day)
  claim (there is none) == (back is none)
  claim if there is some(one) and back is some(other) {
    totals(other.legs).climb == totals(one.legs).descent
      and totals(other.legs).descent == totals(one.legs).climb
      and totals(other.legs).distance == totals(one.legs).distance
  }
}

// This spells out the dates, so that a slip in `Closure.covers` can't change the claims too.
pub spec fn Ground.is_closed(self, segment: Str, day: Date) -> Bool {
  any closure in @closures {
    closure.segment == segment and closure.first_day <= day and day <= (closure.last_day else day)
  }
}

pub fn Ground.closed_on(self, day: Date) -> Set<Text> {
  claim every id: Text { result.has(id) == @is_closed(id, day) }

  Set.of(@closures.filter(closure => closure.covers(day)).map(closure => Text(closure.segment)))
}

fn Ground.suitable_legs(self, limit: Grade, closed: Set<Text>) -> List<Leg> {
  claim every leg in result {
    leg.is_detour
      and leg.is_true_to(@segments)
      and Int(leg.grade) <= Int(limit)
      and not closed.has(leg.segment)
  }

  var legs = List<Leg>()
  for id, segment in @segments {
    invariant every leg in legs {
      leg.is_detour
        and leg.is_true_to(@segments)
        and Int(leg.grade) <= Int(limit)
        and not closed.has(leg.segment)
    }

    if closed.has(id) or not segment.grade.is_within(limit) { continue }
    leg = Leg { ..Leg.along(id, segment), is_detour: true }
    legs.push(leg.reversed())
    legs.push(leg)
  }

  legs
}
