// What a walker is offered for a route, a direction and a day. The promises in NOTES.md about
// guides are claimed here, in terms of the rows that an editor saves.
import time { Date }
import ../../share/closure { Closure }
import ../../share/route { Direction, Preference, Route, follow }
import ../../share/trail { Grade, Segment }
import ../../share/walk { Leg, Plan, is_unbroken, passes, totals }
import ./bypasses { Bypass, Course }
import ./detours
import ./reach
import ./shortest { length }
import ./sights

// All that a plan is made from. Members' reports are no part of it.
pub data Ground { segments: Map<Text, Segment>, closures: List<Closure> }

// It's none if the route can't be walked that day. A walker who prefers the shorter way gets the
// day's walk if there's none.
pub fn Ground.offer(
  self,
  route: Route,
  direction: Direction,
  day: Date,
  prefer: Preference = :sights,
) -> Plan? {
  claim if result is some(plan) {
    follow(route.start, route.chain, @segments) is some(usual)
      and plan.legs.size > 0
      and match direction {
        :forward => is_unbroken(plan.legs, route.start, usual[usual.size - 1].to)
        :reverse => is_unbroken(plan.legs, usual[usual.size - 1].to, route.start)
      }
  }

  claim if result is some(plan) {
    every leg in plan.legs {
      leg.is_true_to(@segments) and not @is_closed(leg.segment, day)
    }
  }

  claim if result is some(plan) {
    every leg in plan.legs {
      if leg.is_detour { Int(leg.grade) <= Int(route.grade) } else { route.chain.has(leg.segment) }
    }
  }

  // The claims above would all hold if nothing were ever offered.
  claim if follow(route.start, route.chain, @segments) is some(usual)
      and every id in route.chain { not @is_closed(id, day) } {
    result is some(plan)
      and plan.detours.is_empty()
      and plan.legs == match direction {
        :forward => usual
        :reverse => walk.reversed(usual)
      }
  }

  // Its label goes by all of the route's sights, and by no others.
  claim if result is some(plan) {
    every id: Text { plan.sights.has(id) == route.sights.has(id) }
  }

  // A walker is only told that a route is open if it is.
  claim if result is some(plan) and plan.detours.is_empty() {
    every id in route.chain { not @is_closed(id, day) }
  }

  course = try @course(route, day)
  plan = Plan { ..try sights.taking_in(course, route.sights, prefer), sights: route.sights }
  prove every leg in plan.legs {
    leg.is_true_to(@segments) and not @is_closed(leg.segment, day)
  }

  prove every leg in plan.legs {
    if leg.is_detour { Int(leg.grade) <= Int(route.grade) } else { route.chain.has(leg.segment) }
  }

  if direction is :reverse { plan.reversed() } else { plan }
}

pub proof fn the_cheapest_way_round_is_offered(ground: Ground, route: Route, day: Date) {
  claim if ground.course_in_force(route, day) is some(course) {
    match ground.offer(route, :forward, day) {
      some(plan) => detours.is_best_walk(course, plan.legs)
      none => detours.has_no_walk(course)
    }
  }
}

// No party calls off its day, or misses its top, with no need. This goes by where a detour may go,
// and not by its price or by what "the rest of the route" is.
pub proof fn nothing_is_given_up_with_no_need(ground: Ground, route: Route, day: Date) {
  claim if ground.course_in_force(route, day) is some(course)
      and detours.can_keep_every_loop(course) {
    ground.offer(route, :forward, day) is some(plan)
      and every detour in plan.detours { not detour.skips_a_loop() }
  }
}

// With no sights, only a route that comes back to a junction is ever crossed or borrowed.
pub proof fn a_line_never_borrows(ground: Ground, route: Route, day: Date) {
  require route.flaw(ground.segments) is none
  claim if ground.course(route, day) returns some(course)
      and not course.comes_back(0, course.route.size)
      and ground.offer(route, :forward, day) returns some(_) {
    detours.never_borrows(course)
  }

  if ground.course(route, day) returns some(course)
      and not course.comes_back(0, course.route.size)
      and ground.offer(route, :forward, day) returns some(plan) {
    way = plan.legs.map(leg => Leg { ..leg, is_detour: true })
    prove every leg in way { ground.is_suitable(leg, route.grade, course.closed) }
    detours.a_line_need_not_borrow(course, way)
  }
}

// This compares two days, or a day before and after a change to the closures.
pub proof fn closing_more_never_opens_a_route(
  before: Ground,
  after: Ground,
  route: Route,
  day: Date,
  other_day: Date,
) {
  require identical(before.segments, after.segments)
  require route.sights.is_empty() or route.flaw(before.segments) is none
  require every id: Text {
    if before.is_closed(id, day) { after.is_closed(id, other_day) }
  }

  claim if before.offer(route, :forward, day) returns none
      and after.offer(route, :forward, other_day) returns offer {
    offer is none
  }

  if before.course(route, day) returns some(less)
      and after.course(route, other_day) returns some(more) {
    prove every leg in more.usable { less.usable.has(leg) }
    prove every taken: List<Bypass> {
      if more.gets_round(taken, 0) {
        less.gets_round(taken, 0) and less.walk(taken, 0) == more.walk(taken, 0)
      }
    } by {
      detours.ways_round_only_get_fewer(less, more, taken, 0)
    }

    prove every id: Text {
      if sights.is_within_reach(more, id) { sights.is_within_reach(less, id) }
    }

    prove if sights.can_be_walked(more, route.sights) { sights.can_be_walked(less, route.sights) }
  }
}

pub proof fn reversing_swaps_climb_and_descent(
  ground: Ground,
  route: Route,
  day: Date,
  prefer: Preference,
) {
  spec there = ground.offer(route, :forward, day, prefer: prefer)
  spec back = ground.offer(route, :reverse, day, prefer: prefer)
  claim (there is none) == (back is none)
  claim if there is some(one) and back is some(other) { other.legs == walk.reversed(one.legs) }
  claim if there is some(one) and back is some(other) {
    totals(other.legs).climb == totals(one.legs).descent
      and totals(other.legs).descent == totals(one.legs).climb
      and totals(other.legs).distance == totals(one.legs).distance
  }
}

pub proof fn standing_is_the_same_both_ways(
  ground: Ground,
  route: Route,
  day: Date,
  prefer: Preference,
) {
  claim walk.standing(ground.offer(route, :reverse, day, prefer: prefer))
    == walk.standing(ground.offer(route, :forward, day, prefer: prefer))
}

// ## Sights

// No walker comes home without seeing a sight that they could have got to, unless they chose to.
pub proof fn every_sight_within_reach_is_passed(
  ground: Ground,
  route: Route,
  direction: Direction,
  day: Date,
) {
  claim if route.flaw(ground.segments) returns none
      and ground.offer(route, direction, day) returns some(plan) {
    every sight in route.sights {
      if ground.is_within_reach(route, day, sight) { passes(plan.legs, sight) }
    }
  }

  reach_is_the_same(ground, route, day)
}

// The two routes are the same, but for more marks on the second.
pub proof fn marking_a_sight_never_closes_a_route(
  ground: Ground,
  route: Route,
  marked: Route,
  direction: Direction,
  day: Date,
  prefer: Preference,
) {
  require identical(marked, Route { ..route, sights: marked.sights })
  require marked.flaw(ground.segments) is none
  require every sight in route.sights { marked.sights.has(sight) }
  claim if ground.offer(route, direction, day, prefer: prefer) returns some(_)
      and ground.offer(marked, direction, day, prefer: prefer) returns offer {
    offer is not none
  }
}

// Sights only change a walk that would miss one within reach.
pub proof fn a_walk_that_passes_its_sights_is_kept(ground: Ground, route: Route, day: Date) {
  claim if ground.offer(Route { ..route, sights: [] }, :forward, day) returns plain
      and ground.offer(route, :forward, day) returns offer
      and every sight in route.sights {
        if ground.is_within_reach(route, day, sight) {
          plain is some(plan) and passes(plan.legs, sight)
        }
      } {
    offer?.legs == plain?.legs and offer?.detours == plain?.detours
  }

  reach_is_the_same(ground, route, day)
}

// A walker who is short of daylight gets the walk with no sights if that's shorter, and else the
// day's walk.
pub proof fn the_shorter_way_is_the_walk_with_no_sights(ground: Ground, route: Route, day: Date) {
  claim if ground.offer(Route { ..route, sights: [] }, :forward, day) returns plain
      and ground.offer(route, :forward, day) returns scenic
      and ground.offer(route, :forward, day, prefer: :shorter) returns offer {
    if plain is some(short) and scenic is some(long) and length(short.legs) < length(long.legs) {
      offer?.legs == short.legs and offer?.detours == short.detours
    } else {
      offer == scenic
    }
  }
}

// Open segments, none harder than the route's grade, join the junction to its start.
pub spec fn Ground.is_within_reach(self, route: Route, day: Date, junction: Str) -> Bool {
  any way: List<Leg> {
    is_unbroken(way, route.start, junction)
      and every leg in way { @may_walk(leg, route.grade, day) }
  }
}

spec fn Ground.may_walk(self, leg: Leg, limit: Grade, day: Date) -> Bool {
  leg.is_true_to(@segments) and Int(leg.grade) <= Int(limit) and not @is_closed(leg.segment, day)
}

proof fn reach_is_the_same(ground: Ground, route: Route, day: Date) {
  claim if ground.course(route, day) returns some(course) {
    every id: Text {
      ground.is_within_reach(route, day, id) == sights.is_within_reach(course, id)
    }
  }

  if ground.course(route, day) returns some(course) {
    prove every id: Text {
      every way: List<Leg> {
        if is_unbroken(way, route.start, id)
            and every leg in way { ground.may_walk(leg, route.grade, day) } {
          sights.is_within_reach(course, id)
        }
      }
    } by {
      reach.any_way_joins(
        course.usable,
        way.map(leg => Leg { ..leg, is_detour: true }),
        route.start,
        id,
      )
    }
  }
}

// ## The ground on one day

// This spells out the dates, so that a slip in `Closure.covers` can't change the claims too.
pub spec fn Ground.is_closed(self, segment: Str, day: Date) -> Bool {
  any closure in @closures {
    closure.segment == segment and closure.first_day <= day and day <= (closure.last_day else day)
  }
}

// The closed segments' ids. Two days with equal lists have the same walks, which a proof can't tell
// from equal sets, since those may differ in their order.
pub fn Ground.closed_on(self, day: Date) -> List<Text> {
  claim every id: Text { result.has(id) == @is_closed(id, day) }

  @closures.filter(closure => closure.covers(day)).map(closure => Text(closure.segment))
}

fn Ground.course(self, route: Route, day: Date) -> Course? {
  claim if result is some(course) {
    every id: Text { course.closed.has(id) == @is_closed(id, day) } and every leg: Leg {
      course.usable.has(leg) == @is_suitable(leg, route.grade, course.closed)
    }
  }

  claim if result is some(course) and route.flaw(@segments) returns none {
    sights.could_be_saved(course, route.sights)
  }

  (usual, closed) = (try follow(route.start, route.chain, @segments), Set.of(@closed_on(day)))
  Course { route: usual, usable: @suitable_legs(route.grade, closed), closed }
}

// What the day's detours are chosen for. Only claims use this.
fn Ground.course_in_force(self, route: Route, day: Date) -> Course? {
  claim if route.sights.is_empty() { identical(result, @course(route, day)) }

  course = try @course(route, day)
  sights.course_in_force(course, route.sights, detours.avoiding(course))
}

fn Ground.suitable_legs(self, limit: Grade, closed: Set<Text>) -> List<Leg> {
  claim every leg: Leg { result.has(leg) == @is_suitable(leg, limit, closed) }

  var legs = List<Leg>()
  for id, segment in @segments {
    invariant every leg: Leg {
      legs.has(leg) == (@is_suitable(leg, limit, closed) and not _rest.has(leg.segment))
    }

    if closed.has(id) or not segment.grade.is_within(limit) { continue }
    leg = Leg { ..Leg.along(id, segment), is_detour: true }
    legs.push(leg.reversed())
    legs.push(leg)
  }

  legs
}

spec fn Ground.is_suitable(self, leg: Leg, limit: Grade, closed: Set<Text>) -> Bool {
  leg.is_detour
    and leg.is_true_to(@segments)
    and Int(leg.grade) <= Int(limit)
    and not closed.has(leg.segment)
}
