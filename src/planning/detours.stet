// Takes a route round all of its closed segments.
import ../../share/walk { Detour, Leg, Plan, is_unbroken }
import ./bypasses { Bypass, Course }
import ./cheapest

// The result is none if there's no way round, or if nothing would be left to walk.
pub fn avoiding(course: Course) -> Plan? {
  proved require is_unbroken(
    course.route,
    course.junction_at(0),
    course.junction_at(course.route.size),
  )
  claim if result is some(plan) {
    plan.legs.size > 0
      and is_unbroken(plan.legs, course.route[0].from, course.route[course.route.size - 1].to)
      and every leg in plan.legs {
        course.usable.has(leg) or (course.route.has(leg) and not course.closed.has(leg.segment))
      }
  }

  claim if every leg in course.route { not course.closed.has(leg.segment) } {
    result is some(plan) and plan.legs == course.route and plan.detours.is_empty()
  }

  claim (result is some(plan) and plan.detours.is_empty())
    == every leg in course.route { not course.closed.has(leg.segment) }

  claim if result is some(plan) { is_best_walk(course, plan.legs) }
  claim if result is none { has_no_walk(course) }
  claim if can_keep_every_loop(course) {
    result is some(plan) and every detour in plan.detours { not detour.skips_a_loop() }
  }

  Course { route, closed, .. } = course
  if not route.any(leg => closed.has(leg.segment)) {
    proof is_best_with(course, [], route)
    return Plan { legs: route, detours: [] }
  }

  chosen = (try cheapest.choice(course)).bypasses
  var legs = List<Leg>(), detours = List<Detour>(), at: Size = 0
  for done, bypass in chosen {
    invariant at <= route.size and is_unbroken(legs, route[0].from, course.junction_at(at))
    invariant course.gets_round(chosen[done..], at) and detours.size == done
    invariant every i in 0..done {
      chosen[i].rejoin <= route.size
        and detours[i].replaces == route[chosen[i].leave..chosen[i].rejoin]
    }

    invariant legs + course.walk(chosen[done..], at) == course.walk(chosen, 0)
    invariant every leg in legs {
      course.usable.has(leg) or (route.has(leg) and not closed.has(leg.segment))
    }

    legs.extend(route[at..bypass.leave])
    legs.extend(bypass.legs)
    detours.push(Detour { legs: bypass.legs, replaces: route[bypass.leave..bypass.rejoin] })
    at = bypass.rejoin
  }

  legs.extend(route[at..])
  proof is_best_with(course, chosen, legs)
  proof keeps_what_can_be_kept(course, chosen)
  if legs.is_empty() { none } else { Plan { legs, detours } }
}

// The legs are the route with bypasses that are allowed, and no others would be cheaper.
pub spec fn is_best_walk(course: Course, legs: [Leg]) -> Bool {
  any chosen: List<Bypass> {
    are_cheapest(course, chosen) and legs == course.walk(chosen, 0)
  }
}

spec fn are_cheapest(course: Course, chosen: [Bypass]) -> Bool {
  course.gets_round(chosen, 0) and every other: List<Bypass> {
    if course.gets_round(other, 0) { course.price(chosen).is_at_most(course.price(other)) }
  }
}

pub spec fn has_no_walk(course: Course) -> Bool {
  every other: List<Bypass> {
    if course.gets_round(other, 0) { course.walk(other, 0).size == 0 }
  }
}

// Some way round loses no summit or loop. It may cross or borrow the route as much as it likes.
pub spec fn can_keep_every_loop(course: Course) -> Bool {
  any other: List<Bypass> {
    course.gets_round(other, 0) and keeps_every_loop(course, other)
  }
}

spec fn keeps_every_loop(course: Course, taken: [Bypass]) -> Bool {
  every bypass in taken { not course.comes_back(bypass.leave, bypass.rejoin) }
}

proof fn keeps_what_can_be_kept(course: Course, chosen: List<Bypass>) {
  require are_cheapest(course, chosen)
  claim if can_keep_every_loop(course) {
    keeps_every_loop(course, chosen) and course.walk(chosen, 0).size > 0
  }

  what_costs_nothing(course, chosen, 0)
  prove every other: List<Bypass> {
    if course.gets_round(other, 0) and keeps_every_loop(course, other) {
      course.price(other).left_out == 0
    }
  } by {
    if course.gets_round(other, 0) { what_costs_nothing(course, other, 0) }
  }
}

spec fn none_borrows(course: Course, taken: [Bypass]) -> Bool {
  every bypass in taken { not course.borrows(bypass) }
}

// Whichever of the best walks is offered, it keeps off the rest of the route.
pub spec fn never_borrows(course: Course) -> Bool {
  every chosen: List<Bypass> {
    if are_cheapest(course, chosen) { none_borrows(course, chosen) }
  }
}

pub proof fn keeps_off_if_that_loses_nothing(course: Course, other: List<Bypass>) {
  require course.gets_round(other, 0)
    and keeps_every_loop(course, other)
    and none_borrows(course, other)
  claim never_borrows(course)

  what_costs_nothing(course, other, 0)
  prove every chosen: List<Bypass> {
    if are_cheapest(course, chosen) { none_borrows(course, chosen) }
  } by {
    if are_cheapest(course, chosen) { what_costs_nothing(course, chosen, 0) }
  }
}

// Any way from end to end can replace the whole of a line, and then there's no rest to borrow.
pub proof fn a_line_need_not_borrow(course: Course, way: List<Leg>) {
  spec size = course.route.size

  require course.sights.is_empty() and not course.comes_back(0, size)
  require is_unbroken(way, course.junction_at(0), course.junction_at(size))
  require every leg in way { course.usable.has(leg) }

  claim never_borrows(course)

  keeps_off_if_that_loses_nothing(course, [Bypass { leave: 0, rejoin: size, legs: way }])
}

proof fn what_costs_nothing(course: Course, taken: [Bypass], from: Int) {
  require course.gets_round(taken, from)
  claim (course.price(taken).left_out == 0) == keeps_every_loop(course, taken)
  claim (course.price(taken).borrowing == 0) == none_borrows(course, taken)

  if taken.size > 0 { what_costs_nothing(course, taken[1..], taken[0].rejoin) }
}

// If the cheapest bypasses leave nothing to walk, then so do any others.
proof fn is_best_with(course: Course, chosen: List<Bypass>, legs: [Leg]) {
  require are_cheapest(course, chosen) and legs == course.walk(chosen, 0)
  claim is_best_walk(course, legs)
  claim if legs.size == 0 { has_no_walk(course) }

  nothing_left_loses_most(course, chosen, 0)
  prove every other: List<Bypass> {
    if course.gets_round(other, 0) and legs.size == 0 { course.walk(other, 0).size == 0 }
  } by {
    nothing_left_loses_most(course, other, 0)
  }
}

proof fn nothing_left_loses_most(course: Course, taken: [Bypass], from: Int) {
  require course.gets_round(taken, from)
  claim course.price(taken).left_out <= course.route.size - from
  claim (course.price(taken).left_out == course.route.size - from)
    == (course.walk(taken, from).size == 0)

  if taken.size > 0 { nothing_left_loses_most(course, taken[1..], taken[0].rejoin) }
}

// With more closed, any way round that's left was there before.
pub proof fn ways_round_only_get_fewer(before: Course, after: Course, taken: [Bypass], from: Int) {
  require identical(before.route, after.route) and identical(before.sights, after.sights)
  require after.gets_round(taken, from)
  require every id: Text {
    if before.closed.has(id) { after.closed.has(id) }
  }

  require every leg in after.usable { before.usable.has(leg) }
  claim before.gets_round(taken, from) and before.walk(taken, from) == after.walk(taken, from)

  if taken.size > 0 {
    ways_round_only_get_fewer(before, after, taken[1..], taken[0].rejoin)
  }
}
