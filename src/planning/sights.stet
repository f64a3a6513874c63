// Makes a route's detours take in its sights. NOTES.md has the rules in words.
import ../../share/route { Preference }
import ../../share/walk { Leg, Plan, is_unbroken, passes, totals }
import ./bypasses { Bypass, Course }
import ./detours
import ./reach { are_joined, is_two_way, joined_to, leads }

// `course` is the route with no sights. The result is none if it's closed.
pub fn taking_in(course: Course, marked: [Text], prefer: Preference) -> Plan? {
  proved require course.sights.is_empty() and goes_end_to_end(course, course.route)
  claim if prefer is :sights and result is some(plan) {
    every sight in marked {
      if is_a_stop(course, sight) and is_within_reach(course, sight) { passes(plan.legs, sight) }
    }
  }

  claim if marked.is_empty() or could_be_saved(course, marked) {
    (result is not none) == can_be_walked(course, marked)
  }

  plain = detours.avoiding(course)
  proof ends_are_joined_by(course, plain)
  in_force = course_in_force(course, marked, plain)
  if in_force.sights.is_empty() { return plain }
  proof has_a_walk(in_force)
  scenic = try detours.avoiding(in_force)
  proof ends_are_joined_by(course, scenic)
  proof passes_every_sight(in_force, scenic.legs)
  if prefer is :shorter and plain is some(plan) and is_shorter(plan, scenic) {
    plain
  } else {
    scenic
  }
}

// What the day's detours are chosen for. It has no sights unless the `plain` walk misses one that's
// within reach, and then it has all that are.
pub fn course_in_force(course: Course, marked: [Text], plain: Plan?) -> Course {
  spec will_do = every sight in marked {
    if is_within_reach(course, sight) { plain is some(plan) and passes(plan.legs, sight) }
  }

  claim if will_do {
    identical(result, course)
  } else {
    identical(result, Course { ..course, sights: result.sights }) and every id: Text {
      result.sights.has(id) == (marked.has(id) and is_within_reach(course, id))
    }
  }

  // Most walks pass all of their sights, and then there's no need to search for those in reach.
  if passes_all(plain, marked) { return course }
  reached = joined_to(course.usable, course.junction_at(0), marked)
  if passes_all(plain, reached) { course } else { Course { ..course, sights: Set.of(reached) } }
}

pub spec fn is_within_reach(course: Course, junction: Str) -> Bool {
  are_joined(course.usable, course.junction_at(0), junction)
}

spec fn goes_end_to_end(course: Course, legs: [Leg]) -> Bool {
  is_unbroken(legs, course.junction_at(0), course.junction_at(course.route.size))
}

// Any junction that the route comes to, but for its start.
pub spec fn is_a_stop(course: Course, junction: Str) -> Bool {
  junction != course.junction_at(0) and any leg in course.route { leg.to == junction }
}

// The route has a walk with no sights, or else both a sight and its finish are within reach.
pub spec fn can_be_walked(course: Course, marked: [Text]) -> Bool {
  not detours.has_no_walk(course)
    or (can_finish(course) and any sight in marked { is_within_reach(course, sight) })
}

spec fn can_finish(course: Course) -> Bool {
  is_within_reach(course, course.junction_at(course.route.size))
}

// This is true of any route that can be saved.
pub spec fn could_be_saved(course: Course, marked: [Text]) -> Bool {
  is_two_way(course.usable)
    and is_within_grade(course)
    and every sight in marked { is_a_stop(course, sight) }
}

spec fn is_within_grade(course: Course) -> Bool {
  every leg in course.route {
    course.closed.has(leg.segment) or course.usable.has(Leg { ..leg, is_detour: true })
  }
}

pub fn is_shorter(one: Plan, other: Plan) -> Bool {
  totals(one.legs).distance < totals(other.legs).distance
}

fn passes_all(offer: Plan?, sights: [Text]) -> Bool {
  sights.all(sight => offer is some(plan) and passes(plan.legs, sight))
}

// ## Why no sight is missed

proof fn passes_every_sight(course: Course, legs: [Leg]) {
  require goes_end_to_end(course, course.route) and detours.is_best_walk(course, legs)
  claim every sight in course.sights {
    if is_a_stop(course, sight) { passes(legs, sight) }
  } by {
    prove every taken: List<Bypass> {
      if course.gets_round(taken, 0) and legs == course.walk(taken, 0) { passes(legs, sight) }
    } by {
      comes_to(course, taken, sight)
    }
  }
}

proof fn comes_to(course: Course, taken: [Bypass], sight: Str) {
  require goes_end_to_end(course, course.route)
  require course.gets_round(taken, 0) and course.sights.has(sight) and is_a_stop(course, sight)
  claim any leg in course.walk(taken, 0) { leg.to == sight }

  if course.route.find_where(leg => leg.to == sight) is some(at) {
    no_sight_is_skipped(course, taken, 0, at + 1)
  }
}

proof fn no_sight_is_skipped(course: Course, taken: [Bypass], from: Int, stop: Size) {
  require goes_end_to_end(course, course.route)
  require course.gets_round(taken, from)
  require 0 <= from <= stop <= course.route.size and course.is_sight(stop)
  claim course.junction_at(stop) == course.junction_at(from)
    or any leg in course.walk(taken, from) { leg.to == course.junction_at(stop) }

  if taken.size > 0 and taken[0].rejoin <= stop {
    no_sight_is_skipped(course, taken[1..], taken[0].rejoin, stop)
  }
}

// ## Why a sight never closes a route

// Any walk shows that the finish is within reach, since a detour could take each of its legs.
proof fn ends_are_joined_by(course: Course, offer: Plan?) {
  claim if is_within_grade(course)
      and offer is some(plan)
      and goes_end_to_end(course, plan.legs)
      and every leg in plan.legs {
        course.usable.has(leg) or (course.route.has(leg) and not course.closed.has(leg.segment))
      } {
    can_finish(course)
  } by {
    legs = offer?.legs else []
    way = legs.map(leg => Leg { ..leg, is_detour: leg.is_detour or not course.usable.has(leg) })
    (start, finish) = (course.junction_at(0), course.junction_at(course.route.size))
    reach.any_way_joins(course.usable, way, start, finish)
  }
}

spec fn can_reach_all(course: Course) -> Bool {
  is_two_way(course.usable)
    and can_finish(course)
    and every sight in course.sights { is_within_reach(course, sight) }
}

proof fn has_a_walk(course: Course) {
  require goes_end_to_end(course, course.route)
  claim if can_reach_all(course) and any sight in course.sights { is_a_stop(course, sight) } {
    not detours.has_no_walk(course)
  } by {
    can_get_round(course, 0)
    prove every sight in course.sights {
      every taken: List<Bypass> {
        if is_a_stop(course, sight) and course.gets_round(taken, 0) {
          course.walk(taken, 0).size > 0
        }
      }
    } by {
      comes_to(course, taken, sight)
    }
  }
}

// From the start or a sight, a detour to the next sight or the finish may take any usable leg.
proof fn can_get_round(course: Course, leave: Size) {
  spec size = course.route.size

  require can_reach_all(course)
  require leave <= size and (leave == 0 or leave == size or course.is_sight(leave))

  claim gets_round_somehow(course, leave)

  decreases size - leave

  if leave == size {
    gets_round_with(course, [], leave)
    return
  }

  rejoin = course.last_rejoin(leave)
  (from, to) = (course.junction_at(leave), course.junction_at(rejoin))
  can_get_round(course, rejoin)
  reach.any_way_joins(course.usable, [], course.junction_at(0), course.junction_at(0))
  reach.are_joined_through(course.usable, course.junction_at(0), from, to)
  prove every way: List<Leg> {
    every rest: List<Bypass> {
      if leads(course.usable, way, from, to)
          and course.gets_round(rest, rejoin)
          and rest.size <= size - rejoin {
        gets_round_somehow(course, leave)
      }
    }
  } by {
    bypass = Bypass { leave, rejoin, legs: if from == to { [] } else { way } }
    prove course.allows(bypass)
    gets_round_with(course, [bypass] + rest, leave)
  }
}

spec fn gets_round_somehow(course: Course, from: Size) -> Bool {
  any taken: List<Bypass> {
    course.gets_round(taken, from) and taken.size <= course.route.size - from
  }
}

proof fn gets_round_with(course: Course, taken: List<Bypass>, from: Size) {
  require course.gets_round(taken, from) and taken.size <= course.route.size - from
  claim gets_round_somehow(course, from)
}
