// Chooses all of a route's detours together, since where one rejoins limits where the next may
// leave. It works back from the finish, and finds the cheapest way on from each position.
import ../../share/walk { Leg, totals }
import ./bypasses { Bypass, Cost, Course, Price, Leeway, fence_behind }
import ./shortest { Fence, Paths, Way, length }

// The bypasses between some position and the finish, in order.
pub data Choice { bypasses: List<Bypass>, cost: Cost }

// It gets round every closure, and nothing else that does is cheaper. It's only none if nothing
// does.
pub spec fn is_best_choice(course: Course, found: Choice?, from: Int) -> Bool {
  is_valid_choice(course, found, from) and every other: List<Bypass> {
    if course.gets_round(other, from) { costs_at_most(found, course.price(other)) }
  }
}

// If there is one, it gets round every closure, and its cost is the true one.
spec fn is_valid_choice(course: Course, found: Choice?, from: Int) -> Bool {
  chosen = found else return true
  course.gets_round(chosen.bypasses, from) and chosen.cost.price() == course.price(chosen.bypasses)
}

spec fn costs_at_most(found: Choice?, price: Price) -> Bool {
  found is some(chosen) and chosen.cost.price().is_at_most(price)
}

pub fn choice(course: Course) -> Choice? {
  claim is_best_choice(course, result, 0)

  var known = List<Choice?>.filled(course.route.size + 1, none)
  known[course.route.size] = Choice { bypasses: [], cost: Cost {} }
  paths = Paths.of(course.usable)
  for leave in reverse 0..course.route.size {
    // The loop goes backward, so here `leave` is the last position that was done.
    invariant known.size == course.route.size + 1
    invariant every later in leave..known.size { is_best_choice(course, known[later], later) }

    known[leave] = choice_at(course, paths, leave, known)
  }

  known[0]
}

// `known` has the answer for each position after `leave`.
fn choice_at(course: Course, paths: Paths, leave: Size, known: [Choice?]) -> Choice? {
  require leave < course.route.size and known.size == course.route.size + 1
  proved require every leg: Leg { paths.has(leg) == course.usable.has(leg) }
  proved require every later in leave + 1..known.size {
    is_best_choice(course, known[later], later)
  }

  claim is_best_choice(course, result, leave)

  on_route = if course.closed.has(course.route[leave].segment) { none } else { known[leave + 1] }
  keeping_off = improved(course, paths, leave, known, :keeping_off, on_route)
  best = improved(course, paths, leave, known, :borrowing, keeping_off)
  prove every other: List<Bypass> {
    if course.gets_round(other, leave) { costs_at_most(best, course.price(other)) }
  } by {
    first_step_decides(course, leave, known, best, other)
  }

  best
}

// Tries a bypass from `leave` to each position where one may rejoin, and returns the best of those
// and `so_far`. It counts each one that it finds by `:borrowing` as borrowing. If one doesn't, it
// was already tried for less, and so can't win.
fn improved(
  course: Course,
  paths: Paths,
  leave: Size,
  known: [Choice?],
  leeway: Leeway,
  so_far: Choice?,
) -> Choice? {
  require leave < course.route.size and known.size == course.route.size + 1
  proved require every leg: Leg { paths.has(leg) == course.usable.has(leg) }
  proved require every later in leave + 1..known.size {
    is_valid_choice(course, known[later], later)
  }

  proved require is_valid_choice(course, so_far, leave)
  proved require leeway is :keeping_off or every other: Bypass {
    if other.leave == leave and not course.borrows(other) {
      is_no_better(course, other, known, so_far)
    }
  }

  claim is_valid_choice(course, result, leave)
  claim if so_far is some(before) { costs_at_most(result, before.cost.price()) }
  claim every other: Bypass {
    if other.leave == leave and course.allows_with(other, leeway) {
      is_no_better(course, other, known, result)
    }
  }

  var best = so_far, missed = 0, from_leave: Map<Text, Way>? = none
  first_return = course.first_return(leave)
  for rejoin in leave + 1..=course.last_rejoin(leave) {
    invariant missed == course.missed_meters(leave, rejoin - 1)
    invariant if from_leave is some(ways) { is_search_from(course, paths, leave, leeway, ways) }
    invariant is_valid_choice(course, best, leave)
    invariant if so_far is some(before) { costs_at_most(best, before.cost.price()) }
    invariant every other: Bypass {
      if other.leave == leave and other.rejoin < rejoin and course.allows_with(other, leeway) {
        is_no_better(course, other, known, best)
      }
    }

    missed += course.open_meters(course.route[rejoin - 1])
    rest = known[rejoin] else continue
    least = Cost {
      left_out: rest.cost.left_out + course.left_out(leave, rejoin, first_return),
      borrowing: rest.cost.borrowing + (if leeway is :borrowing { 1 } else { 0 }),
      meters: rest.cost.meters + missed,
      walked: rest.cost.walked,
      detours: rest.cost.detours + 1,
    }

    // Searching is the slow part, and most positions are too far from a closure to need it.
    if not beats(least, best) { continue }
    if from_leave is none { from_leave = search_from(course, paths, leave, leeway) }
    ways = from_leave else panic("it has just been set")
    way = ways.get(course.junction_at(rejoin)) else continue
    if not beats(walking(way.distance, least), best) { continue }

    bypass = shortest_bypass(course, paths, leave, rejoin, leeway, ways) else continue
    cost = walking(totals(bypass.legs).distance, least)
    if not beats(cost, best) { continue }
    prove if leeway is :borrowing and not course.borrows(bypass) {
      is_no_better(course, bypass, known, so_far)
    }

    prove course.borrows(bypass) == (leeway is :borrowing)
    prove cost.price() == course.price_with(bypass, rest.cost.price())
    best = Choice { bypasses: [bypass] + rest.bypasses, cost }
  }

  best
}

fn beats(cost: Cost, best: Choice?) -> Bool { cost < (best else return true).cost }

fn walking(meters: Int, cost: Cost) -> Cost {
  Cost { ..cost, meters: cost.meters + meters, walked: cost.walked + meters }
}

// One search serves for every place to rejoin, since more fence can only make a way longer.
fn search_from(course: Course, paths: Paths, leave: Size, leeway: Leeway) -> Map<Text, Way> {
  require leave < course.route.size
  proved require every leg: Leg { paths.has(leg) == course.usable.has(leg) }
  claim is_search_from(course, paths, leave, leeway, result)

  (from, fence) = (course.junction_at(leave), fence_behind(course, leave, leeway))
  prove every other: Bypass {
    if other.leave == leave and course.allows_with(other, leeway) {
      paths.lead(other.legs, from, course.junction_at(other.rejoin), fence)
    }
  }

  paths.shortest_from(from, fence)
}

spec fn is_search_from(
  course: Course,
  paths: Paths,
  leave: Size,
  leeway: Leeway,
  ways: Map<Text, Way>,
) -> Bool {
  leave < course.route.size
    and paths.are_real(ways, course.junction_at(leave), fence_behind(course, leave, leeway))
    and every other: Bypass {
      if other.leave == leave and course.allows_with(other, leeway) {
        ways.get(course.junction_at(other.rejoin)) is some(way)
          and way.distance <= length(other.legs)
      }
    }
}

// `from_leave` only keeps off the fence behind, so this searches again if its way crosses the rest
// of the fence.
fn shortest_bypass(
  course: Course,
  paths: Paths,
  leave: Size,
  rejoin: Size,
  leeway: Leeway,
  from_leave: Map<Text, Way>,
) -> Bypass? {
  require leave < rejoin <= course.route.size
  proved require course.skips_no_sight(leave, rejoin)
  proved require every leg: Leg { paths.has(leg) == course.usable.has(leg) }
  proved require is_search_from(course, paths, leave, leeway, from_leave)
    and from_leave.has(course.junction_at(rejoin))
  claim if result is some(found) {
    found.leave == leave and found.rejoin == rejoin and course.allows_with(found, leeway)
  }

  claim every other: Bypass {
    if other.leave == leave and other.rejoin == rejoin and course.allows_with(other, leeway) {
      result is some(found) and length(found.legs) <= length(other.legs)
    }
  }

  (from, to, fence) = (
    course.junction_at(leave),
    course.junction_at(rejoin),
    bypasses.fence(course, leave, rejoin, leeway),
  )
  legs = paths.legs_of(from_leave, from, to, proof_only(fence_behind(course, leave, leeway)))
  if legs.all(leg => fence.lets_through(leg)) { return Bypass { leave, rejoin, legs } }
  ways = paths.shortest_from(from, fence)
  if not ways.has(to) { return none }
  Bypass { leave, rejoin, legs: paths.legs_of(ways, from, to, proof_only(fence)) }
}

spec fn is_no_better(course: Course, other: Bypass, known: [Choice?], best: Choice?) -> Bool {
  if course.allows(other) and known.get(other.rejoin) is some(some(rest)) {
    costs_at_most(best, course.price_with(other, rest.cost.price()))
  } else {
    true
  }
}

// Any other way on from `leave` begins with a bypass or with the route's next leg, and then does no
// better than what's known.
proof fn first_step_decides(
  course: Course,
  leave: Size,
  known: [Choice?],
  best: Choice?,
  other: [Bypass],
) {
  require leave < course.route.size and known.size == course.route.size + 1
  require every later in leave + 1..known.size { is_best_choice(course, known[later], later) }
  require if not course.closed.has(course.route[leave].segment) and known[leave + 1] is some(on) {
    costs_at_most(best, on.cost.price())
  }

  require every first: Bypass {
    if first.leave == leave { is_no_better(course, first, known, best) }
  }

  claim if course.gets_round(other, leave) { costs_at_most(best, course.price(other)) }

  if not course.gets_round(other, leave) { return }
  if other.size > 0 and other[0].leave == leave {
    prove course.gets_round(other[1..], other[0].rejoin)
    prove is_best_choice(course, known[other[0].rejoin], other[0].rejoin)
    prove costs_at_most(known[other[0].rejoin], course.price(other[1..]))
    prove is_no_better(course, other[0], known, best)
  } else {
    prove course.gets_round(other, leave + 1)
    prove is_best_choice(course, known[leave + 1], leave + 1)
    prove costs_at_most(known[leave + 1], course.price(other))
  }
}
