// A slow planner, written from NOTES.md, that tries every set of detours there is. It shares no
// code with the real one, and has to stay that way.
import ../../share/walk { Plan }
import ./drawn { Drawing, any_day, drawings_of_every_shape, drawings_with_sights }

// Stops lost with a summit or a loop, detours that cross or borrow the rest of the route, detours
// plus open route missed, detours alone, and their count.
type Price = (Int, Int, Int, Int, Int)

const free: Price = (0, 0, 0, 0, 0)

fn plus(one: Price, other: Price) -> Price {
  (one.0 + other.0, one.1 + other.1, one.2 + other.2, one.3 + other.3, one.4 + other.4)
}

fn is_shut(drawing: Drawing, id: Str) -> Bool {
  drawing.ground.closures.any(closure => closure.segment == id)
}

// A segment, and the junction that it's walked to.
type Step = (Text, u8)

fn meters_of(drawing: Drawing, id: Str) -> Int {
  drawing.ground.segments.get(id)?.distance else panic("it's drawn")
}

// The price of going by `steps` from stop number `leave` to stop number `rejoin`.
fn price(drawing: Drawing, leave: Int, rejoin: Int, steps: [Step]) -> Price {
  walked = steps.sum(step => meters_of(drawing, step.0))
  stops = drawing.stops.bytes[leave..rejoin + 1]
  comes_back = stops.any(stop => stops.count(other => other == stop) > 1)
  lost = if walked == 0 { stops.size - 1 } else if comes_back { stops.size - 2 } else { 0 }
  missed = drawing.route.chain[leave..rejoin]
    .filter(id => not is_shut(drawing, id))
    .sum(id => meters_of(drawing, id))

  borrows = steps.any(((id, to)) => is_on_the_rest(drawing, leave, rejoin, id, to))
  (lost, if borrows { 1 } else { 0 }, walked + missed, walked, 1)
}

// The junctions and segments of the rest of the route, going from `near` by `step`.
fn rest_of_route(drawing: Drawing, near: Int, far: Int, step: Int) -> List<(u8, Text)> {
  var rest = List<(u8, Text)>(), at = near, has_been_back = false
  while 0 <= at + step < drawing.stops.size {
    (stop, id) = (drawing.stops[at + step], drawing.route.chain[min(at, at + step)])
    rest.push((stop, id))
    if stop == drawing.stops[far] { break }
    if stop == drawing.stops[near] and not has_been_back {
      has_been_back = true
      if id != rest[0].1 { rest.clear() }
    }

    at += step
  }

  rest
}

fn may_take(drawing: Drawing, leave: Int, rejoin: Int, id: Str) -> Bool {
  chain = drawing.route.chain
  if is_shut(drawing, id) or drawing.ground.segments.get(id)?.grade == some(:hard) { return false }
  (leave == 0 or chain[leave - 1] != id or is_at_a_sight(drawing, leave))
    and (chain.get(rejoin) != id or is_at_a_sight(drawing, rejoin))
}

// Whether the stop is at a sight that's within reach.
fn is_at_a_sight(drawing: Drawing, stop: Int) -> Bool {
  drawing.route.sights.has(drawing.stops[stop..stop + 1])
    and is_joined(drawing, [drawing.stops[0]], drawing.stops[stop])
}

fn is_joined(drawing: Drawing, reached: [u8], goal: u8) -> Bool {
  for id, segment in drawing.ground.segments {
    if is_shut(drawing, id) or segment.grade is :hard { continue }
    if reached.has(id[0]) != reached.has(id[1]) {
      return is_joined(drawing, reached + [id[0], id[1]], goal)
    }
  }

  reached.has(goal)
}

fn skips_a_sight(drawing: Drawing, leave: Int, rejoin: Int) -> Bool {
  for stop in leave + 1..rejoin {
    if is_at_a_sight(drawing, stop) { return true }
  }

  false
}

fn is_on_the_rest(drawing: Drawing, leave: Int, rejoin: Int, id: Str, to: u8) -> Bool {
  rest = rest_of_route(drawing, leave, rejoin, -1) + rest_of_route(drawing, rejoin, leave, 1)
  (rest.any(it => it.1 == id) and not drawing.route.chain[leave..rejoin].has(id))
    or (rest.any(it => it.0 == to) and not drawing.stops.bytes[leave..rejoin + 1].has(to))
}

// Tries every way that passes no junction twice.
fn least_price(drawing: Drawing, leave: Int, rejoin: Int, steps: [Step]) -> Price? {
  passed = [drawing.stops[leave]] + steps.map(step => step.1)
  here = passed[passed.size - 1]
  if here == drawing.stops[rejoin] { return price(drawing, leave, rejoin, steps) }
  var found = List<Price>()
  for id, _ in drawing.ground.segments {
    to = if id[0] == here { id[1] } else if id[1] == here { id[0] } else { continue }
    if passed.has(to) or not may_take(drawing, leave, rejoin, id) { continue }
    found.push(least_price(drawing, leave, rejoin, steps + [(id, to)]) else continue)
  }

  found.min()
}

// The price of each way from stop number `at` to the finish, and whether any walking is left in it.
fn every_way(drawing: Drawing, at: Int) -> List<(Price, Bool)> {
  chain = drawing.route.chain
  if at == chain.size { return [(free, false)] }
  var found = List<(Price, Bool)>()
  if not is_shut(drawing, chain[at]) {
    for (rest, _) in every_way(drawing, at + 1) { found.push((rest, true)) }
  }

  for rejoin in at + 1..=chain.size {
    if not chain[at..rejoin].any(id => is_shut(drawing, id)) { continue }
    if skips_a_sight(drawing, at, rejoin) { continue }
    detour = least_price(drawing, at, rejoin, []) else continue
    for (rest, has_walking) in every_way(drawing, rejoin) {
      found.push((plus(detour, rest), has_walking or detour.3 > 0))
    }
  }

  found
}

fn cheapest(drawing: Drawing) -> Price? {
  every_way(drawing, 0).filter(way => way.1).map(way => way.0).min()
}

// Whether the best walk has to cross or borrow the rest of the route.
pub fn has_to_borrow(drawing: Drawing) -> Bool { cheapest(drawing) is some(best) and best.1 > 0 }

// Reads the plan's walk along the route. It's none if that doesn't fit, or a detour isn't allowed.
fn price_of(
  drawing: Drawing,
  plan: Plan,
  detours_done: Int = 0,
  at: Int = 0,
  done: Int = 0,
) -> Price? {
  chain = drawing.route.chain
  if at == chain.size {
    return if done == plan.legs.size and detours_done == plan.detours.size { free } else { none }
  }

  if plan.detours.get(detours_done) is some(detour)
      and chain[at..].starts_with(detour.replaces.map(leg => Text(leg.segment)))
      and plan.legs[done..].starts_with(detour.legs) {
    rejoin = at + detour.replaces.size
    if detour.legs.all(leg => may_take(drawing, at, rejoin, leg.segment))
        and not skips_a_sight(drawing, at, rejoin)
        and price_of(drawing, plan, detours_done + 1, rejoin, done + detour.legs.size)
          is some(rest) {
      steps = detour.legs.map(leg => (Text(leg.segment), leg.to[0]))
      return plus(price(drawing, at, rejoin, steps), rest)
    }
  }

  if plan.legs.get(done)?.segment != chain[at] { return none }
  price_of(drawing, plan, detours_done, at + 1, done + 1)
}

test "a route of any shape gets the cheapest detours that are allowed, and is closed if it has none" (
  seed: u32,
) {
  for drawing in drawings_of_every_shape(seed) {
    offered = drawing.ground.offer(drawing.route, :forward, any_day)
      .map(plan => price_of(drawing, plan) else panic("not allowed: {drawing.described()}"))

    expect (drawing.described(), offered) == (drawing.described(), cheapest(drawing))
  }
}

fn misses_one_within_reach(drawing: Drawing, offer: Plan?) -> Bool {
  passed = (offer?.legs else []).map(leg => leg.to[0])
  drawing.route.sights.any(
    sight => not passed.has(sight[0]) and is_joined(drawing, [drawing.stops[0]], sight[0])
  )
}

test "detours are only chosen again if they miss a sight within reach, and then are the cheapest that skip none" (
  seed: u32,
) {
  for drawing in drawings_with_sights(seed) {
    plain = drawing.ground.offer(drawing.with_no_sights().route, :forward, any_day)
    offer = drawing.ground.offer(drawing.route, :forward, any_day)
    if misses_one_within_reach(drawing, plain) {
      offered =
        offer.map(plan => price_of(drawing, plan) else panic("not allowed: {drawing.described()}"))
      expect (drawing.described(), offered) == (drawing.described(), cheapest(drawing))
    } else {
      expect (drawing.described(), offer?.legs) == (drawing.described(), plain?.legs)
    }
  }
}
