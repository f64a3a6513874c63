// What must never happen to a walker, put without regard to how detours are chosen.
import ../../share/walk { Leg, Standing }
import ../helpers/dates { shut }
import ./drawn {
  Drawing, any_day, circuits, drawings, drawings_of_every_shape, drawings_with_sights, lines,
  summits, there_and_back,
}
import ./sketches { spelled }
import ./slow_planner { has_to_borrow }

fn walk_on(drawing: Drawing) -> List<Leg>? {
  drawing.ground.offer(drawing.route, :forward, any_day)?.legs
}

// Prints the drawing if it's false.
fn expect_of(drawing: Drawing, is_so: Bool) {
  expect (if is_so { "" } else { "{drawing.described()}: {spelled(walk_on(drawing) else [])}" })
    == ""
}

fn can_reach(drawing: Drawing, goal: u8, without: [Text] = []) -> Bool {
  var reached: List<u8> = [drawing.stops[0]]
  for _ in 0..7 {
    for id, segment in drawing.ground.segments {
      if segment.grade is :hard or drawing.ground.closures.any(it => it.segment == id) { continue }
      if without.has(id) { continue }
      if reached.has(id[0]) != reached.has(id[1]) { reached.extend([id[0], id[1]]) }
    }
  }

  reached.has(goal)
}

test "closing another segment never opens a closed route" (seed: u32) {
  for drawing in drawings_of_every_shape(seed) + drawings_with_sights(seed) {
    if walk_on(drawing) is not none { continue }
    for id, _ in drawing.ground.segments {
      var worse = copy drawing
      worse.ground.closures.push(shut(id))
      expect_of(worse, walk_on(worse) is none)
    }
  }
}

test "on a line, or a circuit that needn't borrow, a walker passes no stop or segment of it twice" (
  seed: u32,
) {
  for drawing in drawings(seed, lines + circuits) {
    legs = walk_on(drawing) else continue
    is_circuit = circuits.has(drawing.stops)
    if is_circuit and has_to_borrow(drawing) { continue }
    passed = spelled(legs)[(if is_circuit { 1 } else { 0 })..]
    expect_of(drawing, drawing.stops.bytes.all(stop => passed.bytes.count(it => it == stop) <= 1))
    expect_of(drawing, drawing.route.chain.all(id => legs.count(leg => leg.segment == id) <= 1))
  }
}

test "on a line, a walker never turns round" (seed: u32) {
  for drawing in drawings(seed, lines) {
    legs = walk_on(drawing) else continue
    for i in 1..legs.size { expect_of(drawing, legs[i].segment != legs[i - 1].segment) }
  }
}

test "a route there and back gets to its far end whenever that can be reached, and just once" (
  seed: u32,
) {
  for drawing in drawings(seed, there_and_back) {
    far_end = drawing.stops[drawing.stops.size / 2]
    visits = spelled(walk_on(drawing) else []).bytes.count(stop => stop == far_end)
    expect_of(drawing, visits == if can_reach(drawing, far_end) { 1 } else { 0 })
  }
}

test "a route gets to its summit whenever that and the finish can be reached" (seed: u32) {
  for drawing in drawings(seed, summits) {
    finish = drawing.stops[drawing.stops.size - 1]
    gets_there = spelled(walk_on(drawing) else []).contains("d")
    expect_of(drawing, gets_there == (can_reach(drawing, 'd') and can_reach(drawing, finish)))
  }
}

test "a circuit isn't closed while one of its stops can be reached by another way in" (seed: u32) {
  for drawing in drawings(seed, circuits) {
    if walk_on(drawing) is not none { continue }
    for stop in 1..drawing.route.chain.size {
      own_ways_in = drawing.route.chain[stop - 1..stop + 1]
      expect_of(drawing, not can_reach(drawing, drawing.stops[stop], without: own_ways_in))
    }
  }
}

test "a route of any shape between two places is only closed if nothing joins them" (seed: u32) {
  for drawing in drawings_of_every_shape(seed) + drawings_with_sights(seed) {
    finish = drawing.stops[drawing.stops.size - 1]
    if finish == drawing.stops[0] { continue }
    expect_of(drawing, (walk_on(drawing) is not none) == can_reach(drawing, finish))
  }
}

test "a walker is never sent off a part of the route that's all open" (seed: u32) {
  for drawing in drawings_of_every_shape(seed) + drawings_with_sights(seed) {
    plan = drawing.ground.offer(drawing.route, :forward, any_day) else continue
    for detour in plan.detours {
      closures = drawing.ground.closures
      expect_of(drawing, detour.replaces.any(leg => closures.any(it => it.segment == leg.segment)))
    }
  }
}

test "a walker gets to every sight that can be reached, and is told if they miss any other" (
  seed: u32,
) {
  for drawing in drawings_with_sights(seed) {
    plan = drawing.ground.offer(drawing.route, :forward, any_day) else continue
    for sight in drawing.route.sights {
      gets_there = spelled(plan.legs).contains(sight)
      expect_of(drawing, gets_there == can_reach(drawing, sight[0]))
      expect_of(drawing, gets_there or walk.standing(plan) is :cut_short)
    }
  }
}

test "marking one more sight never closes a route" (seed: u32) {
  for drawing in drawings_with_sights(seed) {
    var fewer = copy drawing
    while fewer.route.sights.pop() is not none {
      expect_of(drawing, walk_on(drawing) is not none or walk_on(fewer) is none)
    }
  }
}

// Most of the tests above would pass if every drawn route were closed.
test "the drawings have every standing but open, and circuits that borrow or have several detours" {
  var standings = List<Standing>(), most_detours = 0, borrowing = 0
  for seed in 0..40 {
    for drawing in drawings(u32(seed), circuits) {
      offer = drawing.ground.offer(drawing.route, :forward, any_day)
      standings.push(walk.standing(offer))
      most_detours = max(most_detours, offer?.detours.size else 0)
      if has_to_borrow(drawing) { borrowing += 1 }
    }
  }

  for wanted in [Standing.detoured, :cut_short, :closed] {
    expect standings.count(it => it == wanted) >= 5
  }

  expect most_detours >= 2 and borrowing >= 5
}

test "the drawings have sights that open a route, that change its walk, and that are out of reach" {
  var opened = 0, changed = 0, out_of_reach = 0
  for seed in 0..20 {
    for drawing in drawings_with_sights(u32(seed)) {
      (legs, plain) = (walk_on(drawing) else continue, walk_on(drawing.with_no_sights()))
      if plain is none { opened += 1 } else if plain != legs { changed += 1 }
      if drawing.route.sights.any(sight => not can_reach(drawing, sight[0])) { out_of_reach += 1 }
    }
  }

  expect opened >= 5 and changed >= 5 and out_of_reach >= 5
}
