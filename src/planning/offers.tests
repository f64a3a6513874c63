// The proofs cover what an offer may contain. These tests compare which one is chosen with a slow
// search of every way there is.
import ../../share/route { Chain }
import ../helpers/dates { march, shut }
import ./sketches { both_ways, segment, sketch, spelled }

fn offered(ground: Ground, route: Route, day: Int = 1, direction: Direction = :forward) -> Text {
  spelled((ground.offer(route, direction, march(day)) else return "closed").legs)
}

const bridge_walk = Route { name: "Bridge", start: "a", chain: ["ab"] }

test "a closure covers its first and last days, and no others" {
  ground = Ground { segments: sketch("ab5 ax4 xb4"), closures: [shut("ab", first: 10, last: 12)] }
  expect [9, 10, 12, 13].map(day => offered(ground, bridge_walk, day: day))
    == ["ab", "axb", "axb", "ab"]
}

test "a harder way is passed over, even if it's the shortest or the only one" {
  ground = Ground { segments: sketch("ab5 ax1! xb1 ay9 yb9"), closures: [shut("ab")] }
  expect offered(ground, bridge_walk) == "ayb"
  expect offered(ground, Route { ..bridge_walk, grade: :moderate }) == "ayb"
  expect offered(ground, Route { ..bridge_walk, grade: :hard }) == "axb"
  expect offered(Ground { ..ground, closures: [shut("ab"), shut("yb")] }, bridge_walk) == "closed"
}

test "both directions take the same one of two detours that tie" {
  ground = Ground { segments: sketch("ab5 ax1 xb3 ay3 yb1"), closures: [shut("ab")] }
  expect offered(ground, bridge_walk) == "axb"
  expect offered(ground, bridge_walk, direction: :reverse) == "bxa"
}

test "a route that loses a summit is cut short, even if a longer detour takes its place" {
  ground = Ground { segments: sketch("ab5 bt1 bc5 ac20"), closures: [shut("bt"), shut("bc")] }
  route = Route { name: "Top", start: "a", chain: ["ab", "bt", "bt", "bc"] }
  cut_off = Ground { ..ground, closures: ground.closures + [shut("ab")] }
  expect offered(ground, route) == "abac" and offered(cut_off, route) == "ac"
  expect walk.standing(each(ground, cut_off).offer(route, each(:forward, :reverse), march(1)))
    is :cut_short
}

// ## Drawn networks

// Few junctions and short distances make for many ties, loops and parallel segments.
type Place = Int where 0 <= it <= 5
type Meters = Int where 1 <= it <= 9

data Path { from: Place, to: Place, meters: Meters, is_hard: Bool, is_closed: Bool }

// The route passes `stops` in order, along segments of its own. Where it goes between two places
// again, it takes the same segment. `others` are the rest of the network.
fn drawn(stops: [(Place, Meters, Bool)], others: [Path]) -> (Ground, Route)? {
  var ground = Ground { segments: Map(), closures: [] }, chain = List<Text>(), at: Place = 0
  for (to, meters, is_closed) in stops[..min(stops.size, 7)] {
    if to == at { continue }
    id = "route {min(at, to)}{max(at, to)}"
    if not ground.segments.has(id) {
      add(edit ground, id, Path { from: at, to, meters, is_hard: false, is_closed })
    }

    chain.push(id)
    at = to
  }

  for i, path in others[..min(others.size, 9)] {
    if path.from != path.to { add(edit ground, "other {i}", path) }
  }

  (ground, Route { name: "Drawn", start: "0", chain: try Chain.of(chain) })
}

fn add(edit ground: Ground, id: Str, path: Path) {
  grade: Grade = if path.is_hard { :moderate } else { :easy }
  ground.segments[id] = segment("{path.from}", "{path.to}", path.meters, grade: grade)
  if path.is_closed { ground.closures.push(shut(id)) }
}

// Tries every way that passes no junction twice.
fn least_distance(ground: Ground, passed: [Text], finish: Str) -> Int? {
  here = passed[passed.size - 1]
  if here == finish { return 0 }
  both_ways(ground.segments)
    .filter(leg => leg.from == here and not passed.has(leg.to) and leg.grade is :easy)
    .filter(leg => not ground.closures.any(closure => closure.segment == leg.segment))
    .filter_map(
      leg => least_distance(ground, passed + [leg.to], finish).map(rest => rest + leg.distance)
    )
    .min()
}

fn usual_legs(ground: Ground, route: Route) -> List<Leg> {
  follow(route.start, route.chain, ground.segments) else panic("it's drawn unbroken")
}

test "a route between two places is offered exactly when some suitable way joins them" (
  stops: List<(Place, Meters, Bool)>,
  others: List<Path>,
) {
  (ground, route) = drawn(stops, others) else return
  usual = usual_legs(ground, route)
  finish = usual[usual.size - 1].to
  if finish == route.start { return }
  expect (ground.offer(route, :forward, march(1)) is none)
    == (least_distance(ground, ["0"], finish) is none)
}

test "a detour and the open route that it misses add up to the shortest way round the closure" (
  meters: [Meters; 4],
  first: Place,
  count: Place,
  others: List<Path>,
) {
  (from, to) = (first % 4, min(4, first % 4 + 1 + count % 2))
  stops = [1, 2, 3, 4].map(place => (Place(place), meters[place - 1], from < place <= to))
  (ground, route) = drawn(stops, others) else panic("it has four legs")
  plan = ground.offer(route, :forward, march(1)) else return
  expect plan.detours.size == 1
  expect Set.of(plan.legs.map(leg => Text(leg.to)) + ["0"]).size == plan.legs.size + 1
  missed = plan.detours[0].replaces.filter(leg => not ground.closed_on(march(1)).has(leg.segment))

  // A way round keeps off the stops before it leaves the route, and those after it rejoins.
  var costs = List<Int>()
  for leave in 0..=from {
    for rejoin in to..=4 {
      outside = [0, 1, 2, 3, 4].filter(it => it < leave or it > rejoin).map(it => "{it}")
      way = least_distance(ground, outside + ["{leave}"], "{rejoin}") else continue
      costs.push(way + meters[leave..from].sum() + meters[to..rejoin].sum())
    }
  }

  expect totals(plan.detours[0].legs + missed).distance == costs.min()
}

test "the detours that a plan lists are those in its walk, and each replaces something closed" (
  stops: List<(Place, Meters, Bool)>,
  others: List<Path>,
  direction: Direction,
) {
  (ground, route) = drawn(stops, others) else return
  plan = ground.offer(route, direction, march(1)) else return
  expect plan.detours.flat_map(detour => detour.legs) == plan.legs.filter(leg => leg.is_detour)
  closed = ground.closed_on(march(1))
  expect plan.detours.all(detour => detour.replaces.any(leg => closed.has(leg.segment)))
  kept = plan.legs.filter(leg => not leg.is_detour)
  expect kept.size + plan.detours.sum(detour => detour.replaces.size) == route.chain.size
}
