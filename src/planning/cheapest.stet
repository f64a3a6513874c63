// Chooses all of a route's detours together, since where one rejoins limits where the next may
// leave. It works back from the finish, and finds the cheapest way on from each position.
import ./bypasses { Bypass, Cost, Course }
import ./shortest { Paths, Way }

// The bypasses between some position and the finish, in order.
pub data Choice { bypasses: List<Bypass>, cost: Cost }

pub fn choice(course: Course) -> Choice? {
  var known = List<Choice?>.filled(course.route.size + 1, none)
  known[course.route.size] = Choice { bypasses: [], cost: Cost {} }
  for leave in reverse 0..course.route.size { known[leave] = choice_at(course, leave, known) }
  known[0]
}

// `known` has the answer for each position after `leave`.
fn choice_at(course: Course, leave: Size, known: [Choice?]) -> Choice? {
  require leave < course.route.size and known.size == course.route.size + 1

  var best = if course.closed.has(course.route[leave].segment) { none } else { known[leave + 1] }
  var missed = 0, ways: Map<Text, Way>? = none
  first_return = course.first_return(leave)
  for rejoin in leave + 1..=course.route.size {
    missed += course.open_meters(course.route[rejoin - 1])
    rest = known[rejoin] else continue
    least = Cost {
      left_out: rest.cost.left_out + course.left_out(leave, rejoin, first_return),
      meters: rest.cost.meters + missed,
      walked: rest.cost.walked,
      detours: rest.cost.detours + 1,
    }

    // Searching is the slow part, and most positions are too far from a closure to need it.
    if not beats(least, best) { continue }
    if ways is none { ways = unfenced_ways(course, leave) }
    unfenced = ways?.get(course.junction_at(rejoin)) else continue
    if not beats(walking(unfenced, least), best) { continue }
    way = fenced_way(course, leave, rejoin, unfenced) else continue
    if not beats(walking(way, least), best) { continue }
    best = Choice {
      bypasses: [Bypass { leave, rejoin, legs: way.legs }] + rest.bypasses,
      cost: walking(way, least),
    }
  }

  best
}

fn beats(cost: Cost, best: Choice?) -> Bool { cost < (best else return true).cost }

fn walking(way: Way, cost: Cost) -> Cost {
  Cost { ..cost, meters: cost.meters + way.distance, walked: cost.walked + way.distance }
}

// One search serves for every place to rejoin, since a fence can only make a way longer.
fn unfenced_ways(course: Course, leave: Size) -> Map<Text, Way> {
  require leave < course.route.size

  Paths.of(course.usable.filter(leg => not course.turns_back(leave, leg)))
    .shortest_from(course.junction_at(leave))
}

fn fenced_way(course: Course, leave: Size, rejoin: Size, unfenced: Way) -> Way? {
  require leave < rejoin <= course.route.size

  fence = course.fence(leave, rejoin)
  if unfenced.legs.all(leg => fence.lets_through(leg)) { return unfenced }
  legs = course.usable.filter(leg => not course.turns_back(leave, leg) and fence.lets_through(leg))
  Paths.of(legs).shortest_from(course.junction_at(leave)).get(course.junction_at(rejoin))
}
