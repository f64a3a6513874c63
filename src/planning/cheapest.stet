// Chooses all of a route's detours together, since where one rejoins limits where the next may
// leave. It works back from the finish, and finds the cheapest way on from each position.
import ../../share/walk { Leg, totals }
import ./bypasses { Bypass, Cost, Course }
import ./shortest { Fence, Paths, Way, legs_to }

// The bypasses between some position and the finish, in order.
pub data Choice { bypasses: List<Bypass>, cost: Cost }

pub fn choice(course: Course) -> Choice? {
  var known = List<Choice?>.filled(course.route.size + 1, none)
  known[course.route.size] = Choice { bypasses: [], cost: Cost {} }
  paths = Paths.of(course.usable)
  for leave in reverse 0..course.route.size {
    known[leave] = choice_at(course, paths, leave, known)
  }

  known[0]
}

// `known` has the answer for each position after `leave`.
fn choice_at(course: Course, paths: Paths, leave: Size, known: [Choice?]) -> Choice? {
  require leave < course.route.size and known.size == course.route.size + 1

  var best = if course.closed.has(course.route[leave].segment) { none } else { known[leave + 1] }
  var missed = 0, unfenced: Map<Text, Way>? = none
  first_return = course.first_return(leave)
  for rejoin in leave + 1..=course.route.size {
    missed += course.open_meters(course.route[rejoin - 1])
    rest = known[rejoin] else continue
    least = Cost {
      left_out: rest.cost.left_out + course.left_out(leave, rejoin, first_return),
      meters: rest.cost.meters + missed,
      walked: rest.cost.walked,
      detours: rest.cost.detours + 1,
    }

    // Searching is the slow part, and most positions are too far from a closure to need it.
    if not beats(least, best) { continue }

    // One search serves for every place to rejoin, since more fence can only make a way longer.
    (from, to) = (course.junction_at(leave), course.junction_at(rejoin))
    if unfenced is none {
      unfenced = paths.shortest_from(from, course.fence_behind(leave))
    }

    ways = unfenced else panic("it has just been set")
    if not beats(walking(ways.get(to)?.distance else continue, least), best) { continue }

    legs = within(course.fence(leave, rejoin), paths, from, to, legs_to(to, ways)) else continue
    cost = walking(totals(legs).distance, least)
    if beats(cost, best) {
      best = Choice { bypasses: [Bypass { leave, rejoin, legs }] + rest.bypasses, cost }
    }
  }

  best
}

fn beats(cost: Cost, best: Choice?) -> Bool { cost < (best else return true).cost }

fn walking(meters: Int, cost: Cost) -> Cost {
  Cost { ..cost, meters: cost.meters + meters, walked: cost.walked + meters }
}

// It only searches again if the `unfenced` way crosses the fence.
fn within(fence: Fence, paths: Paths, from: Str, to: Str, take unfenced: List<Leg>) -> List<Leg>? {
  if unfenced.all(leg => fence.lets_through(leg)) { return unfenced }
  ways = paths.shortest_from(from, fence)
  if ways.has(to) { legs_to(to, ways) } else { none }
}
