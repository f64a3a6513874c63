// The shortest ways from one junction to all the others, by Dijkstra's algorithm.
import ../../share/walk { Leg, is_unbroken }

// The legs that may be walked, by the junction that they leave.
pub type Paths { leaving: Map<Text, List<Leg>> }
  claim every junction, legs in @leaving {
    every leg in legs { leg.from == junction }
  }

pub spec fn Paths.has(self, leg: Leg) -> Bool {
  @leaving.get(leg.from) is some(legs) and legs.has(leg)
}

pub fn Paths.of(legs: [Leg]) -> Paths {
  claim every leg: Leg { result.has(leg) == legs.has(leg) }

  var leaving = Map<Text, List<Leg>>()
  for done, leg in legs {
    invariant every junction, found in leaving {
      every other in found { other.from == junction }
    }

    invariant every other: Leg {
      (leaving.get(other.from) is some(found) and found.has(other)) == legs[..done].has(other)
    }

    leaving.get_or_insert(leg.from, []).push(leg)
  }

  Paths { leaving }
}

// What a search has to keep off.
pub data Fence { segments: Set<Text> = Set(), junctions: Set<Text> = Set() }

pub fn Fence.lets_through(self, leg: Leg) -> Bool {
  not @segments.has(leg.segment) and not @junctions.has(leg.to)
}

pub spec fn Paths.lead(self, legs: [Leg], start: Str, finish: Str, fence: Fence) -> Bool {
  is_unbroken(legs, start, finish) and every leg in legs { @has(leg) and fence.lets_through(leg) }
}

pub spec fn length(legs: [Leg]) -> Int { legs.sum(leg => leg.distance) }

// A search keeps just the last leg of each way, since copying whole ways took most of its time.
pub data Way { last: Leg?, distance: Int }

// Returns a way to each junction that can be reached.
pub fn Paths.shortest_from(self, start: Str, fence: Fence) -> Map<Text, Way> {
  claim @are_real(result, start, fence)

  // No walk over these paths is shorter, or gets to a junction that was left out.
  claim every other: List<Leg> {
    every finish: Text {
      if @lead(other, start, finish, fence) {
        result.get(finish) is some(way) and way.distance <= length(other)
      }
    }
  }

  var ways = Map<Text, Way>(), frontier = Map<Text, Int>()
  ways[start] = Way { last: none, distance: 0 }
  frontier[start] = 0
  while nearest(frontier) is some(junction) {
    invariant @are_real(ways, start, fence)
    invariant every leg: Leg {
      if @has(leg) and fence.lets_through(leg) {
        frontier.has(leg.from) or is_no_shortcut(leg, ways)
      }
    }

    frontier.swap_remove(junction)
    onward = @leaving.get(junction) else continue
    so_far = (ways.get(junction) else continue).distance
    for done, leg in onward {
      invariant @are_real(ways, start, fence) and ways.get(junction)?.distance == so_far
      invariant every other: Leg {
        if @has(other) and fence.lets_through(other) {
          frontier.has(other.from) or is_no_shortcut(other, ways) or onward[done..].has(other)
        }
      }

      // Most legs are no shortcut, and that's quicker to look up than the fence.
      distance = so_far + leg.distance
      if ways.get(leg.to) is some(known) and known.distance <= distance { continue }
      if not fence.lets_through(leg) { continue }
      ways[leg.to] = Way { last: leg, distance }
      frontier[leg.to] = distance
    }
  }

  prove every other: List<Leg> {
    every finish: Text {
      if @lead(other, start, finish, fence) {
        ways.get(finish) is some(way) and way.distance <= length(other)
      }
    }
  } by {
    none_is_shorter(self, ways, start, fence, other)
  }

  ways
}

// Traces a way that `shortest_from` found, back from its finish.
pub fn Paths.legs_of(
  self,
  ways: Map<Text, Way>,
  start: Str,
  finish: Str,
  fence: ProofOnly<Fence>,
) -> List<Leg> {
  proved require @are_real(ways, start, fence) and ways.has(finish)
  claim @lead(result, start, finish, fence)
  claim ways.get(finish) is some(way) and length(result) <= way.distance

  var legs = List<Leg>(), at = Text(finish)
  while ways.get(at)?.last is some(leg) {
    invariant @lead(legs, at, finish, fence)
    invariant ways.get(at) is some(here)
      and ways.get(finish) is some(way)
      and here.distance + length(legs) <= way.distance

    legs.insert(0, leg)
    at = leg.from
  }

  legs
}

// The frontier has its own copy of each distance, since looking them up took much of a search's
// time.
fn nearest(frontier: Map<Text, Int>) -> Text? {
  claim if result is none {
    every junction: Text { not frontier.has(junction) }
  }

  least = try frontier.values().min()
  for junction, distance in frontier {
    if distance == least { return junction }
  }

  panic("the least distance is one of them")
}

pub spec fn Paths.are_real(self, ways: Map<Text, Way>, start: Str, fence: Fence) -> Bool {
  ways.get(start) == Way { last: none, distance: 0 } and every finish, way in ways {
    way.distance >= 0
      and if way.last is some(leg) {
        @has(leg)
          and fence.lets_through(leg)
          and leg.to == finish
          and ways.get(leg.from) is some(before)
          and before.distance + leg.distance <= way.distance
      } else {
        finish == start
      }
  }
}

spec fn is_no_shortcut(leg: Leg, ways: Map<Text, Way>) -> Bool {
  so_far = ways.get(leg.from) else return true
  ways.get(leg.to) is some(known) and known.distance <= so_far.distance + leg.distance
}

// If no single leg is a shortcut, then no walk is. This goes by induction on the walk's last leg.
proof fn none_is_shorter(
  paths: Paths,
  ways: Map<Text, Way>,
  start: Str,
  fence: Fence,
  other: [Leg],
) {
  require ways.get(start) is some(way) and way.distance <= 0
  require every leg: Leg {
    if paths.has(leg) and fence.lets_through(leg) { is_no_shortcut(leg, ways) }
  }

  claim every finish: Text {
    if paths.lead(other, start, finish, fence) {
      ways.get(finish) is some(way) and way.distance <= length(other)
    }
  }

  if other.size > 0 {
    none_is_shorter(paths, ways, start, fence, other[..other.size - 1])
  }
}
