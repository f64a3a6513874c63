// The shortest ways from one junction to all the others, by Dijkstra's algorithm.
import ../../share/walk { Leg, is_unbroken }

// The legs that may be walked, by the junction that they leave.
pub type Paths { leaving: Map<Text, List<Leg>> }
  claim every junction, legs in @leaving {
    every leg in legs { leg.from == junction }
  }

pub spec fn Paths.has(self, leg: Leg) -> Bool {
  @leaving.get(leg.from) is some(legs) and legs.has(leg)
}

pub fn Paths.of(legs: [Leg]) -> Paths {
  claim every leg: Leg { result.has(leg) == legs.has(leg) }

  var leaving = Map<Text, List<Leg>>()
  for done, leg in legs {
    invariant every junction, found in leaving {
      every other in found { other.from == junction }
    }

    invariant every other: Leg {
      (leaving.get(other.from) is some(found) and found.has(other)) == legs[..done].has(other)
    }

    leaving.get_or_insert(leg.from, []).push(leg)
  }

  Paths { leaving }
}

pub data Way { legs: List<Leg>, distance: Int }

pub spec fn Paths.lead(self, legs: [Leg], start: Str, finish: Str) -> Bool {
  is_unbroken(legs, start, finish) and every leg in legs { @has(leg) }
}

pub spec fn length(legs: [Leg]) -> Int { legs.sum(leg => leg.distance) }

// Returns a way to each junction that can be reached.
pub fn Paths.shortest_from(self, start: Str) -> Map<Text, Way> {
  claim every finish, way in result {
    @lead(way.legs, start, finish) and way.distance == length(way.legs)
  }

  // No walk over these paths is shorter, or gets to a junction that was left out.
  claim every other: List<Leg> {
    every finish: Text {
      if @lead(other, start, finish) {
        result.get(finish) is some(way) and way.distance <= length(other)
      }
    }
  }

  var ways = Map<Text, Way>(), frontier = Set<Text>()
  ways[start] = Way { legs: [], distance: 0 }
  frontier.add(start)
  while nearest(frontier, ways) is some(junction) {
    invariant @are_real(ways, start)
    invariant every leg: Leg {
      if @has(leg) { frontier.has(leg.from) or is_no_shortcut(leg, ways) }
    }

    frontier.swap_remove(junction)
    onward = @leaving.get(junction) else continue
    for done, leg in onward {
      invariant @are_real(ways, start)
      invariant every other: Leg {
        if @has(other) {
          frontier.has(other.from) or is_no_shortcut(other, ways) or onward[done..].has(other)
        }
      }

      if try_leg(edit ways, leg) { frontier.add(leg.to) }
    }
  }

  prove every other: List<Leg> {
    every finish: Text {
      if @lead(other, start, finish) {
        ways.get(finish) is some(way) and way.distance <= length(other)
      }
    }
  } by {
    none_is_shorter(self, ways, start, other)
  }

  ways
}

fn nearest(frontier: Set<Text>, ways: Map<Text, Way>) -> Text? {
  claim if result is none {
    every junction: Text { not frontier.has(junction) }
  }

  frontier.keys().min_by(junction => ways.get(junction)?.distance else 0)
}

// Goes on along `leg`, and returns whether that's the shortest way yet to its end.
fn try_leg(edit ways: Map<Text, Way>, leg: Leg) -> Bool {
  so_far = ways.get(leg.from) else return false
  distance = so_far.distance + leg.distance
  if ways.get(leg.to) is some(known) and known.distance <= distance { return false }
  ways[leg.to] = Way { legs: so_far.legs + [leg], distance }
  true
}

spec fn Paths.are_real(self, ways: Map<Text, Way>, start: Str) -> Bool {
  ways.get(start) is some(first) and first.distance <= 0 and every finish, way in ways {
    @lead(way.legs, start, finish) and way.distance == length(way.legs)
  }
}

spec fn is_no_shortcut(leg: Leg, ways: Map<Text, Way>) -> Bool {
  so_far = ways.get(leg.from) else return true
  ways.get(leg.to) is some(known) and known.distance <= so_far.distance + leg.distance
}

// If no single leg is a shortcut, then no walk is. This goes by induction on the walk's last leg.
proof fn none_is_shorter(paths: Paths, ways: Map<Text, Way>, start: Str, other: [Leg]) {
  require ways.get(start) is some(way) and way.distance <= 0
  require every leg: Leg {
    if paths.has(leg) { is_no_shortcut(leg, ways) }
  }

  claim every finish: Text {
    if paths.lead(other, start, finish) {
      ways.get(finish) is some(way) and way.distance <= length(other)
    }
  }

  if other.size > 0 { none_is_shorter(paths, ways, start, other[..other.size - 1]) }
}
