import ./trail
import ./walk { Totals }

fn segment(from: JunctionId, to: JunctionId, climb: trail.Rise, grade: Grade = :easy) -> Segment {
  Segment {
    name: "Path",
    from,
    to,
    distance: 1_000,
    climb,
    descent: 10,
    grade,
    directions: "On.",
    directions_back: "Back.",
  }
}

// The second segment was entered from its far end.
fn hill() -> Map<Text, Segment> {
  Map.of(
    [("ab", segment("a", "b", 100)), ("cb", segment("c", "b", 30, :hard))],
    row => (Text(row.0), row.1),
  )
}

test "a segment that's walked backward has its climb and descent swapped" {
  legs = follow("a", ["ab", "cb"], hill()) else panic("they join at b")
  expect legs.map(leg => "{leg.from}{leg.to}") == ["ab", "bc"]
  expect walk.totals(legs) == Totals { distance: 2_000, climb: 110, descent: 40 }
  expect walk.totals(walk.reversed(legs)) == Totals { distance: 2_000, climb: 40, descent: 110 }
}

test "a route has to join up, and be no harder than its grade" {
  route = Route { name: "Hill", grade: :hard, start: "a", chain: ["ab", "cb"] }
  expect route.flaw(hill()) is none
  expect Route { ..route, start: "b" }.flaw(hill()) == some(:broken)
  expect Route { ..route, chain: ["ab", "gone"] }.flaw(hill()) == some(:broken)
  expect Route { ..route, grade: :moderate }.flaw(hill()) == some(:too_hard("cb"))
}

expect Totals { distance: 8_000, climb: 600, descent: 50 }.minutes() == 180
expect Totals { distance: 8_001, climb: 0, descent: 600 }.minutes() == 125
