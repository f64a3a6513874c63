// Small networks that are drawn at random, with a route of each shape. Few junctions and short
// distances make for many ties, loops and parallel segments.
import random
import time { Date }
import ../../share/closure { Closure }
import ../../share/route { Chain, Route }
import ../../share/trail { Distance, Grade, JunctionId, Rise, Segment }
import ../helpers/dates { march, shut }
import ./offers { Ground }
import ./sketches { segment }

// `stops` are the junctions that the route passes, as in "abca". A segment's id begins with the two
// that it joins.
pub data Drawing { stops: Text, route: Route, ground: Ground }

pub const any_day: Date = march(1)

pub const lines: List<Text> = ["abc", "abcde", "abcdef"]
pub const circuits: List<Text> = ["abca", "abcda", "abcdefa"]
pub const there_and_back: List<Text> = ["abcba", "abcdedcba"]

// The summit is "d", on a line and on a circuit.
pub const summits: List<Text> = ["abcdcef", "abcdcefa"]

// A summit near the start of a line and of a circuit, a loop on a stick and on a line, an eight,
// and two laps.
const crossing: List<Text> = ["abcbde", "abcbdea", "abcdeba", "abcdbe", "abcadea", "abcabca"]

const letters = "abcdefg"

pub fn drawings(seed: u32, shapes: [Text]) -> List<Drawing> {
  var rng = random.new(seed)
  shapes.map(stops => drawing(edit rng, stops))
}

// These include two routes that wander at random.
pub fn drawings_of_every_shape(seed: u32) -> List<Drawing> {
  var rng = random.new(seed)
  shapes =
    lines + circuits + there_and_back + summits + crossing + [wander(edit rng), wander(edit rng)]
  shapes.map(stops => drawing(edit rng, stops))
}

// The same drawings, each with one to three of its junctions marked as sights.
pub fn drawings_with_sights(seed: u32) -> List<Drawing> {
  var rng = random.new(seed +% 2), found = drawings_of_every_shape(seed)
  for edit it in found {
    stops = it.stops.chars.list().map(stop => "{stop}").filter(stop => stop != "a")
    marked = List.filled_by(1 + rng.below(3), _ => Text(stops[rng.below(stops.size)]))
    it.route.sights = Set.of(stops).keys().filter(stop => marked.has(stop))
  }

  found
}

pub fn Drawing.with_no_sights(self) -> Drawing {
  Drawing { ..self, route: Route { ..@route, sights: [] } }
}

fn wander(edit rng: random.Rng) -> Text {
  var stops = "a", at = 0
  for _ in 0..3 + rng.below(5) {
    at = (at + 1 + rng.below(4)) % 5
    stops.add(letters[at..at + 1])
  }

  stops
}

// The route is moderate, and one to three segments are closed, the first of them on the route.
fn drawing(edit rng: random.Rng, stops: Str) -> Drawing {
  var segments = Map<Text, Segment>(), chain = List<Text>()
  for i in 1..stops.size {
    (from, to) = (stops[i - 1..i], stops[i..i + 1])
    id = if from < to { from + to } else { to + from }
    segments[id] = path(edit rng, id, Grade.all[rng.below(2)])
    chain.push(id)
  }

  for i in 0..rng.below(8) {
    from = rng.below(7)
    to = (from + 1 + rng.below(6)) % 7
    id = "{letters[from..from + 1]}{letters[to..to + 1]}{i}"
    segments[id] = path(edit rng, id, Grade.all[rng.below(5) / 2])
  }

  var closures: List<Closure> = [shut(chain[rng.below(chain.size)])]
  for _ in 0..rng.below(3) {
    closures.push(shut(segments.keys()[rng.below(segments.size)]))
  }

  route = Route {
    name: "Drawn",
    grade: :moderate,
    start: JunctionId(stops[..1]),
    chain: Chain(chain),
  }

  Drawing { stops, route, ground: Ground { segments, closures } }
}

fn path(edit rng: random.Rng, id: Str, grade: Grade) -> Segment {
  segment(id[..1], id[1..2], Distance(1 + rng.below(9)), grade: grade, climb: Rise(rng.below(9)))
}

// For a failing test to print. A "!" marks a segment that is too hard.
pub fn Drawing.described(self) -> Text {
  network =
    @ground.segments.map((id, it) => "{id}:{it.distance}{if it.grade is :hard { "!" } else { "" }}")
  "{@stops} to see [{@route.sights.join("")}] on {network.join(" ")}, without {@ground.closures.map(it => Text(it.segment)).join(" ")}"
}
