// Small networks for the planner's tests. A junction is one letter.
import ../../share/trail { Distance, Grade, JunctionId, Rise, Segment }
import ../../share/walk { Leg }

pub fn segment(
  from: Str,
  to: Str,
  distance: Distance,
  grade: Grade = :easy,
  climb: Rise = 0,
) -> Segment {
  Segment {
    name: "Path",
    from: JunctionId(from),
    to: JunctionId(to),
    distance,
    climb,
    descent: 3,
    grade,
    directions: "On.",
    directions_back: "Back.",
  }
}

// Reads "ab5 bc2!" as a segment "ab" of 5 m, and a hard one "bc" of 2 m.
pub fn sketch(text: Str) -> Map<Text, Segment> {
  var segments = Map<Text, Segment>()
  for word in text.words() {
    meters = word[2..].replace("!", "").to_int() else panic("no distance in {word}")
    grade: Grade = if word.ends_with("!") { :hard } else { :easy }
    segments[word[..2]] = segment(word[..1], word[1..2], Distance(meters), grade)
  }

  segments
}

pub fn both_ways(segments: Map<Text, Segment>) -> List<Leg> {
  segments.map((id, found) => Leg.along(id, found)).flat_map(leg => [copy leg, leg.reversed()])
}

// The junctions that a walk passes, as in "abc".
pub fn spelled(legs: [Leg]) -> Text {
  (legs.first()?.from else "") + legs.map(leg => Text(leg.to)).join("")
}
