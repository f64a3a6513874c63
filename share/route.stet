// A route is a junction to start from, and the segments to follow from there.
import json { Json }
import ./trail { Grade, JunctionId, Name, Segment }
import ./walk { Leg, is_unbroken }

pub type Summary = Text where it.char_count() <= 600, "Keep the description to 600 characters."

pub type Chain = List<Text> where 1 <= it.size <= 200, "A route needs from 1 to 200 segments."

pub data Route {
  name: Name,
  summary: Summary = "",
  grade: Grade = :easy,
  start: JunctionId,
  chain: Chain,
}

pub Route is Json

pub type Direction = forward | reverse

// The segment as it's walked from `junction`, or none if it doesn't end there.
pub fn leg_from(junction: Str, id: Str, segment: Segment) -> Leg? {
  leg = Leg.along(id, segment)
  if leg.from == junction { leg } else if leg.to == junction { leg.reversed() } else { none }
}

// Follows a chain from `start`. It's none if a segment is missing, or doesn't go on from the last.
pub fn follow(start: Str, chain: [Text], segments: Map<Text, Segment>) -> List<Leg>? {
  claim if result is some(legs) {
    legs.size == chain.size
      and (legs.is_empty() or is_unbroken(legs, start, legs[legs.size - 1].to))
      and every i in 0..legs.size { legs[i].segment == chain[i] and not legs[i].is_detour }
      and every leg in legs { leg.is_true_to(segments) }
  }

  var legs = List<Leg>(), at = Text(start)
  for done, id in chain {
    invariant legs.size == done and is_unbroken(legs, start, at)
    invariant every i in 0..done { legs[i].segment == chain[i] and not legs[i].is_detour }
    invariant every leg in legs { leg.is_true_to(segments) }

    leg = try leg_from(at, id, try segments.get(id))
    at = leg.to
    legs.push(leg)
  }

  legs
}

// Why a route can't be saved.
pub type Flaw = broken | too_hard(segment: Text)

pub fn Route.flaw(self, segments: Map<Text, Segment>) -> Flaw? {
  claim (result == some(:broken)) == (follow(@start, @chain, segments) is none)
  claim if result is none {
    every id in @chain {
      segments.get(id) is some(segment) and Int(segment.grade) <= Int(@grade)
    }
  }

  legs = follow(@start, @chain, segments) else return :broken
  :too_hard((try legs.first_where(leg => not leg.grade.is_within(@grade))).segment)
}
