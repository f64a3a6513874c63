// A route is a junction to start from, and the segments to follow from there.
import json { Json }
import ./trail { Grade, JunctionId, Name, Segment }
import ./walk { Leg, is_unbroken }

pub type Summary = Text where it.char_count() <= 600, "Keep the description to 600 characters."

pub const most_segments = 200

pub type Chain = List<Text>
  where 1 <= it.size <= most_segments, "A route needs from 1 to 200 segments."

// `sights` are the junctions that a detour mustn't skip, in the order that the route comes to them.
pub data Route {
  name: Name,
  summary: Summary = "",
  grade: Grade = :easy,
  start: JunctionId,
  chain: Chain,
  sights: List<Text> = [],
}

pub Route is Json

pub type Direction = forward | reverse

// Which walk a walker wants, on a day when getting to the sights makes it longer.
pub type Preference = sights | shorter

pub fn Preference.other(self) -> Preference {
  if self is :sights { :shorter } else { :sights }
}

// The segment as it's walked from `junction`, or none if it doesn't end there.
pub fn leg_from(junction: Str, id: Str, segment: Segment) -> Leg? {
  leg = Leg.along(id, segment)
  if leg.from == junction { leg } else if leg.to == junction { leg.reversed() } else { none }
}

// Follows a chain from `start`. It's none if a segment is missing, or doesn't go on from the last.
pub fn follow(start: Str, chain: [Text], segments: Map<Text, Segment>) -> List<Leg>? {
  claim if result is some(legs) { goes_along(legs, start, chain, segments) }
  claim every way: List<Leg> {
    if goes_along(way, start, chain, segments) { result == some(way) }
  }

  var legs = List<Leg>(), at = Text(start)
  for done, id in chain {
    invariant every way: List<Leg> {
      if goes_along(way, start, chain, segments) { legs == way[..done] }
    }

    invariant legs.size == done and is_unbroken(legs, start, at)
    invariant every i in 0..done { legs[i].segment == chain[i] and not legs[i].is_detour }
    invariant every leg in legs { leg.is_true_to(segments) }

    leg = try leg_from(at, id, try segments.get(id))
    at = leg.to
    legs.push(leg)
  }

  legs
}

pub spec fn goes_along(
  legs: [Leg],
  start: Str,
  chain: [Text],
  segments: Map<Text, Segment>,
) -> Bool {
  legs.size == chain.size
    and (legs.is_empty() or is_unbroken(legs, start, legs[legs.size - 1].to))
    and every i in 0..legs.size { legs[i].segment == chain[i] and not legs[i].is_detour }
    and every leg in legs { leg.is_true_to(segments) }
}

// The junctions that a route with these legs may have as sights, which are all but its start.
pub fn possible_sights(legs: [Leg]) -> List<Text> {
  claim every id: Text {
    result.has(id) == any leg in legs { leg.to == id and id != legs[0].from }
  }

  Set.of(legs.map(leg => Text(leg.to))).keys().filter(id => id != legs[0].from)
}

// The same route, without the marks on junctions that it doesn't pass, or that it starts at.
pub fn Route.without_stray_sights(self, segments: Map<Text, Segment>) -> Route {
  legs = follow(@start, @chain, segments) else return self
  Route { ..self, sights: possible_sights(legs).filter(id => @sights.has(id)) }
}

// Why a route can't be saved.
pub type Flaw = broken | too_hard(segment: Text) | stray_sight

pub fn Route.flaw(self, segments: Map<Text, Segment>) -> Flaw? {
  claim (result == some(:broken)) == (follow(@start, @chain, segments) is none)
  claim if result is none {
    every id in @chain {
      segments.get(id) is some(segment) and Int(segment.grade) <= Int(@grade)
    }
  }

  claim if result is none and follow(@start, @chain, segments) is some(legs) {
    every sight in @sights {
      sight != @start and any leg in legs { leg.to == sight }
    }
  }

  legs = follow(@start, @chain, segments) else return :broken
  possible = possible_sights(legs)
  if not @sights.all(id => possible.has(id)) { return :stray_sight }
  :too_hard((try legs.first_where(leg => not leg.grade.is_within(@grade))).segment)
}
