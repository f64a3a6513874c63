// The line of a height chart. Junctions are at their own heights, and a segment that both climbs
// and descends gets one top or dip between them.
import ./atlas { Atlas }
import ./trail { Shape }
import ./walk { Leg }

// `distance` is from the start, and `is_detour` is about the stretch that leads to this point.
pub data Point {
  distance: Int,
  height: Int,
  is_junction: Bool = true,
  is_detour: Bool = false,
  is_sight: Bool = false,
}

pub fn of(legs: [Leg], sights: [Text], atlas: Atlas) -> List<Point> {
  first = legs.first() else return []
  var last = Point {
    distance: 0,
    height: atlas.junction(first.from).height,
    is_sight: sights.has(first.from),
  }

  var points: List<Point> = [last]
  for leg in legs {
    end = Point {
      distance: last.distance + leg.distance,
      height: atlas.junction(leg.to).height,
      is_detour: leg.is_detour,
      is_sight: sights.has(leg.to),
    }

    if turn(last, end, min(leg.climb, leg.descent), atlas.segment(leg.segment).shape)
        is some(point) {
      points.push(point)
    }

    points.push(end)
    last = end
  }

  points
}

// `extra` is the height that's both gained and lost. The turn is placed so that its two sides are
// equally steep, which puts it at the same spot from either end.
fn turn(start: Point, end: Point, extra: Int, shape: Shape) -> Point? {
  if extra <= 0 { return none }
  height = match shape {
    :over_a_top => max(start.height, end.height) + extra
    :through_a_dip => min(start.height, end.height) - extra
  }

  (before, after) = ((height - start.height).abs(), (height - end.height).abs())
  along = (end.distance - start.distance) * before / (before + after)
  Point { distance: start.distance + along, height, is_junction: false, is_detour: end.is_detour }
}
