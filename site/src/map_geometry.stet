// Where things go on the sketch map.
import ../../share/atlas { Atlas }
import ../../share/trail { Junction, map_height, map_width }

pub data Spot { x: F64, y: F64 }

pub fn Spot.of(junction: Junction) -> Spot { Spot { x: F64(junction.x), y: F64(junction.y) } }

fn Spot.text(self) -> Text { "{@x.to_fixed(1)} {@y.to_fixed(1)}" }

// A segment's line. `middle` is halfway along it, where its marks go.
pub data Curve { key id: Text, path: Text, middle: Spot }

// Each segment is bent a little, as a path is, and more if another joins the same two junctions.
pub fn curves(atlas: Atlas) -> List<Curve> {
  var found = List<Curve>(), counts = Map<(Text, Text), Int>()
  for id, segment in atlas.segments {
    (from, to) = (Text(segment.from), Text(segment.to))
    edit count = counts.get_or_insert(if from < to { (from, to) } else { (to, from) }, 0)
    side = if (from < to) == (count % 2 == 0) { 1.0 } else { -1.0 }
    bend = side * (0.1 + 0.3 * F64((count + 1) / 2))
    count += 1
    found.push(curve(id, Spot.of(atlas.junction(from)), Spot.of(atlas.junction(to)), bend))
  }

  found
}

fn curve(id: Str, from: Spot, to: Spot, bend: F64) -> Curve {
  (dx, dy) = (to.x - from.x, to.y - from.y)
  aside = Spot { x: dy * bend, y: -dx * bend }
  center = Spot { x: from.x + dx / 2.0, y: from.y + dy / 2.0 }
  control = Spot { x: center.x + aside.x, y: center.y + aside.y }
  Curve {
    id,
    path: "M{from.text()} Q{control.text()} {to.text()}",
    middle: Spot { x: center.x + aside.x / 2.0, y: center.y + aside.y / 2.0 },
  }
}

// The part of the map that's shown.
pub data Frame { left: Int, top: Int, width: Int, height: Int }

// This leaves room round the edge for names.
const margin = 70

pub const whole_map = Frame {
  left: -margin,
  top: -margin / 2,
  width: map_width + 2 * margin,
  height: map_height + margin,
}

// Closes in on some junctions, keeping the whole map's shape.
pub fn frame_round(junctions: [Junction]) -> Frame {
  (xs, ys) =
    (junctions.map(junction => Int(junction.x)), junctions.map(junction => Int(junction.y)))
  (left, right) = (xs.min() else return whole_map, xs.max() else 0)
  (top, bottom) = (ys.min() else 0, ys.max() else 0)
  to_fit_height = (bottom - top + 2 * margin) * whole_map.width / whole_map.height
  width = max(right - left + 3 * margin, to_fit_height)
  height = width * whole_map.height / whole_map.width
  Frame { left: (left + right - width) / 2, top: (top + bottom - height) / 2, width, height }
}
