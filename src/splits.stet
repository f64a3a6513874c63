// How an editor splits a segment at a new junction. Both parts get new ids, so that nothing which
// still has the old one can take a part for the whole.
import calls { Seen }
import server/backend { Staff, Tx }
import ../share/closure { Closure, SegmentId }
import ../share/route { Chain, Route, follow }
import ../share/split { Part, Split }
import ../share/trail { Distance, JunctionId, Name, Rise, Segment }
import ../share/walk { Leg }
import ./access
import ./names
import ./state { FormerSegment, State }

const has_changed = "This segment has changed since you opened the form"

// allow(mass-assignment): An editor sets every field, and what was seen is only compared.
export mutation save(
  _: Staff,
  edit db: State,
  edit tx: Tx,
  id: Text,
  seen: Seen<Segment>,
  split: Split,
) {
  whole =
    db.segments.get(id) else fail calls.invalid("{has_changed}: it has been split or removed.")
  seen.check_unchanged(whole, message: "{has_changed}. Cancel, and choose Split again.")
  check_names(db, id, split)
  replace_by_parts(edit db, edit tx, id, split)
}

pub fn replace_by_parts(edit db: State, edit tx: Tx, id: Str, split: Split) {
  whole = access.segment(db, id)
  junction = JunctionId(tx.new_id())
  (first, second) = parts(whole, split, junction)
  ids = PartIds { first: SegmentId(tx.new_id()), second: SegmentId(tx.new_id()) }
  db.junctions.insert(junction, split.junction)
  db.segments.insert(ids.first, first)
  db.segments.insert(ids.second, second)
  move_routes(edit db, id, ids)
  move_closures(edit db, edit tx, id, ids)
  record_parts(edit db, id, whole.name, ids)
  db.segments.remove(id)
}

data PartIds { first: SegmentId, second: SegmentId }

fn check_names(db: State, id: Str, split: Split) {
  junctions = db.junctions.all().values().map(junction => Text(junction.name))
  names.check_is_free(split.junction.name, "junction", junctions, field: "junction.name")
  others = db.segments.all().to_list().filter(row => row.0 != id).map(row => Text(row.1.name))
  names.check_is_free(split.first.name, "segment", others, field: "first.name")
  taken = others + [Text(split.first.name)]
  names.check_is_free(split.second.name, "segment", taken, field: "second.name")
}

fn parts(whole: Segment, split: Split, junction: JunctionId) -> (Segment, Segment) {
  distance = Distance.of(whole.distance - split.distance) else fail calls.invalid(
    "The whole is {whole.distance.with_commas()} m, and each part needs at least 1 m of that.",
    field: "distance",
  )
  climb = Rise.of(whole.climb - split.climb)
    else fail calls.invalid("The whole only climbs {whole.climb.with_commas()} m.", field: "climb")
  descent = Rise.of(whole.descent - split.descent) else fail calls.invalid(
    "The whole only descends {whole.descent.with_commas()} m.",
    field: "descent",
  )

  first = Segment {
    ..reworded(whole, split.first),
    to: junction,
    distance: split.distance,
    climb: split.climb,
    descent: split.descent,
  }

  (first, Segment { ..reworded(whole, split.second), from: junction, distance, climb, descent })
}

fn reworded(whole: Segment, part: Part) -> Segment {
  Part { name, directions, directions_back } = part
  Segment { ..whole, name, directions, directions_back }
}

fn move_routes(edit db: State, id: Str, ids: PartIds) {
  for (key, route) in db.routes.all_with_key(it => it.segment, id).to_list() {
    legs = follow(route.start, route.chain, db.segments_in(route.chain))
      else panic("a saved route is unbroken")
    chain = Chain.of(legs.flat_map(leg => in_place_of(leg, id, ids))) else fail calls.invalid(
      "This would take {route.name} over 200 segments. Shorten that route first."
    )
    db.routes.put(key, Route { ..route, chain })
  }
}

// A route may take the segment more than once, and from either end.
fn in_place_of(leg: Leg, id: Str, ids: PartIds) -> List<Text> {
  if leg.segment != id { return [leg.segment] }
  if leg.is_backward { [ids.second, ids.first] } else { [ids.first, ids.second] }
}

// A closure doesn't say where on its segment the trouble is, so it has to shut both parts.
fn move_closures(edit db: State, edit tx: Tx, id: Str, ids: PartIds) {
  for (key, closure) in db.closures.all_with_key(it => it.segment, id).to_list() {
    db.closures.put(key, Closure { ..closure, segment: ids.first })
    db.closures.insert(tx.new_id(), Closure { ..closure, segment: ids.second })
  }
}

// The segment may itself be a part of one that was split earlier.
fn record_parts(edit db: State, id: Str, name: Name, ids: PartIds) {
  both: List<Text> = [ids.first, ids.second]
  for (key, earlier) in db.former_segments.all().to_list() {
    at = earlier.parts.find(id) else continue
    now = earlier.parts[..at] + both + earlier.parts[at + 1..]
    db.former_segments.put(key, FormerSegment { ..earlier, parts: now })
  }

  db.former_segments.put(id, FormerSegment { name, parts: both })
}
