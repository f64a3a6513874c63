// How an editor splits a segment at a new junction. Both parts get new ids, so that nothing which
// still has the old one can take a part for the whole.
import calls { Seen }
import time { Date }
import server/backend { Staff, Tx }
import ../share/closure { Closure, SegmentId }
import ../share/route { Route }
import ../share/split { Part, Split }
import ../share/trail { Distance, JunctionId, Name, Rise, Segment }
import ../share/walk { Leg }
import ./access
import ./names
import ./network { is_closed }
import ./rerouting { Cut, ends_alike, is_usual_walk }
import ./state { FormerSegment, State }

const has_changed = "This segment has changed since you opened the form"

// allow(mass-assignment): An editor sets every field, and what was seen is only compared.
export mutation save(
  _: Staff,
  edit db: State,
  edit tx: Tx,
  id: Text,
  seen: Seen<Segment>,
  split: Split,
) {
  claim if succeeds {
    (old db).segments.row(id) == seen.value and keeps_every_route(old db, db)
  }

  claim if succeeds {
    any ids: PartIds {
      is_in_two(old db, db, id, split, ids) and keeps_closures(old db, db, id, ids)
    }
  }

  whole =
    db.segments.get(id) else fail calls.invalid("{has_changed}: it has been split or removed.")
  seen.check_unchanged(whole, message: "{has_changed}. Cancel, and choose Split again.")
  check_names(db, id, split)
  _ = replace_by_parts(edit db, edit tx, id, split)
}

pub fn replace_by_parts(edit db: State, edit tx: Tx, id: Str, split: Split) -> PartIds {
  claim if succeeds { keeps_every_route(old db, db) }
  claim if succeeds { is_in_two(old db, db, id, split, result) }
  claim if succeeds { keeps_closures(old db, db, id, result) }

  whole = access.segment(db, id)
  junction = JunctionId(tx.new_id())
  (first, second) = parts(whole, split, junction)
  ids = PartIds { first: SegmentId(tx.new_id()), second: SegmentId(tx.new_id()) }
  db.junctions.insert(junction, split.junction)
  db.segments.insert(ids.first, first)
  db.segments.insert(ids.second, second)
  cut = Cut { id, first: Leg.along(ids.first, first), second: Leg.along(ids.second, second) }
  rerouting.move_routes(edit db, cut)
  spec with_all_three = db.segments
  db.segments.remove(id)
  prove every legs: List<Leg> {
    every route: Route {
      if is_usual_walk(legs, route, (old db).segments) {
        is_usual_walk(legs, route, with_all_three)
      }
    }
  }

  prove every legs: List<Leg> {
    every route: Route {
      if is_usual_walk(legs, route, with_all_three) and not route.chain.has(id) {
        is_usual_walk(legs, route, db.segments)
      }
    }
  }

  prove keeps_every_route(old db, db)
  move_closures(edit db, edit tx, id, ids)
  record_parts(edit db, id, whole.name, ids)
  ids
}

pub data PartIds { first: SegmentId, second: SegmentId }

fn check_names(db: State, id: Str, split: Split) {
  names.taken(db, :junction).check_is_free(split.junction.name, field: "junction.name")
  var taken = names.taken(db, :segment, except: id)
  taken.check_is_free(split.first.name, field: "first.name")
  taken.add(split.first.name)
  taken.check_is_free(split.second.name, field: "second.name")
}

fn parts(whole: Segment, split: Split, junction: JunctionId) -> (Segment, Segment) {
  distance = Distance.of(whole.distance - split.distance) else fail calls.invalid(
    "The whole is {whole.distance.with_commas()} m, and each part needs at least 1 m of that.",
    field: "distance",
  )
  climb = Rise.of(whole.climb - split.climb)
    else fail calls.invalid("The whole only climbs {whole.climb.with_commas()} m.", field: "climb")
  descent = Rise.of(whole.descent - split.descent) else fail calls.invalid(
    "The whole only descends {whole.descent.with_commas()} m.",
    field: "descent",
  )

  first = Segment {
    ..reworded(whole, split.first),
    to: junction,
    distance: split.distance,
    climb: split.climb,
    descent: split.descent,
  }

  (first, Segment { ..reworded(whole, split.second), from: junction, distance, climb, descent })
}

fn reworded(whole: Segment, part: Part) -> Segment {
  Part { name, directions, directions_back } = part
  Segment { ..whole, name, directions, directions_back }
}

// A closure doesn't say where on its segment the trouble is, so it has to shut both parts.
fn move_closures(edit db: State, edit tx: Tx, id: Str, ids: PartIds) {
  proved require ids.first != id and ids.second != id
  claim identical(db, State { ..old db, closures: db.closures })
  claim keeps_closures(old db, db, id, ids)

  rows = db.closures.all_with_key(it => it.segment, id).to_list()
  spec before = db
  for done, (key, closure) in rows {
    invariant identical(db, State { ..before, closures: db.closures })
    invariant every other: Text {
      if before.closures.row(other) is some(was) {
        db.closures.row(other)
          == if any i in 0..done { rows[i].0 == other } {
            Closure { ..was, segment: ids.first }
          } else {
            was
          }
      } else if db.closures.row(other) is some(now) {
        any i in 0..done { now == Closure { ..rows[i].1, segment: ids.second } }
      }
    }

    invariant every i in 0..done {
      any other: Text {
        before.closures.row(other) is none
          and db.closures.row(other) == Closure { ..rows[i].1, segment: ids.second }
      }
    }

    db.closures.put(key, Closure { ..closure, segment: ids.first })
    db.closures.insert(tx.new_id(), Closure { ..closure, segment: ids.second })
  }
}

// The segment may itself be a part of one that was split earlier.
fn record_parts(edit db: State, id: Str, name: Name, ids: PartIds) {
  claim identical(db, State { ..old db, former_segments: db.former_segments })

  both: List<Text> = [ids.first, ids.second]
  for (key, earlier) in db.former_segments.all().to_list() {
    at = earlier.parts.find(id) else continue
    now = earlier.parts[..at] + both + earlier.parts[at + 1..]
    db.former_segments.put(key, FormerSegment { ..earlier, parts: now })
  }

  db.former_segments.put(id, FormerSegment { name, parts: both })
}

// ## What a split keeps

// The parts meet at the new junction and add up to the whole, and no other segment is touched.
spec fn is_in_two(before: State, after: State, id: Str, split: Split, ids: PartIds) -> Bool {
  whole = before.segments.row(id) else return false
  first = after.segments.row(ids.first) else return false
  second = after.segments.row(ids.second) else return false
  (first.from, first.to, second.to) == (whole.from, second.from, whole.to)
    and after.junctions.row(first.to) == split.junction
    and (first.distance, first.climb, first.descent) == (split.distance, split.climb, split.descent)
    and first.distance + second.distance == whole.distance
    and first.climb + second.climb == whole.climb
    and first.descent + second.descent == whole.descent
    and first.grade == whole.grade
    and second.grade == whole.grade
    and after.segments.row(id) is none
    and every other: Text {
      if other == ids.first or other == ids.second {
        before.segments.row(other) is none
      } else if other != id {
        after.segments.row(other) == before.segments.row(other)
      }
    }
}

// No route comes or goes, and only its chain may differ. That has the same finish and totals.
spec fn keeps_every_route(before: State, after: State) -> Bool {
  every key: Text {
    if before.routes.row(key) is some(was) {
      after.routes.row(key) is some(now)
        and now == Route { ..was, chain: now.chain }
        and every legs: List<Leg> {
          if is_usual_walk(legs, was, before.segments) {
            any new: List<Leg> {
              is_usual_walk(new, now, after.segments) and ends_alike(new, legs)
            }
          }
        }
    } else {
      after.routes.row(key) is none
    }
  }
}

// A part is closed just when the whole was, and any other segment just when it was.
spec fn keeps_closures(before: State, after: State, id: Str, ids: PartIds) -> Bool {
  every segment: Text {
    every day: Date {
      is_closed(after, segment, day)
        == (segment != id and is_closed(before, segment, day)
          or (segment == ids.first or segment == ids.second) and is_closed(before, id, day))
    }
  }
}
