// How an editor adds, changes and removes segments.
import calls { Edit, Seen }
import server/backend { Staff, Tx }
import ../share/route { Route }
import ../share/trail { Segment }
import ./access
import ./names
import ./state { State }

// allow(mass-assignment): An editor sets every field.
export mutation add(_: Staff, edit db: State, edit tx: Tx, segment: Segment) -> Text {
  id = tx.new_id()
  check_fits(db, id, segment)
  db.segments.insert(id, segment)
  id
}

// allow(mass-assignment): An editor sets every field.
export mutation update(_: Staff, edit db: State, id: Text, change: Edit<Segment>) -> Segment {
  segment = change.over(access.segment(db, id))
  check_fits(db, id, segment)
  db.segments.put(id, segment)
  drop_stray_sights(edit db, id)
  for route in db.routes_along(id) { check_still_fits(db, route) }
  segment
}

// allow(mass-assignment): What was seen is only compared.
export mutation remove(_: Staff, edit db: State, id: Text, seen: Seen<Segment>) {
  segment = db.segments.get(id) else return
  seen.check_unchanged(segment)
  users = db.routes_along(id).map(route => Text(route.name))
  if not users.is_empty() {
    fail calls.invalid(
      "First take {segment.name} out of the routes that use it: {users.join(", ")}."
    )
  }

  for key in db.closures.all_with_key(it => it.segment, id).keys() { db.closures.remove(key) }
  db.segments.remove(id)
}

fn check_fits(db: State, id: Str, segment: Segment) {
  names.taken(db, :segment, except: id).check_is_free(segment.name)
  for (field, junction) in [("from", segment.from), ("to", segment.to)] {
    if not db.junctions.has(junction) {
      fail calls.invalid("That junction has been removed.", field: field)
    }
  }
}

// Moving the segment at a route's finish, or at a dead end, takes a junction out of that route.
fn drop_stray_sights(edit db: State, segment_id: Str) {
  for (id, route) in db.routes.all_with_key(it => it.segment, segment_id).to_list() {
    kept = route.without_stray_sights(db.segments_in(route.chain))
    if kept != route { db.routes.put(id, kept) }
  }
}

// A route's grade also limits its detours, so it's never raised without the editor's say.
fn check_still_fits(db: State, route: Route) {
  match db.flaw_in(route) else return {
    :broken => fail calls.invalid("Moving this segment would leave a gap in {route.name}.")
    :too_hard(_) => fail calls.invalid(
      "{route.name} uses this segment, and is graded {route.grade.name}. Raise its grade first.",
      field: "grade",
    )
    :stray_sight => panic("those marks have been dropped")
  }
}
