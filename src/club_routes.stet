// How an editor adds, changes and removes the club's routes.
import calls { Edit, Seen }
import server/backend { Staff, Tx }
import ../share/route { Route }
import ../share/route_entry { RouteEntry }
import ./access
import ./names
import ./state { State }

export query to_edit(_: Staff, db: State, id: Text) -> RouteEntry {
  RouteEntry.of(access.route(db, id))
}

// allow(mass-assignment): An editor sets every field.
export mutation add(_: Staff, edit db: State, edit tx: Tx, route: RouteEntry) -> Text {
  id = tx.new_id()
  save(edit db, id, route)
  id
}

// allow(mass-assignment): An editor sets every field.
export mutation update(_: Staff, edit db: State, id: Text, change: Edit<RouteEntry>) -> RouteEntry {
  save(edit db, id, change.over(RouteEntry.of(access.route(db, id))))
  RouteEntry.of(access.route(db, id))
}

// allow(mass-assignment): What was seen is only compared.
export mutation remove(_: Staff, edit db: State, id: Text, seen: Seen<RouteEntry>) {
  route = db.routes.get(id) else return
  seen.check_unchanged(RouteEntry.of(route))
  db.routes.remove(id)
}

fn save(edit db: State, id: Str, entry: RouteEntry) {
  // No walker is sent on a harder detour because of a segment that isn't in their route.
  claim if succeeds {
    db.routes.row(id) is some(saved)
      and Int(entry.grade) <= Int(saved.grade)
      and (saved.grade == entry.grade
        or any segment in saved.chain { db.segments.row(segment)?.grade == saved.grade })
  }

  route = entry.to_route(db.segments_in(entry.chain))
  check_fits(db, id, route)
  db.routes.put(id, route)
}

fn check_fits(db: State, id: Str, route: Route) {
  names.taken(db, :route, except: id).check_is_free(route.name)
  match db.flaw_in(route) else return {
    :broken =>
      fail calls.invalid("Those segments don't join up. One may have been moved or removed.")
    :too_hard(segment_id) => {
      segment = access.segment(db, segment_id)
      fail calls.invalid(
        "{segment.name} is {segment.grade.name}, so the route can't be graded {route.grade.name}.",
        field: "grade",
      )
    }
    :stray_sight => panic("those marks have been dropped")
  }
}
