// How an editor adds, changes and removes the club's routes.
import calls { Edit, Seen }
import server/backend { Staff, Tx }
import ../share/route { Route }
import ./access
import ./names
import ./state { State }

export query to_edit(_: Staff, db: State, id: Text) -> Route { access.route(db, id) }

// allow(mass-assignment): An editor sets every field.
export mutation add(_: Staff, edit db: State, edit tx: Tx, route: Route) -> Text {
  id = tx.new_id()
  check_fits(db, id, route)
  db.routes.insert(id, route)
  id
}

// allow(mass-assignment): An editor sets every field.
export mutation update(_: Staff, edit db: State, id: Text, change: Edit<Route>) -> Route {
  route = change.over(access.route(db, id))
  check_fits(db, id, route)
  db.routes.put(id, route)
  route
}

// allow(mass-assignment): What was seen is only compared.
export mutation remove(_: Staff, edit db: State, id: Text, seen: Seen<Route>) {
  route = db.routes.get(id) else return
  seen.check_unchanged(route)
  db.routes.remove(id)
}

fn check_fits(db: State, id: Str, route: Route) {
  others = db.routes.all().to_list().filter(row => row.0 != id)
  names.check_is_free(route.name, "route", others.map(row => Text(row.1.name)))
  match db.flaw_in(route) else return {
    :broken =>
      fail calls.invalid("Those segments don't join up. One may have been moved or removed.")
    :too_hard(segment_id) => {
      segment = access.segment(db, segment_id)
      fail calls.invalid(
        "{segment.name} is {segment.grade.name}, so the route can't be graded {route.grade.name}.",
        field: "grade",
      )
    }
  }
}
