// How an editor adds, changes and removes junctions.
import calls { Edit, Seen }
import server/backend { Staff, Tx }
import ../share/trail { Junction }
import ./access
import ./names
import ./state { State }

// allow(mass-assignment): An editor sets every field.
export mutation add(_: Staff, edit db: State, edit tx: Tx, junction: Junction) -> Text {
  id = tx.new_id()
  names.taken(db, :junction, except: id).check_is_free(junction.name)
  db.junctions.insert(id, junction)
  id
}

// allow(mass-assignment): An editor sets every field.
export mutation update(_: Staff, edit db: State, id: Text, change: Edit<Junction>) -> Junction {
  junction = change.over(access.junction(db, id))
  names.taken(db, :junction, except: id).check_is_free(junction.name)
  db.junctions.put(id, junction)
  junction
}

// allow(mass-assignment): What was seen is only compared.
export mutation remove(_: Staff, edit db: State, id: Text, seen: Seen<Junction>) {
  junction = db.junctions.get(id) else return
  seen.check_unchanged(junction)
  meeting_here = db.segments.all_with_key(it => it.junction, id).values()
  if not meeting_here.is_empty() {
    listed = meeting_here.map(segment => Text(segment.name)).join(", ")
    fail calls.invalid("First move or remove the segments that end at {junction.name}: {listed}.")
  }

  db.junctions.remove(id)
}
