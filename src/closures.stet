// The closures that guides go by. Anyone may read them, and an editor may add, change or lift one.
import calls { Edit, Seen }
import time { Date }
import server/backend { Now, ServerZone, Staff, Tx, User }
import ../share/closure { Closure, SegmentId }
import ./access
import ./calendar
import ./state { State }

// `routes` names those that use the segment.
pub data Notice { key id: Text, closure: Closure, segment_name: Text, routes: List<Text> }

pub data Noticeboard { today: Date, notices: List<Notice> }

// The closures that aren't over yet, in the order that they begin.
export query board(_user: User?, db: State, now: Now, zone: ServerZone) -> Noticeboard by anyone {
  today = calendar.today(now, zone)
  Noticeboard { today, notices: notices(db, closure => not closure.is_over_by(today)) }
}

pub fn notices(db: State, is_wanted: fn(Closure) -> Bool) -> List<Notice> {
  wanted = db.closures.all().to_list().filter(row => is_wanted(row.1))
  wanted.sorted_by(row => row.1.first_day).map(((id, closure)) => Notice {
    id,
    closure,
    segment_name: db.segments.get(closure.segment)?.name else panic("a closure's segment exists"),
    routes: db.routes_along(closure.segment).map(route => Text(route.name)).sorted(),
  })
}

export query to_edit(_: Staff, db: State, id: Text) -> Closure { access.closure(db, id) }

// allow(mass-assignment): An editor sets every field.
export mutation add(_: Staff, edit db: State, edit tx: Tx, zone: ServerZone, closure: Closure) {
  check_can_begin(db, closure, calendar.today(tx.now, zone))
  begin(edit db, edit tx, closure)
}

pub fn begin(edit db: State, edit tx: Tx, closure: Closure) {
  for each_one in on_each_part(db, closure) { db.closures.insert(tx.new_id(), each_one) }
}

// It's just the closure itself, unless its segment has been split or removed.
pub fn on_each_part(db: State, closure: Closure) -> List<Closure> {
  db.standing_for(closure.segment).map(id => Closure { ..closure, segment: SegmentId(id) })
}

// The new last day may have passed, since that's how an editor records a path that has reopened.
// allow(mass-assignment): An editor sets every field.
export mutation update(_: Staff, edit db: State, id: Text, change: Edit<Closure>) -> Closure {
  closure = change.over(access.closure(db, id))
  _ = access.segment(db, closure.segment)
  db.closures.put(id, closure)
  closure
}

// allow(mass-assignment): What was seen is only compared.
export mutation lift(_: Staff, edit db: State, id: Text, seen: Seen<Closure>) {
  closure = db.closures.get(id) else return
  seen.check_unchanged(closure)
  db.closures.remove(id)
}

pub fn check_can_begin(db: State, closure: Closure, today: Date) {
  if db.standing_for(closure.segment).is_empty() { fail access.no_such_segment() }
  if closure.is_over_by(today) {
    fail calls.invalid("That day has already passed.", field: "last_day")
  }
}
