// Who may do what. Anyone may read the network, and an export that changes it takes `Staff`, which
// only an editor or an admin can supply.
import calls
import server/backend { User }
import ../share/closure { Closure }
import ../share/route { Route }
import ../share/trail { Junction, Segment }
import ./roles { Role }
import ./state { State }

pub fn is_editor(user: User) -> Bool { user.role >= Role.editor.rank() }

pub fn junction(db: State, id: Str) -> Junction {
  db.junctions.get(id) else fail calls.not_found("That junction has been removed.")
}

pub fn segment(db: State, id: Str) -> Segment {
  db.segments.get(id) else fail calls.not_found("That segment has been removed.")
}

pub fn route(db: State, id: Str) -> Route {
  db.routes.get(id) else fail calls.not_found("That route has been removed.")
}

pub fn closure(db: State, id: Str) -> Closure {
  db.closures.get(id) else fail calls.not_found("That closure has been lifted.")
}
