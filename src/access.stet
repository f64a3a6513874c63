// Who may do what. Anyone may read the network, and an export that changes it takes `Staff`, which
// only an editor or an admin can supply.
import calls
import server/backend { User }
import server/members { Members }
import server/private_rows
import ../share/closure { Closure }
import ../share/route { Route }
import ../share/trail { Junction, Segment }
import ./roles { Role }
import ./state { Report, State }

pub fn is_editor(user: User) -> Bool { user.role >= Role.editor.rank() }

pub fn junction(db: State, id: Str) -> Junction {
  db.junctions.get(id) else fail calls.not_found("That junction has been removed.")
}

pub fn no_such_segment() -> calls.CallError { calls.not_found("That segment has been removed.") }

pub fn segment(db: State, id: Str) -> Segment { db.segments.get(id) else fail no_such_segment() }

pub fn route(db: State, id: Str) -> Route {
  db.routes.get(id) else fail calls.not_found("That route has been removed.")
}

pub fn closure(db: State, id: Str) -> Closure {
  db.closures.get(id) else fail calls.not_found("That closure has been lifted.")
}

// Only an editor may know someone's email address.
pub fn address(accounts: Members, user: User, member_id: Str) -> Text? {
  if is_editor(user) { accounts.get(member_id)?.name } else { none }
}

// ## Reports
// Only its reporter and the editors may read one, or learn that it exists.

pub fn no_such_report() -> calls.CallError {
  calls.not_found("That report isn't there. It may have been withdrawn.")
}

// Returns the reporter's id too.
pub fn report(db: State, user: User, id: Str) -> (Text, Report) {
  claim if succeeds {
    db.reports.row(id) is some(stored)
      and (stored.owner == user.id or user.role >= Role.editor.rank())
  }

  claim if fails refusal { refusal == no_such_report() }

  stored = db.reports.get(id) else fail no_such_report()
  reader = private_rows.read_as(if is_editor(user) { stored.owner } else { user.id })
  (stored.owner, stored.read(reader) else fail no_such_report())
}

// Oldest first.
pub fn report_ids(db: State, user: User) -> List<Text> {
  if is_editor(user) { return db.reports.all().keys() }
  db.reports.all_with_key(it => it.reporter, user.id).keys()
}

pub fn check_is_reporter(db: State, user_id: Str, id: Str) {
  if db.reports.get(id)?.owner != user_id { fail no_such_report() }
}

pub fn reports_to_decide(db: State, user: User) -> Int {
  if is_editor(user) { db.reports.size() - db.decisions.size() } else { 0 }
}
