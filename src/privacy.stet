// Proofs that what others see doesn't depend on a report. Most make a reply, change the reports,
// and make it again. Nothing calls them, and main.stet imports this file so that they're proved.
import time { Date }
import server/backend { Now, ServerZone, Staff, Tx, User }
import server/members { Members }
import server/private_rows { Private }
import ../share/closure { Closure }
import ../share/route { Direction, Preference }
import ./access
import ./closures
import ./guides
import ./reports
import ./roles { Role }
import ./state { Decision, Report, State }

// Whatever is saved under one id. Sending, withdrawing or declining a report changes only this.
pub data Filed { id: Text, report: Private<Report>?, decision: Decision? }

fn file(edit db: State, filed: Filed) {
  if filed.report is some(report) {
    db.reports.put(filed.id, report)
  } else {
    db.reports.remove(filed.id)
  }

  if filed.decision is some(decision) {
    db.decisions.put(filed.id, decision)
  } else {
    db.decisions.remove(filed.id)
  }
}

// A refusal could give a report away too, so those are compared as well.
type Outcome<T, E> = replied(T) | refused(E)

fn outcome<T, E>(call: fn() -> T fails E) -> Outcome<T, E> {
  :replied(call() catch failure { return :refused(failure) })
}

pub fn no_report_changes_a_guide(
  edit db: State,
  filed: Filed,
  user: User?,
  now: Now,
  zone: ServerZone,
  id: Text,
  direction: Direction,
  date: Date?,
  prefer: Preference,
) -> ProofOnly<Bool> fails nothing {
  claim result

  before = outcome(() => guides.guide(user, db, now, zone, id, direction, date, prefer: prefer))
  file(edit db, filed)
  after = outcome(() => guides.guide(user, db, now, zone, id, direction, date, prefer: prefer))
  proof_only(identical(before, after))
}

pub fn no_report_changes_the_list(
  edit db: State,
  filed: Filed,
  user: User?,
  now: Now,
  zone: ServerZone,
  date: Date?,
) -> ProofOnly<Bool> fails nothing {
  claim result

  before = outcome(() => guides.list(user, db, now, zone, date))
  file(edit db, filed)
  after = outcome(() => guides.list(user, db, now, zone, date))
  proof_only(identical(before, after))
}

// A member who asks for a report learns nothing of anyone else's, or of the editor's reply to it.
pub fn others_reports_stay_hidden(
  edit db: State,
  filed: Filed,
  accounts: Members,
  user: User,
  asked_id: Text,
) -> ProofOnly<Bool> fails nothing {
  claim result

  is_theirs = db.reports.get(filed.id)?.owner == user.id or filed.report?.owner == user.id
  if is_theirs or access.is_editor(user) { return proof_only(true) }
  before = outcome(() => reports.listed(user, db, accounts, asked_id))
  file(edit db, filed)
  after = outcome(() => reports.listed(user, db, accounts, asked_id))
  proof_only(identical(before, after))
}

// A member is sent the same reports whatever the accounts hold, and so learns nobody's address.
pub fn addresses_stay_hidden(
  db: State,
  accounts: Members,
  other_accounts: Members,
  user: User,
  asked_id: Text,
) -> ProofOnly<Bool> fails nothing {
  claim result

  if user.role >= Role.editor.rank() { return proof_only(true) }
  one = outcome(() => reports.listed(user, db, accounts, asked_id))
  other = outcome(() => reports.listed(user, db, other_accounts, asked_id))

  // The list is made of single reports, and each of those is the same.
  prove every id: Text {
    if reports.listed(user, db, accounts, id) returns it {
      reports.listed(user, db, other_accounts, id) returns same and identical(it, same)
    }
  }

  prove every id: Text {
    if reports.listed(user, db, other_accounts, id) returns _ {
      reports.listed(user, db, accounts, id) returns _
    }
  }

  all = outcome(() => reports.inbox_for(user, db, accounts))
  all_other = outcome(() => reports.inbox_for(user, db, other_accounts))
  proof_only(identical(one, other) and identical(all, all_other))
}

// Accepting a report saves the very closure that the editor could have added with no report, id and
// all. So the walkers do get it, and it tells them nothing about the report.
pub fn accepting_is_like_adding(
  staff: Staff,
  edit db: State,
  edit tx: Tx,
  zone: ServerZone,
  id: Text,
  reply: reports.Reply,
  closure: Closure,
) -> ProofOnly<Bool> fails nothing {
  claim result

  var added = copy db, other_tx = copy tx
  reports.accept(staff, edit db, edit tx, zone, id, reply, closure) catch _ {
    return proof_only(true)
  }

  // allow(lost-edit): The copies are only compared.
  closures.add(staff, edit added, edit other_tx, zone, closure) catch _ { return proof_only(false) }
  proof_only(identical(db.closures, added.closures))
}
