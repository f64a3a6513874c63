// Members report closures, and an editor accepts or declines each one. A report never changes once
// it's sent, and accepting it adds a closure. That has an id of its own, since an id shows when it
// was made.
import calls
import server/backend { ServerZone, Staff, Tx, User }
import server/private_rows { Private }
import ../share/closure { Closure }
import ./access
import ./account
import ./calendar
import ./closures
import ./state { Decision, Report, State }

pub type Reply = state.Reply

pub table Status | label: Str {
  waiting        | "Waiting"
  accepted       | "Accepted"
  declined       | "Declined"
}

pub data Listed {
  key id: Text,
  closure: Closure,
  segment_name: Text,
  reporter: Text,
  sent_at: Moment,
  status: Status,
  reply: Text,
  may_withdraw: Bool,
}

// The waiting ones are oldest first, and the rest newest first.
pub data Inbox { waiting: List<Listed>, decided: List<Listed> }

const most_decided_shown = 50

// This keeps one account from burying the editors.
const most_waiting_each = 20

export query inbox(user: User, db: State) -> Inbox {
  ids = access.report_ids(db, user)
  decided = ids.reversed().filter(id => db.decisions.has(id))
  Inbox {
    waiting: ids.filter(id => not db.decisions.has(id)).map(id => one(user, db, id)),
    decided: decided[..min(decided.size, most_decided_shown)].map(id => one(user, db, id)),
  }
}

export query one(user: User, db: State, id: Text) -> Listed {
  (reporter_id, report) = access.report(db, user, id)
  decision = db.decisions.get(id)
  Listed {
    id,
    closure: report.closure,
    segment_name: db.segments.get(report.closure.segment)?.name
      else "A segment that has been removed",
    reporter: account.name_of(db, reporter_id),
    sent_at: report.sent_at,
    status: match decision?.is_accepted {
      none => :waiting
      some(true) => :accepted
      some(false) => :declined
    },
    reply: decision?.reply else "",
    may_withdraw: reporter_id == user.id and decision is none,
  }
}

// allow(mass-assignment): This is only what the member proposes.
export mutation send(_: User, edit db: State, edit tx: Tx, zone: ServerZone, closure: Closure) {
  closures.check_can_begin(db, closure, calendar.today(tx.now, zone))
  own = db.reports.all_with_key(it => it.reporter, tx.user_id).keys()
  if own.count(id => not db.decisions.has(id)) >= most_waiting_each {
    fail calls.invalid(
      "You have {most_waiting_each} reports waiting. Send more once an editor has read them."
    )
  }

  db.reports.insert(tx.new_id(), Private(tx.user_id, Report { closure, sent_at: tx.now }))
}

export mutation withdraw(_: User, edit db: State, edit tx: Tx, id: Text) {
  access.check_is_reporter(db, tx.user_id, id)
  check_is_waiting(db, id)
  db.reports.remove(id)
}

// The editor may have corrected the days or the wording, which everyone will read.
// allow(mass-assignment): An editor sets every field.
export mutation accept(
  _: Staff,
  edit db: State,
  edit tx: Tx,
  zone: ServerZone,
  id: Text,
  reply: Reply,
  closure: Closure,
) {
  check_is_waiting(db, id)
  closures.check_can_begin(db, closure, calendar.today(tx.now, zone))
  db.decisions.insert(id, Decision { is_accepted: true, reply })
  db.closures.insert(tx.new_id(), closure)
}

export mutation decline(_: Staff, edit db: State, id: Text, reply: Reply) {
  check_is_waiting(db, id)
  db.decisions.insert(id, Decision { is_accepted: false, reply })
}

fn check_is_waiting(db: State, id: Str) {
  if not db.reports.has(id) { fail access.no_such_report() }
  if db.decisions.get(id) is some(decision) {
    verdict = if decision.is_accepted { "accepted" } else { "declined" }
    fail calls.invalid("An editor has already {verdict} that report.")
  }
}
