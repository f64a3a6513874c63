// Members report closures, and an editor accepts or declines each one. A report never changes once
// it's sent, and accepting it adds a closure. That has an id of its own, since an id shows when it
// was made.
import calls
import server/backend { ServerZone, Staff, Tx, User }
import server/members { Members }
import server/private_rows { Private }
import ../share/closure { Closure }
import ./access
import ./account
import ./calendar
import ./closures
import ./state { Report, State, Verdict, database }

pub type Reply = state.Reply
pub type Acceptance = state.Acceptance

pub type Status = waiting | accepted | declined

pub data NamedPart { id: Text, name: Text }

pub data Listed {
  key id: Text,
  closure: Closure,
  segment_name: Text,
  parts: List<NamedPart>,  // It's empty unless the segment has since been split.
  reporter: Text,
  reporter_address: Text?,  // Names needn't be unique. It's none for anyone but an editor.
  sent_at: Moment,
  status: Status,
  correction: Acceptance?,  // It's none unless what was accepted differs from what was sent.
  reply: Text,
  may_withdraw: Bool,
}

// The waiting ones are oldest first, and the rest have the latest decision first.
pub data Inbox { waiting: List<Listed>, decided: List<Listed> }

const most_decided_shown = 50

// This keeps one account from burying the editors.
const most_waiting_each = 20

// Addresses are kept with the accounts, which a query that takes `db` can't read. So privacy.stet's
// proofs are of the two functions below these, and these claim to send just what those give.
export query inbox(user: User) -> Inbox {
  claim if succeeds {
    any inbox_for(asker, _, _) returned found {
      identical(asker, user) and identical(found, result)
    }
  }

  inbox_for(user, database.state(), database.members())
}

export query one(user: User, id: Text) -> Listed {
  claim if succeeds {
    any listed(asker, _, _, asked_id) returned found {
      identical(asker, user) and asked_id == id and identical(found, result)
    }
  }

  listed(user, database.state(), database.members(), id)
}

pub fn inbox_for(user: User, db: State, accounts: Members) -> Inbox {
  // So a refusal gives nothing away, which privacy.stet's proofs rely on.
  claim if fails refusal { refusal == access.no_such_report() }

  ids = access.report_ids(db, user)
  waiting = ids.filter(id => not db.decisions.has(id))
  Inbox {
    waiting: waiting.map(id => listed(user, db, accounts, id)),
    decided: decided_last(db, ids).map(id => listed(user, db, accounts, id)),
  }
}

// `ids` are oldest first. The sort is stable, so decisions that have no place stay with the newest
// report first.
fn decided_last(db: State, ids: [Text]) -> List<Text> {
  placed = ids.reversed().filter_map(id => db.decisions.get(id).map(it => (Text(id), it.place())))
  decided = placed.sorted_by(((_, place)) => -(place else 0))
  decided[..min(decided.size, most_decided_shown)].map(((id, _)) => Text(id))
}

pub fn listed(user: User, db: State, accounts: Members, id: Text) -> Listed {
  claim if fails refusal { refusal == access.no_such_report() }

  // A reader takes the correction, or else the report, for what was accepted.
  claim if succeeds and db.decisions.row(id)?.verdict() is some(:accepted(it)) {
    spec told = result.correction?.closure else result.closure
    told.segment == it.closure.segment
      and told.first_day == it.closure.first_day
      and told.last_day == it.closure.last_day
      and words_of(told) == words_of(it.closure)
  }

  claim if succeeds and result.correction is some(it) {
    it.closure != result.closure and db.decisions.row(id)?.verdict() == Verdict.accepted(it)
  }

  (reporter_id, report) = access.report(db, user, id)
  decision = db.decisions.get(id)
  verdict = decision?.verdict()
  (segment_name, parts) = name_and_parts(db, report.closure.segment)
  Listed {
    id,
    closure: report.closure,
    segment_name,
    parts,
    reporter: account.name_of(db, reporter_id),
    reporter_address: access.address(accounts, user, reporter_id),
    sent_at: report.sent_at,
    status: status_of(verdict),
    correction: correction_of(report.closure, verdict),
    reply: decision?.reply else "",
    may_withdraw: reporter_id == user.id and decision is none,
  }
}

table status_of(verdict: Verdict?) -> Status {
  none                       => :waiting
  some(:accepted(_))         => :accepted
  some(:accepted_unrecorded) => :accepted
  some(:declined)            => :declined
}

// A segment that has been split is accepted whole under its old id, so that's no correction.
fn correction_of(sent: Closure, verdict: Verdict?) -> Acceptance? {
  some(:accepted(acceptance)) = verdict else return none
  closure = acceptance.closure
  is_as_sent =
    Closure { ..closure, reason: sent.reason } == sent and words_of(closure) == words_of(sent)
  if is_as_sent { none } else { acceptance }
}

// A stray space or line break doesn't show on the page, and isn't a change of wording.
fn words_of(closure: Closure) -> Text { closure.reason.words().list().join(" ") }

fn name_and_parts(db: State, id: Str) -> (Text, List<NamedPart>) {
  if db.segments.get(id) is some(segment) { return (segment.name, []) }
  parts = named_parts(db, id)
  if db.former_segments.get(id) is some(former) and not parts.is_empty() {
    return (former.name, parts)
  }

  ("A segment that has been removed", [])
}

// The segments that a closure of this id would shut.
fn named_parts(db: State, id: Str) -> List<NamedPart> {
  db.segments.get_all(db.standing_for(id))
    .map(((part, it)) => NamedPart { id: part, name: it.name })
}

// allow(mass-assignment): This is only what the member proposes.
export mutation send(_: User, edit db: State, edit tx: Tx, zone: ServerZone, closure: Closure) {
  closures.check_can_begin(db, closure, calendar.today(tx.now, zone))
  own = db.reports.all_with_key(it => it.reporter, tx.user_id).keys()
  if own.count(id => not db.decisions.has(id)) >= most_waiting_each {
    fail calls.invalid(
      "You have {most_waiting_each} reports waiting. Send more once an editor has read them."
    )
  }

  db.reports.insert(tx.new_id(), Private(tx.user_id, Report { closure, sent_at: tx.now }))
}

export mutation withdraw(_: User, edit db: State, edit tx: Tx, id: Text) {
  access.check_is_reporter(db, tx.user_id, id)
  check_is_waiting(db, id)
  db.reports.remove(id)
}

// The editor may have corrected the segment, the days or the wording, which everyone will read.
// allow(mass-assignment): An editor sets every field.
export mutation accept(
  _: Staff,
  edit db: State,
  edit tx: Tx,
  zone: ServerZone,
  id: Text,
  reply: Reply,
  closure: Closure,
) {
  claim if succeeds {
    db.decisions.row(id)?.verdict() is some(:accepted(it)) and it.closure == closure
  }

  check_is_waiting(db, id)
  closures.check_can_begin(db, closure, calendar.today(tx.now, zone))
  closures.begin(edit db, edit tx, closure)
  segment_names = named_parts(db, closure.segment).map(part => Text(part.name))
  db.decide(id, :accepted(Acceptance { closure, segment_names }), reply)
}

export mutation decline(_: Staff, edit db: State, id: Text, reply: Reply) {
  check_is_waiting(db, id)
  db.decide(id, :declined, reply)
}

fn check_is_waiting(db: State, id: Str) {
  if not db.reports.has(id) { fail access.no_such_report() }
  if db.decisions.get(id) is some(decision) {
    done = if decision.verdict() is :declined { "declined" } else { "accepted" }
    fail calls.invalid("An editor has already {done} that report.")
  }
}
