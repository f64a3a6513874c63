// These tests break each rule on purpose. The mutations never do, so nothing else would notice if a
// rule were weakened or removed.
import time

const ford = Junction { name: "Ford", height: 100 }

const lane = Segment {
  name: "Lane",
  from: "ford",
  to: "mill",
  distance: 900,
  climb: 0,
  descent: 0,
  directions: "Go east.",
  directions_back: "Go west.",
}

const stroll = Route { name: "Stroll", start: "ford", chain: ["lane"] }

const flood = Closure { segment: "lane", first_day: time.date(Moment.epoch()), reason: "Flood" }

const acceptance = Acceptance { closure: flood, segment_names: ["Lane"] }

// Either could be the next decision in `sample_state`.
const approval = Decision { is_accepted: true, reply: "", acceptance, number: 2 }
const refusal = Decision { is_accepted: false, reply: "", number: 2 }

fn report_by(user_id: Str, closure: Closure = flood) -> Private<Report> {
  Private(user_id, Report { closure, sent_at: Moment.epoch() })
}

fn sample_state() -> State {
  var sample = State {}
  sample.junctions.insert("ford", ford)
  sample.junctions.insert("mill", Junction { name: "Mill", height: 100 })
  sample.segments.insert("lane", lane)
  sample.routes.insert("stroll", stroll)
  for id in ["waiting", "declined"] { sample.reports.insert(id, report_by("ann")) }
  sample.decisions.insert("declined", Decision { ..refusal, number: 1 })
  sample
}

// "ed" is an editor, and anyone else is a member.
fn is_allowed(user_id: Str, make_edit: fn(edit State)) -> Bool {
  before = sample_state()
  role: Role = if user_id == "ed" { :editor } else { :member }
  var after = copy before, tx = saved_state.fake_tx(user_id, Moment.epoch(), role.rank())
  make_edit(edit after)
  saved_state.run_rules(before, after, edit tx)
  tx.broken_rule is none
}

fn is_only_for_editors(make_edit: fn(edit State)) -> Bool {
  is_allowed("ed", make_edit) and not is_allowed("ann", make_edit)
}

test "only an editor can set someone else's name" {
  expect is_allowed("ann", db => db.names.put("ann", "Ann"))
  expect is_only_for_editors(db => db.names.put("bo", "Bo"))
}

test "only an editor can change what guides are made from" {
  expect is_only_for_editors(db => db.junctions.put("new", ford))
  expect is_only_for_editors(db => db.junctions.put("ford", Junction { ..ford, height: 101 }))
  expect is_only_for_editors(db => db.segments.put("lane", Segment { ..lane, climb: 5 }))
  expect is_only_for_editors(db => db.routes.remove("stroll"))
  expect is_only_for_editors(db => db.closures.put("new", flood))
  former = FormerSegment { name: "Old Lane", parts: ["lane"] }
  expect is_only_for_editors(db => db.former_segments.put("old", former))
}

test "a segment's junctions exist" {
  expect not is_allowed("ed", db => db.segments.put("new", Segment { ..lane, to: "nowhere" }))
  expect not is_allowed("ed", db => db.junctions.remove(each("ford", "mill")))
}

test "a route is an unbroken chain, within its grade" {
  expect is_allowed("ed", db => db.routes.put("new", Route { ..stroll, chain: ["lane", "lane"] }))
  expect not is_allowed("ed", db => db.routes.put("new", Route { ..stroll, start: "nowhere" }))
  expect not is_allowed("ed", db => db.routes.put("new", Route {
    ..stroll,
    chain: ["lane", "gone"],
  }))

  expect not is_allowed("ed", db => db.segments.put("lane", Segment { ..lane, grade: :moderate }))
  expect not is_allowed("ed", db => db.segments.remove("lane"))
}

test "a route's sights are junctions that it passes, other than its start" {
  scenic = Route { ..stroll, chain: ["lane", "lane"], sights: ["mill"] }
  expect is_only_for_editors(db => db.routes.put("stroll", scenic))
  stray = Route { ..scenic, sights: ["mill", each("ford", "nowhere")] }
  expect not is_allowed("ed", db => db.routes.put("stroll", stray))
}

test "a segment can't be moved from under a sight that stays marked" {
  var before = sample_state(), tx = saved_state.fake_tx("ed", Moment.epoch(), Role.editor.rank())
  before.junctions.insert("inn", Junction { name: "Inn", height: 100 })
  is_marked = each(false, true)
  if is_marked {
    before.routes.put("stroll", Route { ..stroll, sights: ["mill"] })
  }

  var after = copy before
  after.segments.put("lane", Segment { ..lane, to: "inn" })
  saved_state.run_rules(before, after, edit tx)
  expect (tx.broken_rule is not none) == is_marked
}

test "a closure's segment exists" {
  expect not is_allowed("ed", db => db.closures.put("new", Closure { ..flood, segment: "gone" }))
  expect not is_allowed("ed", db => {
    db.closures.put("new", flood)
    db.routes.remove("stroll")
    db.segments.remove("lane")
  })
}

test "sending or withdrawing a report changes no guide" {
  expect not is_allowed("ed", db => {
    db.reports.put("new", report_by("ed"))
    db.closures.put("other", flood)
  })
}

test "declining a report changes no guide" {
  (decision, key) = (each(approval, refusal), each("waiting", "new"))
  expect decision.is_accepted == is_allowed("ed", db => {
    db.decisions.put("waiting", decision)
    db.closures.put(key, flood)
  })
}

test "a report is only sent by its reporter, or withdrawn by them while it's waiting" {
  expect is_allowed("bo", db => db.reports.put("new", report_by("bo")))
  expect is_allowed("ann", db => db.reports.remove("waiting"))
  expect not is_allowed(each("bo", "ed"), db => db.reports.put("new", report_by("ann")))
  expect not is_allowed(each("bo", "ed"), db => db.reports.remove("waiting"))
  expect not is_allowed("ann", db => db.reports.remove("declined"))
  reworded = report_by("ann", closure: Closure { ..flood, reason: "Fire" })
  expect not is_allowed("ann", db => db.reports.put("waiting", reworded))
}

test "a report is decided once, by an editor" {
  expect is_only_for_editors(db => db.decisions.put("waiting", approval))
  expect not is_allowed("ed", db => db.decisions.put(each("declined", "unsent"), approval))
  expect not is_allowed("ed", db => db.decisions.remove("declined"))
}

test "a decision records what was accepted" {
  wrong = each(Decision { ..approval, acceptance: none }, Decision { ..refusal, acceptance })
  expect not is_allowed("ed", db => db.decisions.put("waiting", wrong))
}

test "a decision that was saved with just a yes or a no has that verdict, and no place" {
  (yes, no) =
    (Decision { is_accepted: true, reply: "" }, Decision { is_accepted: false, reply: "" })
  expect yes.verdict() is :accepted_unrecorded and no.verdict() is :declined
  expect yes.place() is none and no.place() is none and approval.place() == 2
}

test "decisions are numbered as they're made" {
  wrong = Decision { ..refusal, number: each(0, 1, 3) }
  expect not is_allowed("ed", db => db.decisions.put("waiting", wrong))
}
