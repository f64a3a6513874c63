// What a reporter and the editors are told of a report once it's decided.
import random
import test_tabs { BrowserTab, css }
import server/backend { fake_user }
import server/private_rows { Private }
import server/saved_state
import server/scenarios { anonymous, kill, start }
import ../share/closure { Closure, Reason, SegmentId }
import ./account { joined }
import ./helpers/dates { march }
import ./helpers/edits {
  edit_closure, editor_of_sample, editor_with_nothing_closed, lift, lift_all, remove_segment,
}
import ./helpers/reads { notices_for, segment_id }
import ./helpers/reporting { bog, sent_by }
import ./helpers/splitting { at_the_cairn, into, split_by }
import ./main { play }
import ./reports { Inbox }
import ./state { Decision, Report, State }

with scenarios

// The lines of the one report that's shown, but for who sent it.
fn card_in(tab: BrowserTab) -> List<Text> { tab.texts(css(".cards :is(h3, h4, .badge, p)")) }

test "a corrected report is shown beside what was accepted, whatever becomes of the closure"
    with test_tabs {
  play(() => {
    (editor, ann, bo) = (editor_of_sample(), joined("ann"), joined("bo"))
    id = sent_by(ann, closure: bog())
    desk = editor.open_tab("/reports/{id}/review")
    desk.type("Segment", "Tarn Steps (Alder Meadow to Heron Tarn)")
    desk.type("Last day, if known", "2027-03-02")
    desk.type("What's wrong", "Loose steps")
    desk.click("Accept")
    card: List<Text> = [
      "Peat Track",
      "Accepted as corrected",
      "Reported closed from Mar 1, 2027 through Mar 31, 2027",
      "Bog",
      "The editor corrected this report, and accepted:",
      "Tarn Steps",
      "Closed from Mar 1, 2027 through Mar 2, 2027",
      "Loose steps",
    ]

    expect card_in(desk) == card and card_in(ann.open_tab("/reports")) == card

    [notice] = notices_for("Loose steps") else panic("one closure was added")
    edited = Closure { segment: "mill-lane", first_day: march(9), reason: "Roadworks" }
    edit_closure(editor, notice.id, _ => edited)
    expect card_in(ann.open_tab("/reports")) == card

    lift(editor, notice.id)
    kill()
    start([])
    expect card_in(ann.open_tab("/reports")) == card
    expect card_in(editor.open_tab("/reports")) == card
    expect card_in(editor.open_tab("/reports/{id}/review")) == card

    other = bo.open_tab("/reports")
    expect card_in(other) == [] and not other.received_text().contains("Loose steps")
    expect bo.send(Server.reports.one(id)) fails e and e.kind is :not_found
  })
}

test "a correction still names its segment once that has been split and removed" {
  play(() => {
    (editor, ann) = (editor_of_sample(), joined("ann"))
    (id, accepted) = (sent_by(ann, closure: bog()), Closure { ..bog(), segment: "mill-gorge" })
    editor.send(Server.reports.accept(id, "", accepted))
    split_by(editor, "mill-gorge", into("Rungs", "Ledge"))
    for name in ["Rungs", "Ledge"] { remove_segment(editor, segment_id(name)) }
    expect ann.send(Server.reports.one(id)).correction?.segment_names == ["Mill Gorge"]
  })
}

test "a change of spacing alone isn't a correction" {
  play(() => {
    (editor, ann) = (editor_of_sample(), joined("ann"))
    reasons: List<Reason> = [" Deep\r\n bog\n", "Deepbog", "Deep bog."]
    corrected = reasons.map(reason => {
      id = sent_by(ann, closure: Closure { ..bog(), reason: "Deep bog" })
      editor.send(Server.reports.accept(id, "", Closure { ..bog(), reason }))
      ann.send(Server.reports.one(id)).correction is not none
    })

    expect corrected == [false, true, true]
  })
}

// Ann's reports, with these ids, as they were saved when a decision was just a verdict and a reply.
fn with_early_decisions(ids: [Str]) -> State {
  var db = State {}
  for id in ids {
    db.reports.insert(id, Private("ann", Report { closure: bog(), sent_at: Moment.epoch() }))
    db.decisions.insert(id, Decision(:accepted_unrecorded, "", none))
  }

  db
}

fn inbox_of_ann(db: State) -> Inbox {
  reports.inbox_for(fake_user("ann"), db, saved_state.fake_tx("ann", Moment.epoch(), 0).members)
}

test "a report that an early release accepted isn't called corrected" {
  [report] = inbox_of_ann(with_early_decisions(["a"])).decided else panic("there's one")
  expect report.status is :accepted and report.correction is none
}

// The report as it was sent, and with each set of its parts changed.
fn every_way_to_accept(sent: Closure, other_segments: [Text]) -> List<Closure> {
  var ways = List<Closure>()
  for segment in [Text(sent.segment)] + other_segments {
    for first_day in [sent.first_day, march(2)] {
      for last_day in [sent.last_day, some(march(3)), none] {
        for reason in [sent.reason, "bog"] {
          ways.push(Closure { segment: SegmentId(segment), first_day, last_day, reason })
        }
      }
    }
  }

  ways
}

// The segments, days and wording that a reader of the card would take to be in force.
fn understood(tab: BrowserTab) -> List<Text> {
  accepted = tab.texts(css(".correction :is(h4, .days, .reason)"))
  if not accepted.is_empty() { return accepted }
  lines = card_in(tab)
  [.., days, reason] = lines else panic("a card has days and a reason")
  parts = tab.texts(css(".parts")).first()?.strip_prefix("It has been split, and is now ")
  [parts?.strip_suffix(".") else lines[0], days.replace("Reported closed", "Closed"), reason]
}

test "however a report is accepted, its card says what the list of closures then does"
    with test_tabs {
  set_time_limit(3m)
  is_split = each(false, true)
  play(() => {
    (editor, ann) = (editor_with_nothing_closed(), joined("ann"))

    // A report that's sent with the old id is the same as one that waited through the split.
    if is_split { split_by(editor, "peat-track", at_the_cairn()) }
    other = if is_split { segment_id("Peat Track") } else { "tarn-steps" }
    (card, board) = (editor.open_tab("/reports"), anonymous().open_tab("/closures"))
    for accepted in every_way_to_accept(bog(), [other]) {
      id = sent_by(ann, closure: bog())
      editor.send(Server.reports.accept(id, "", accepted))
      card.visit("/reports/{id}/review")
      board.reload()
      names = board.texts(css(".cards h3")).join(" and ")
      expect understood(card) == [names] + board.texts(css(".cards p"))[..2]
      expect card.screen().contains("corrected") == (accepted != bog())
      lift_all(editor)
    }
  })
}

// ## "Recently decided"

fn numbered(number: Int) -> Closure { Closure { ..bog(), reason: "Report {number}" } }

test "a report that waited through 50 later ones is at the top once it's decided" with test_tabs {
  set_time_limit(2m)
  play(() => {
    (editor, ann) = (editor_of_sample(), joined("ann"))
    first = sent_by(ann, closure: numbered(1))
    for number in 2..=51 {
      editor.send(Server.reports.decline(sent_by(ann, closure: numbered(number)), ""))
    }

    editor.send(Server.reports.decline(first, "Sorry"))
    for reader in [ann, editor] {
      tab = reader.open_tab("/reports")
      expect tab.texts(css("#decided .days + p"))
        == ["Report 1"] + List.filled_by(49, i => "Report {51 - i}")
      expect tab.texts(css("#decided li:first-child .reply")) == ["The editor replied: Sorry"]
    }
  })
}

test "each reader's list has the last 50 decisions that they may see, in whatever order those came" {
  set_time_limit(2m)
  var rng = random.new(each(1, 2))
  play(() => {
    (editor, members) = (editor_of_sample(), [joined("ann"), joined("bo")])

    // Each has the member who sent it. Ann sends most, so she gets past 50 and Bo doesn't.
    var waiting = List<(Int, Text)>(), decided = List<(Int, Text)>()
    while decided.size < 90 {
      if waiting.size < 15 {
        member = if rng.below(4) == 0 { 1 } else { 0 }
        waiting.push((member, sent_by(members[member])))
        continue
      }

      (member, id) = waiting.remove(rng.below(waiting.size))
      if rng.below(2) == 0 {
        editor.send(Server.reports.accept(id, "", bog()))
      } else {
        editor.send(Server.reports.decline(id, ""))
      }

      decided.insert(0, (member, id))
      if decided.size == 45 {
        kill()
        start([])
      }

      own = decided.filter(it => it.0 == member)
      for (reader, visible) in [(editor, decided), (members[member], own)] {
        expect reader.send(Server.reports.inbox()).decided.map(it => Text(it.id))
          == visible[..min(visible.size, 50)].map(it => Text(it.1))
      }
    }

    expect decided.count(it => it.0 == 0) > 50
  })
}

test "an early release's decisions come after the rest, with the newest report first" {
  var db = with_early_decisions(["a", "b", "c", "d", "e"])
  for (id, place) in [("d", 4), ("b", 5)] { db.decisions.put(id, Decision(:declined, "", place)) }

  expect inbox_of_ann(db).decided.map(it => Text(it.id)) == ["b", "d", "e", "c", "a"]
}
