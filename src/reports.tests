import calls { Seen }
import tasks
import server/scenarios { TestClient, anonymous, wait }
import ../share/trail { Segment }
import ./account { joined }
import ./guides { guide_to, segments_of }
import ./main { play }
import ./network
import ./people { invited }
import ./sample { editor_of_sample, march }
import ./segments

with scenarios

// This shuts the last stretch but one of Riverside Way, which has no easy way round.
pub fn landslip() -> Closure {
  Closure { segment: "monks-trod", first_day: march(2), last_day: march(4), reason: "Landslip" }
}

// Returns the report's id.
fn sent_by(member: TestClient, closure: Closure = landslip()) -> Text {
  member.send(Server.reports.send(closure))
  waiting = member.send(Server.reports.inbox()).waiting
  waiting[waiting.size - 1].id
}

test "a report changes no guide while it's waiting, or if it's declined or withdrawn" {
  play(() => {
    (editor, ann, before) = (editor_of_sample(), joined("ann"), guide_to("riverside", day: 2))
    (first, second) = (sent_by(ann), sent_by(editor))
    expect guide_to("riverside", day: 2) == before
    editor.send(Server.reports.decline(first, "It's been cleared."))
    editor.send(Server.reports.withdraw(second))
    expect guide_to("riverside", day: 2) == before
    expect ann.send(Server.reports.one(first)).reply == "It's been cleared."
  })
}

test "an accepted report closes the segment on the days that the editor settled on" {
  play(() => {
    editor = editor_of_sample()
    id = sent_by(joined("ann"))
    editor.send(Server.reports.accept(id, "", Closure { ..landslip(), last_day: march(3) }))
    expect [1, 2, 3, 4].map(day => guide_to("riverside", day: day).standing is :closed)
      == [false, true, true, false]
  })
}

test "a member can't decide a report, or read or withdraw someone else's" {
  play(() => {
    (editor, ann, bo) = (editor_of_sample(), joined("ann"), joined("bo"))
    id = sent_by(ann)
    expect ann.send(Server.reports.accept(id, "", landslip())) fails e and e.kind is :forbidden
    expect ann.send(Server.reports.decline(id, "")) fails e and e.kind is :forbidden
    expect bo.send(Server.reports.one(id)) fails e and e.kind is :not_found
    expect bo.send(Server.reports.inbox()).waiting.is_empty()
    expect bo.send(Server.reports.withdraw(id)) fails e and e.kind is :not_found
    expect editor.send(Server.reports.withdraw(id)) fails e and e.kind is :not_found
    expect anonymous().send(Server.reports.send(landslip())) fails e and e.kind is :signed_out
  })
}

test "when two editors decide a report as it's withdrawn, just one of the three succeeds" {
  play(() => {
    simulate(only: [], () => {
      (editor, (other, _), ann) = (editor_of_sample(), invited("ed", :editor), joined("ann"))
      id = sent_by(ann)
      replies = tasks.map_index(3, i => match i {
        0 => editor.post_call(Server.reports.accept(id, "", landslip()))
        1 => other.post_call(Server.reports.decline(id, ""))
        else => ann.post_call(Server.reports.withdraw(id))
      })

      expect replies.count(reply => reply.status() == 200) == 1
      expect (guide_to("riverside", day: 2).standing is :closed) == (replies[0].status() == 200)
    })
  })
}

test "a report is accepted once, even if the server crashes or its disk fails" {
  play(() => {
    (editor, ann) = (editor_of_sample(), joined("ann"))
    accepting = Server.reports.accept(sent_by(ann), "", landslip())
    same_call = editor.with_header("idempotency-key", "accept")
    _ = simulate(() => same_call.post_call(accepting))
    same_call.send(accepting)
    notices = ann.send(Server.closures.board()).notices
    expect notices.count(notice => notice.segment_name == "Monks' Trod") == 1
    expect ann.send(Server.reports.inbox()).decided.map(it => it.status) == [:accepted]
  })
}

test "days that have passed can't be reported or accepted" {
  play(() => {
    (editor, ann) = (editor_of_sample(), joined("ann"))
    id = sent_by(ann)
    wait(96h)
    expect ann.send(Server.reports.send(landslip())) fails e
      and e.message == "That day has already passed."
    expect editor.send(Server.reports.accept(id, "", landslip())) fails e
      and e.message == "That day has already passed."
  })
}

test "a report outlasts its segment, and can then only be declined" {
  play(() => {
    (editor, ice) = (editor_of_sample(), Closure { ..landslip(), segment: "mill-gorge" })
    id = sent_by(joined("ann"), closure: ice)
    gorge: Segment = editor.send(Server.network.atlas()).segment("mill-gorge")
    editor.send(Server.segments.remove("mill-gorge", Seen.of(gorge)))
    expect editor.send(Server.reports.accept(id, "", ice)) fails e
      and e.message == "That segment has been removed."
    editor.send(Server.reports.decline(id, ""))
  })
}

test "a member may have twenty reports waiting" {
  play(() => {
    (editor, ann) = (editor_of_sample(), joined("ann"))
    first = sent_by(ann)
    for _ in 1..20 { ann.send(Server.reports.send(landslip())) }
    expect ann.send(Server.reports.send(landslip())) fails e
      and e.message.starts_with("You have 20")
    editor.send(Server.reports.decline(first, ""))
    ann.send(Server.reports.send(landslip()))
  })
}
