// What a reporter and the editors are told of a report once it's decided.
import calls { Edit, Seen }
import test_tabs { BrowserTab, css }
import server/scenarios { TestClient, anonymous, kill, start }
import ../share/closure { Closure }
import ./account { joined }
import ./closures { Notice }
import ./main { play }
import ./reports { sent_by }
import ./sample { editor_of_sample, march }

with scenarios

fn bog() -> Closure {
  Closure { segment: "peat-track", first_day: march(1), last_day: march(31), reason: "Bog" }
}

fn notices_for(reason: Str) -> List<Notice> {
  anonymous().send(Server.closures.board()).notices.filter(it => it.closure.reason == reason)
}

// The lines of the one report that's shown, but for who sent it.
fn card_in(tab: BrowserTab) -> List<Text> { tab.texts(css(".cards :is(h3, h4, .badge, p)")) }

test "a corrected report is shown beside what was accepted, whatever becomes of the closure"
    with test_tabs {
  play(() => {
    (editor, ann, bo) = (editor_of_sample(), joined("ann"), joined("bo"))
    id = sent_by(ann, closure: bog())
    desk = editor.open_tab("/reports/{id}/review")
    desk.type("Segment", "Tarn Steps (Alder Meadow to Heron Tarn)")
    desk.type("Last day, if known", "2027-03-02")
    desk.type("What's wrong", "Loose steps")
    desk.click("Accept")
    card: List<Text> = [
      "Peat Track",
      "Accepted as corrected",
      "Reported closed from Mar 1, 2027 through Mar 31, 2027",
      "Bog",
      "The editor corrected this report, and accepted:",
      "Tarn Steps",
      "Closed from Mar 1, 2027 through Mar 2, 2027",
      "Loose steps",
    ]

    expect card_in(desk) == card and card_in(ann.open_tab("/reports")) == card

    [notice] = notices_for("Loose steps") else panic("one closure was added")
    edited = Closure { segment: "mill-lane", first_day: march(9), reason: "Roadworks" }
    _ = editor.send(Server.closures.update(notice.id, Edit.of(notice.closure, edited)))
    expect card_in(ann.open_tab("/reports")) == card

    editor.send(Server.closures.lift(notice.id, Seen.of(edited)))
    kill()
    start([])
    expect card_in(ann.open_tab("/reports")) == card
    expect card_in(editor.open_tab("/reports")) == card
    expect card_in(editor.open_tab("/reports/{id}/review")) == card

    other = bo.open_tab("/reports")
    expect card_in(other) == [] and not other.received_text().contains("Loose steps")
    expect bo.send(Server.reports.one(id)) fails e and e.kind is :not_found
  })
}
