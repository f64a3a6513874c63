import calls { Seen }
import tasks
import test_tabs { BrowserTab, css }
import server/scenarios { anonymous, becomes_true, wait }
import ./account { joined, sign_in_by_form }
import ./helpers/dates { march, shut }
import ./helpers/edits { editor_of_sample, remove_segment }
import ./helpers/reads {
  atlas, figures_of, guide_to, names_in, noticeboard, notices_for, segment_id, walked,
}
import ./helpers/reporting { landslip, sent_by }
import ./helpers/splitting { into, split_by }
import ./helpers/tabs { forecast_in }
import ./main { play }
import ./people { id_of, invited }
import ./splits

with scenarios

test "a report changes no guide while it's waiting, or if it's declined or withdrawn" {
  play(() => {
    (editor, ann, before) = (editor_of_sample(), joined("ann"), guide_to("riverside", day: 2))
    (first, second) = (sent_by(ann), sent_by(editor))
    expect guide_to("riverside", day: 2) == before
    editor.send(Server.reports.decline(first, "It's been cleared."))
    editor.send(Server.reports.withdraw(second))
    expect guide_to("riverside", day: 2) == before
    expect ann.send(Server.reports.one(first)).reply == "It's been cleared."
  })
}

test "an accepted report closes the segment on the days that the editor settled on" {
  play(() => {
    editor = editor_of_sample()
    id = sent_by(joined("ann"))
    editor.send(Server.reports.accept(id, "", Closure { ..landslip(), last_day: march(3) }))
    expect [1, 2, 3, 4].map(day => guide_to("riverside", day: day).standing is :closed)
      == [false, true, true, false]
  })
}

test "a member can't decide a report, or read or withdraw someone else's" {
  play(() => {
    (editor, ann, bo) = (editor_of_sample(), joined("ann"), joined("bo"))
    id = sent_by(ann)
    expect ann.send(Server.reports.accept(id, "", landslip())) fails e and e.kind is :forbidden
    expect ann.send(Server.reports.decline(id, "")) fails e and e.kind is :forbidden
    expect bo.send(Server.reports.one(id)) fails e and e.kind is :not_found
    expect bo.send(Server.reports.inbox()).waiting.is_empty()
    expect bo.send(Server.reports.withdraw(id)) fails e and e.kind is :not_found
    expect editor.send(Server.reports.withdraw(id)) fails e and e.kind is :not_found
    expect anonymous().send(Server.reports.send(landslip())) fails e and e.kind is :signed_out
  })
}

test "when two editors decide a report as it's withdrawn, just one of the three succeeds" {
  play(() => {
    (editor, (other, _), ann) = (editor_of_sample(), invited("ed", :editor), joined("ann"))
    id = sent_by(ann)
    simulate(only: [], () => {
      replies = tasks.map_index(3, i => match i {
        0 => editor.post_call(Server.reports.accept(id, "", landslip()))
        1 => other.post_call(Server.reports.decline(id, ""))
        else => ann.post_call(Server.reports.withdraw(id))
      })

      expect replies.count(reply => reply.status() == 200) == 1
      expect (guide_to("riverside", day: 2).standing is :closed) == (replies[0].status() == 200)
    })
  })
}

test "a report is accepted once, even if the server crashes or its disk fails" {
  play(() => {
    (editor, ann) = (editor_of_sample(), joined("ann"))
    accepting = Server.reports.accept(sent_by(ann), "", landslip())
    same_call = editor.with_header("idempotency-key", "accept")
    _ = simulate(() => same_call.post_call(accepting))
    same_call.send(accepting)
    expect noticeboard().count(notice => notice.segment_name == "Monks' Trod") == 1
    expect ann.send(Server.reports.inbox()).decided.map(it => it.status) == [:accepted]
  })
}

test "days that have passed can't be reported or accepted" {
  play(() => {
    (editor, ann) = (editor_of_sample(), joined("ann"))
    id = sent_by(ann)
    wait(96h)
    expect ann.send(Server.reports.send(landslip())) fails e
      and e.message == "That day has already passed."
    expect editor.send(Server.reports.accept(id, "", landslip())) fails e
      and e.message == "That day has already passed."
  })
}

test "a report outlasts its segment, and can then only be declined" {
  play(() => {
    (editor, ice) = (editor_of_sample(), Closure { ..landslip(), segment: "mill-gorge" })
    id = sent_by(joined("ann"), closure: ice)
    remove_segment(editor, "mill-gorge")
    expect editor.send(Server.reports.accept(id, "", ice)) fails e
      and e.message == "That segment has been removed."
    editor.send(Server.reports.decline(id, ""))
  })
}

test "a waiting report says that its segment has been removed, and the guides do without that"
    with test_tabs {
  play(() => {
    (editor, ann) = (editor_of_sample(), joined("ann"))
    _ = sent_by(ann, closure: shut("willow-bank"))
    remove_segment(editor, "willow-bank")
    expect ann.open_tab("/reports").texts(css("#waiting h3")) == ["A segment that has been removed"]
    expect guide_to("riverside").standing is :closed
    expect figures_of("tarn-round") == (:cut_short, 5_700)
  })
}

test "a member may have twenty reports waiting" {
  play(() => {
    (editor, ann) = (editor_of_sample(), joined("ann"))
    first = sent_by(ann)
    for _ in 1..20 { ann.send(Server.reports.send(landslip())) }
    expect ann.send(Server.reports.send(landslip())) fails e
      and e.message.starts_with("You have 20")
    editor.send(Server.reports.decline(first, ""))
    ann.send(Server.reports.send(landslip()))
  })
}

// ## A segment that has been split

test "a report covers all that's left of its segment, however often that's split" {
  play(() => {
    (editor, ann, ice) =
      (editor_of_sample(), joined("ann"), Closure { ..landslip(), segment: "mill-gorge" })
    id = sent_by(ann, closure: ice)
    split_by(editor, "mill-gorge", into("Rungs", "Ledge"))
    split_by(editor, segment_id("Ledge"), into("Low Ledge", "High Ledge"))
    expect ann.send(Server.reports.one(id)).parts.map(part => Text(part.name))
      == ["Rungs", "Low Ledge", "High Ledge"]

    remove_segment(editor, segment_id("Low Ledge"))
    expect names_in(notices_for("Landslip")).sorted() == []
    editor.send(Server.reports.accept(id, "", ice))
    expect names_in(notices_for("Landslip")).sorted() == ["High Ledge", "Rungs"]
    expect ann.send(Server.reports.one(id)).segment_name == "Mill Gorge"
  })
}

test "a closure or a report that races with a split ends up shutting both parts" {
  play(() => {
    (editor, (other, _), ann) = (editor_of_sample(), invited("ed", :editor), joined("ann"))
    seen = Seen.of(atlas().segment("monks-trod"))
    simulate(only: [], () => {
      replies = tasks.map_index(3, i => match i {
        0 => editor.post_call(Server.splits.save("monks-trod", seen, into("Flags", "Fields")))
        1 => other.post_call(Server.closures.add(Closure { ..landslip(), reason: "Bull" }))
        else => ann.post_call(Server.reports.send(landslip()))
      })

      expect replies.all(reply => reply.status() == 200)
      id = ann.send(Server.reports.inbox()).waiting[0].id
      editor.send(Server.reports.accept(id, "", landslip()))
      expect names_in(notices_for("Bull")).sorted() == ["Fields", "Flags"]
        and names_in(notices_for("Landslip")).sorted() == ["Fields", "Flags"]
    })
  })
}

test "an editor who reviews a report on a split segment closes both parts, or picks one"
    with test_tabs {
  picks_one = each(false, true)
  play(() => {
    editor = editor_of_sample()
    id = sent_by(joined("ann"), closure: Closure { ..landslip(), segment: "summit-ridge" })
    tab = editor.open_tab("/reports/{id}/review")
    split_by(editor, "summit-ridge", into("Shoulder", "Summit Ridge"))
    expect forecast_in(tab)[..2] == ["Grey Pike", "Mar 2 to Mar 4 11.7 km Cut short"]
    expect tab.texts(css(".parts")) == ["It has been split, and is now Shoulder and Summit Ridge."]
    expect tab.count(css(".trail.chosen")) == 2

    tab.type("Segment", "Summit Ridge (End of Shoulder to Grey Pike)")
    expect forecast_in(tab)[..2] == ["Grey Pike", "Mar 2 to Mar 4 12.3 km Cut short"]
    expect tab.count(css(".trail.chosen")) == 1
    if not picks_one { tab.type("Segment", "All of what was Summit Ridge") }
    tab.click("Accept")
    expect tab.texts(css("#decided :is(.badge, h4)"))
      == if picks_one { ["Accepted as corrected", "Summit Ridge"] } else { ["Accepted"] }
    expect names_in(notices_for("Landslip")).sorted()
      == if picks_one { ["Summit Ridge"] } else { ["Shoulder", "Summit Ridge"] }
    expect walked("grey-pike", day: 2).totals.distance == if picks_one { 12_300 } else { 11_700 }
  })
}

// ## Through the page

fn fill_in_report(tab: BrowserTab) {
  tab.type("Segment", "Monks' Trod (Alder Meadow to Abbey Ruins)")
  tab.type("What's wrong", "Bull in the field, I think")
}

test "a member reports, an editor corrects and accepts, and a walker's open guide changes"
    with test_tabs {
  play(() => {
    desk = editor_of_sample().open_tab("/reports")
    walker = anonymous().open_tab("/routes/riverside", browser: "phone")
    ann = joined("ann").open_tab("/closures")
    ann.click("Report a closure")
    fill_in_report(ann)
    ann.click("Send report")
    expect ann.texts(css("#waiting .days"))
      == ["Reported closed from Mar 1, 2027 until further notice"]
    expect ann.count(css("nav .badge")) == 0
      and not ann.is_visible("Review the report on Monks' Trod")
    expect becomes_true(15s, () => desk.texts(css("nav .badge")) == ["1"])
    expect walker.is_visible("Mar 1: Detour")

    desk.click("Review the report on Monks' Trod")
    expect forecast_in(desk) == ["Riverside Way", "From Mar 1, with no end Closed"]
    desk.type("What's wrong", "")
    desk.click("Accept")
    expect desk.count(css(".field-error")) == 1
    desk.type("What's wrong", "A bull is loose.")
    desk.type("Last day, if known", "2027-03-02")
    desk.type("Reply to ann, if you like", "Thanks!")
    desk.click("Accept")
    expect desk.count(css("nav .badge")) == 0
    expect becomes_true(
      15s,
      () => walker.is_visible("Mar 2: Closed") and walker.is_visible("Mar 3: Detour"),
    )
    expect walker.screen().contains("A bull is loose.") and not walker.screen().contains("I think")
    expect becomes_true(15s, () => ann.texts(css("#decided .badge")) == ["Accepted as corrected"])
    expect ann.is_visible("The editor replied: Thanks!")
  })
}

test "an editor declines a report, and another who was about to accept it is told" with test_tabs {
  play(() => {
    (editor, (other, _)) = (editor_of_sample(), invited("ed", :editor))
    address = "/reports/{sent_by(joined("ann"))}/review"
    (first, second) = (editor.open_tab(address), other.open_tab(address))
    second.set_network(:late_request(2s))
    second.click("Accept")
    first.click("Decline")
    expect first.texts(css("#decided .badge")) == ["Declined"]
    expect becomes_true(
      15s,
      () => second.screen().contains("An editor has already declined that report."),
    )
    expect guide_to("riverside", day: 2).standing is :detoured
  })
}

test "an editor can tell two members of one name apart, and nobody else is sent their addresses"
    with test_tabs {
  set_time_limit(2m)
  play(() => {
    (editor, bo) = (editor_of_sample(), joined("bo"))
    ids = [sent_by(joined("ann")), sent_by(joined("stranger", known_as: "ann"))]
    addresses: List<Text> = ["ann@example.com", "stranger@example.com"]
    tab = editor.open_tab("/reports")
    expect tab.texts(css("#waiting .reporter-address")) == addresses
    for i, id in ids {
      tab.visit("/reports/{id}/review")
      expect tab.texts(css(".reporter-address")) == [addresses[i]]
      tab.click(["Accept", "Decline"][i])
    }

    editor.send(Server.people.set_disabled(id_of(editor, "stranger"), true))
    tab.visit("/reports")
    expect tab.texts(css("#decided .reporter-address")) == addresses.reversed()
    for i, id in ids {
      tab.visit("/reports/{id}/review")
      expect tab.texts(css(".reporter-address")) == [addresses[i]]
    }

    for outsider in [bo, anonymous()] {
      other = outsider.open_tab("/")
      for screen in ["/closures", "/routes/riverside", "/reports", "/reports/{ids[0]}/review"] {
        other.visit(screen)
        expect not addresses.any(address => other.received_text().contains(address))
      }
    }
  })
}

test "whatever name a stranger takes, no report of theirs looks like a member's to an editor"
    with test_tabs {
  (name, status) = (each("ann", "Admin", "ann@example.com"), each(Status.all))
  play(() => {
    editor = editor_of_sample()
    ids = [sent_by(joined("ann")), sent_by(editor), sent_by(joined("stranger", known_as: name))]
    for id in ids {
      match status {
        :waiting => {}
        :accepted => editor.send(Server.reports.accept(id, "", landslip()))
        :declined => editor.send(Server.reports.decline(id, ""))
      }
    }

    tab = editor.open_tab("/reports")
    expect Set.of(tab.texts(css(".cards > li"))).size == ids.size
    reviewed = ids.flat_map(id => {
      tab.visit("/reports/{id}/review")
      tab.texts(css(".cards > li"))
    })

    expect Set.of(reviewed).size == ids.size
  })
}

test "pressing Enter after a reply doesn't accept the report" with test_tabs {
  play(() => {
    (editor, id) = (editor_of_sample(), sent_by(joined("ann")))
    tab = editor.open_tab("/reports/{id}/review")
    tab.type("Reply to ann, if you like", "Sorry, it's open.")
    tab.press("enter")
    expect editor.send(Server.reports.one(id)).status == :waiting
    tab.click("Decline")
    expect tab.texts(css("#decided .badge")) == ["Declined"]
    expect tab.is_visible("The editor replied: Sorry, it's open.")
  })
}

test "no key in a field decides a report, and Enter on the Accept button does" with test_tabs {
  play(() => {
    (editor, id) = (editor_of_sample(), sent_by(joined("ann")))
    tab = editor.open_tab("/reports/{id}/review")
    fields = [
      "Segment",
      "First day closed",
      "Last day, if known",
      "What's wrong",
      "Reply to ann, if you like",
    ]

    expect tab.count(css("form input, form select, form textarea")) == fields.size
    for field in fields {
      for key in ["enter", "shift+enter", "space", "escape"] {
        tab.press_in(field, key)
        expect (field, key, editor.send(Server.reports.one(id)).status) == (field, key, :waiting)
      }
    }

    tab.press_in("Accept", "enter")
    expect tab.texts(css("#decided .badge")) == ["Accepted"]
  })
}

test "a report is sent once, whatever the network does, and can be withdrawn" with test_tabs {
  play(() => {
    _ = editor_of_sample()
    ann = joined("ann")
    tab = ann.open_tab("/reports/new")
    fill_in_report(tab)
    tab.set_network(each(:lost_request(1), :lost_reply(1), :repeat(5s)))
    tab.click("Send report")
    wait(45s)
    expect ann.send(Server.reports.inbox()).waiting.size == 1
    tab.click("Withdraw the report on Monks' Trod")
    tab.click("Withdraw")
    expect becomes_true(45s, () => tab.is_visible("No reports are waiting."))
  })
}

test "a visitor signs in to report, and is told if the closure is already known" with test_tabs {
  play(() => {
    _ = (editor_of_sample(), joined("ann"))
    tab = anonymous().open_tab("/routes/riverside")
    tab.click("Report a closure")
    sign_in_by_form(tab, "ann", "a-password")
    tab.type("Segment", "Mill Bridge (Old Mill to Alder Meadow)")
    expect tab.texts(css(".alert"))
      == ["The guides already have Mill Bridge as closed from Feb 26, 2027 until further notice."]
  })
}
