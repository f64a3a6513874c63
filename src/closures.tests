import random
import test_tabs { BrowserTab, css }
import server/scenarios { anonymous, becomes_true, wait }
import ./account { joined }
import ./helpers/dates { march }
import ./helpers/edits { close, edit_closure, editor_of_sample, remove_segment }
import ./helpers/reads { guide_to, names_in, noticeboard, walked }
import ./helpers/tabs { forecast_in }
import ./main { play, play_in_zone }

with scenarios

test "a closure is listed until its last day has ended in the club's time zone" {
  // It's 21:00 there, so the 5th ends four days and three hours from now.
  play_in_zone("NZST-12", () => {
    _ = editor_of_sample()
    wait(98h)
    expect names_in(noticeboard()) == ["Mill Bridge", "Beech Wood", "Eagle Edge"]
    wait(1h)
    expect names_in(noticeboard()) == ["Mill Bridge", "Eagle Edge"]
  })
}

test "a new closure may end today, but not before" {
  play(() => {
    editor = editor_of_sample()
    close(editor, "mill-lane", last: 1)
    wait(24h)
    expect close(editor, "mill-lane", last: 1) fails e
      and e.message == "That day has already passed."
  })
}

test "a member can't add, change or lift a closure" {
  play(() => {
    _ = editor_of_sample()
    ann = joined("ann")
    Notice { id, closure, .. } = ann.send(Server.closures.board()).notices[0]
    later = Closure { ..closure, first_day: march(20) }
    expect ann.send(Server.closures.add(later)) fails e and e.kind is :forbidden
    expect ann.send(Server.closures.update(id, Edit.of(closure, later))) fails e
      and e.kind is :forbidden
    expect ann.send(Server.closures.lift(id, Seen.of(closure))) fails e and e.kind is :forbidden
  })
}

test "a closure isn't lifted by an editor who hasn't seen that it was changed" {
  play(() => {
    editor = editor_of_sample()
    Notice { id, closure, .. } = editor.send(Server.closures.board()).notices[1]
    edit_closure(editor, id, it => Closure { ..it, last_day: none })
    expect editor.send(Server.closures.lift(id, Seen.of(closure))) fails e
      and e.code == "changed_elsewhere"
  })
}

test "removing a segment removes its closures" {
  play(() => {
    editor = editor_of_sample()
    close(editor, "mill-gorge")
    remove_segment(editor, "mill-gorge")
    expect not names_in(noticeboard()).has("Mill Gorge")
  })
}

// ## Through the page

test "anyone sees what's closed and what's coming, and only an editor has buttons" with test_tabs {
  play(() => {
    editor = editor_of_sample()
    tab = anonymous().open_tab("/closures")
    expect tab.texts(css("#current h3")) == ["Mill Bridge"]
    expect tab.texts(css("#current small")) == ["Part of Heron Tarn Round and Riverside Way"]
    expect tab.texts(css("#coming .days")) == [
      "Closed from Mar 3, 2027 through Mar 5, 2027",
      "Closed from Mar 8, 2027 through Apr 30, 2027",
    ]
    expect tab.attribute(css(".closed-mark"), "data-segment") == "mill-bridge"
    expect tab.count(css(".cards button")) == 0 and not tab.is_visible("Close a segment")
    expect editor.open_tab("/closures").count(css(".cards button")) == 3
  })
}

test "an editor sees what a closure would do, even to a detour, before saving it" with test_tabs {
  play(() => {
    tab = editor_of_sample().open_tab("/closures")
    tab.click("Close a segment")
    tab.type("Segment", "Willow Bank (Stepping Stones to Alder Meadow)")
    expect forecast_in(tab) == [
      "Heron Tarn Round",
      "Mar 1 to Mar 2 5.7 km Cut short",
      "Mar 3 to Mar 5 8.6 km Detour",
      "From Mar 6, with no end 5.7 km Cut short",
      "Riverside Way",
      "From Mar 1, with no end Closed",
    ]

    // By then Beech Wood is shut too, so the round comes home by Larch Knoll and Church Path.
    tab.type("First day closed", "2027-03-04")
    expect forecast_in(tab) == [
      "Heron Tarn Round",
      "Mar 4 to Mar 5 8.6 km Detour",
      "From Mar 6, with no end 5.7 km Cut short",
      "Riverside Way",
      "From Mar 4, with no end Closed",
    ]
    tab.type("First day closed", "2027-03-01")

    tab.type("What's wrong", "The boardwalk is under water.")
    tab.type("Last day, if known", "2027-02-28")
    tab.click("Save closure")
    expect tab.has_text(css("form"), "The last day can't be before the first.")
    tab.type("Last day, if known", "2027-03-01")
    tab.click("Save closure")
    expect tab.texts(css("#current .days"))[1] == "Closed on Mar 1, 2027"
  })
}

test "an editor who ends a closure, or moves it, is shown the routes that reopen" with test_tabs {
  play(() => {
    tab = editor_of_sample().open_tab("/closures/mill-bridge/edit")
    (field, text) = each(
      ("Last day, if known", "2027-02-28"),
      ("Segment", "Mill Gorge (Old Mill to Alder Meadow)"),
    )

    tab.type(field, text)
    expect forecast_in(tab) == [
      "Beech Wood Loop",
      "Mar 3 to Mar 5 6.15 km Detour",
      "Heron Tarn Round",
      "From Mar 1, with no end 10 km Open",
      "Riverside Way",
      "From Mar 1, with no end 6 km Open",
    ]
  })
}

test "an open guide follows a closure as it's put off, and then lifted" with test_tabs {
  play(() => {
    tab = editor_of_sample().open_tab("/closures")
    walker = anonymous().open_tab("/routes/riverside", browser: "phone")
    tab.click("Edit the closure of Mill Bridge")
    expect forecast_in(tab) == []
    tab.type("First day closed", "2027-03-02")
    expect forecast_in(tab)
      == ["Heron Tarn Round", "Mar 1 10 km Open", "Riverside Way", "Mar 1 6 km Open"]
    tab.click("Save closure")
    expect becomes_true(15s, () => walker.is_visible("Mar 1: Open"))
    expect walker.is_visible("Mar 2: Detour") and walker.texts(css(".totals dd"))[0] == "6 km"

    tab.click("Lift the closure of Mill Bridge")
    tab.click("Lift it")
    expect becomes_true(15s, () => walker.is_visible("Mar 2: Open"))
  })
}

// ## The question before a closure is lifted

const promise = "The guides will stop avoiding it."

// Presses "Lift" on the closure that has this reason, and returns what the question says of it.
fn ask_to_lift(tab: BrowserTab, reason: Str) -> List<Text> {
  wait(1s)  // A click is dropped if a change has only just moved its button.
  tab.click(test_tabs.in_row(reason, css("button")))
  tab.texts(css("dialog[open] p"))
}

test "lifting one of a segment's two closures says that it's still closed" with test_tabs {
  play(() => {
    editor = editor_of_sample()
    editor.send(Server.closures.add(Closure {
      segment: "mill-bridge",
      first_day: march(1),
      last_day: march(10),
      reason: "Repairs",
    }))

    tab = editor.open_tab("/closures")
    expect ask_to_lift(tab, "The footbridge was washed out in the storm.")
      == ["Mill Bridge is still closed from Mar 1, 2027 through Mar 10, 2027."]
    tab.click("Lift it")
    for day in [1, 10] {
      expect guide_to("riverside", day: day).standing is :detoured
        and walked("riverside", day: day).totals.distance == 6_750
    }

    expect guide_to("riverside", day: 11).standing is :open
    expect ask_to_lift(tab, "Repairs") == [promise]
  })
}

// The days of each closure that a guide goes by on this segment, from the 3rd on.
fn days_still_closed(segment: Str) -> List<Text> {
  var days = Map<Text, Text>()
  for day in 3..=9 {
    for notice in guide_to("riverside", day: day).closures {
      if notice.closure.segment != segment { continue }
      Closure { first_day, last_day, .. } = notice.closure
      first = "Mar {first_day.day}, 2027"
      days[notice.id] = match last_day {
        none => "from {first} until further notice"
        some(last) if last == first_day => "on {first}"
        some(last) => "from {first} through Mar {last.day}, 2027"
      }
    }
  }

  days.values()
}

test "what the question says of a segment is what the guides do once its closure is lifted"
    with test_tabs {
  set_time_limit(2m)
  var rng = random.new(each(1, 2, 3))
  play(() => {
    editor = editor_of_sample()
    var drawn = List<Closure>()
    for i in 0..8 {
      first = 1 + rng.below(5)
      last_day = if rng.below(4) == 0 { none } else { some(march(first + rng.below(3))) }
      segment: SegmentId = if rng.below(3) == 0 { "mill-lane" } else { "weir-path" }
      drawn.push(Closure { segment, first_day: march(first), last_day, reason: "Reason {i}" })
    }

    // One is over by the 3rd, and two have the same days.
    drawn.push(Closure { ..drawn[0], first_day: march(1), last_day: march(2), reason: "Over" })
    drawn.push(Closure { ..drawn[1], reason: "Again" })
    for closure in drawn { editor.send(Server.closures.add(closure)) }
    wait(48h)

    tab = editor.open_tab("/closures")
    rng.shuffle(edit drawn)
    for closure in drawn {
      if closure.is_over_by(march(3)) { continue }
      [told] = ask_to_lift(tab, closure.reason) else panic("the question has one paragraph")
      tab.click("Lift it")
      left = days_still_closed(closure.segment)
      expect told.contains(promise) == left.is_empty()
      expect left.all(days => told.contains(days))
      expect told.split_text("2027").list().size == left.join(" ").split_text("2027").list().size
    }
  })
}
