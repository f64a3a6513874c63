// The figures here were worked out by hand from sample.json.
import tasks
import test_tabs { css }
import server/scenarios { anonymous, kill, start, wait }
import ../share/route { Chain }
import ../share/route_entry { RouteEntry }
import ../share/trail { Junction, Name }
import ./account { joined }
import ./club_routes
import ./guides { Guide }
import ./helpers/edits { close, edit_segment, editor_of_sample, lift, mark, remove_segment }
import ./helpers/reads {
  atlas, figures_of, guide_to, junction_id, noticeboard, segment_id, segments_of, walked,
}
import ./helpers/splitting { at_the_cairn, filled_in_split, into, part, split_by }
import ./main { play }
import ./people { invited }
import ./segments

with scenarios

fn sizes() -> (Int, Int) { (atlas().junctions.size, atlas().segments.size) }

test "a route takes both parts of a segment, and has the new junction as a stop" {
  play(() => {
    split_by(editor_of_sample(), "peat-track", at_the_cairn())
    kill()
    start([])
    expect sizes() == (15, 22)
    second: Segment = atlas().segment(segment_id("Cairn Path"))
    expect (second.distance, second.climb, second.descent) == (1_300, 0, 110)
    expect second.grade is :moderate
      and atlas().segment(segment_id("Peat Track")).grade is :moderate
    expect figures_of("tarn-round") == (:detoured, 10_750)
      and walked("tarn-round").totals.climb == 365

    there = walked("tarn-round").steps[2]
    expect (there.to, there.so_far, there.directions) == ("The Cairn", 4_200, "On by Peat Track.")
    back = walked("tarn-round", direction: :reverse).steps[4]
    expect (back.to, back.so_far, back.name) == ("The Cairn", 6_550, "Cairn Path")
    expect back.directions == "Back by Cairn Path."
  })
}

test "a detour can leave from the new junction" {
  play(() => {
    editor = editor_of_sample()
    split_by(editor, "peat-track", at_the_cairn())
    _ = editor.send(Server.segments.add(Segment {
      name: "Shore Path",
      from: junction_id("The Cairn"),
      to: "tarn",
      distance: 1_600,
      climb: 0,
      descent: 110,
      grade: :moderate,
      directions: "Down.",
      directions_back: "Up.",
    }))

    close(editor, segment_id("Cairn Path"))
    expect figures_of("tarn-round") == (:detoured, 11_050)
    expect segments_of("tarn-round")[2..4] == ["Peat Track", "Shore Path"]
  })
}

test "the new junction is only a sight once it's marked" {
  play(() => {
    editor = editor_of_sample()
    split_by(editor, "peat-track", at_the_cairn())
    expect guide_to("tarn-round").heading.sight_names == []

    mark(editor, "tarn-round", [junction_id("The Cairn")])
    close(editor, segment_id("Cairn Path"))
    expect figures_of("tarn-round") == (:detoured, 11_100)
    turns = walked("tarn-round").steps.filter(step => step.arrival is :sight_to_turn_back_at)
    expect turns.map(step => Text(step.to)) == ["The Cairn"]
    expect guide_to("tarn-round").shorter_way?.totals.distance == 5_700
  })
}

test "a split reaches every route that shares the segment, and no other" {
  play(() => {
    editor = editor_of_sample()
    others = [guide_to("riverside"), guide_to("falls-stroll")]
    gate = Junction { name: "Lych Gate", height: 190 }
    split = Split { ..into("Church Lane", "Church Path"), junction: gate, climb: 10 }
    split_by(editor, "church-path", split)

    sharing = ["beech-loop", "tarn-round", "grey-pike", "skyline"]
    expect sharing.all(id => walked(id).steps[0].to == "Lych Gate")
    expect sharing.map(id => walked(id).totals.distance) == [5_700, 10_750, 15_300, 15_500]
    expect segments_of("skyline")[..2] == ["Church Lane", "Church Path"]
    expect guide_to("skyline").heading.sight_names == ["Grey Pike"]
    for was in others {
      expect guide_to(was.heading.id) == Guide { ..was, atlas: atlas() }
    }
  })
}

test "a route there and back takes the parts in the order that it comes to them" {
  play(() => {
    split_by(editor_of_sample(), "abbey-drive", into("Gatehouse", "Avenue"))
    expect segments_of("falls-stroll")
      == ["Avenue", "Gatehouse", "Falls Walk", "Falls Walk", "Gatehouse", "Avenue"]
    expect figures_of("falls-stroll") == (:open, 6_400)
  })
}

test "both parts are closed on the days that the whole was, and are lifted separately" {
  play(() => {
    editor = editor_of_sample()
    close(editor, "beech-wood", last: 1)
    wait(24h)
    split_by(editor, "beech-wood", into("Broad Ride", "Kiln Path"))
    for day in 1..=6 {
      shut = guide_to("beech-loop", day: day).closures.map(notice => Text(notice.segment_name))
      was_shut = day is 1 | 3..=5
      expect shut.has("Broad Ride") == was_shut and shut.has("Kiln Path") == was_shut
    }

    notices = noticeboard()[1..3].list()
    expect notices.all(notice => notice.closure.reason.starts_with("Foresters"))
    lift(editor, notices[0].id)
    expect noticeboard()[1] == notices[1]
  })
}

test "a split that doesn't fit is refused at the field that's wrong, and saves nothing" {
  play(() => {
    (editor, cairn) = (editor_of_sample(), at_the_cairn())
    wrong: List<(Text, Split)> = [
      ("distance", Split { ..cairn, distance: 2_100 }),
      ("climb", Split { ..cairn, climb: 41 }),
      ("descent", Split { ..cairn, descent: 111 }),
      ("junction.name", Split { ..cairn, junction: Junction { name: "heron tarn", height: 520 } }),
      ("first.name", Split { ..cairn, first: part("Beck Side") }),
      ("second.name", Split { ..cairn, second: part("Beck Side") }),
      ("second.name", Split { ..cairn, second: part("Peat Track") }),
      ("second.name", Split { ..cairn, first: part("CAIRN PATH") }),
    ]

    for (field, split) in wrong {
      expect split_by(editor, "peat-track", split) fails e and e.field == field
      expect sizes() == (14, 21)
    }

    split_by(editor, "peat-track", Split { ..cairn, distance: 2_099, descent: 110 })
    expect atlas().segment(segment_id("Cairn Path")).distance == 1
  })
}

test "a split can take a route up to 200 segments, and no further" {
  play(() => {
    editor = editor_of_sample()
    chain = Chain(List.filled(198, Text("mill-lane")) + ["church-path"])
    _ = editor.send(Server.club_routes.add(RouteEntry { name: "Laps", start: "green", chain }))
    split_by(editor, "church-path", into("Church Lane", "Pasture"))
    before = guide_to("skyline")
    expect split_by(editor, segment_id("Pasture"), into("Low Field", "High Field")) fails e
      and e.message == "This would take Laps over 200 segments. Shorten that route first."
    expect sizes() == (15, 22) and guide_to("skyline") == before
  })
}

test "a split is refused once its segment has been changed, split or removed" {
  play(() => {
    editor = editor_of_sample()
    was: Segment = atlas().segment("mill-gorge")
    match each("changed", "split", "removed") {
      "changed" =>
        edit_segment(editor, "mill-gorge", it => Segment { ..it, directions: "Mind the rungs." })
      "split" => split_by(editor, "mill-gorge", into("Rungs", "Ledge"))
      else => remove_segment(editor, "mill-gorge")
    }

    before = atlas()
    expect editor.send(Server.splits.save("mill-gorge", Seen.of(was), into("Up", "Down"))) fails e
      and e.message.starts_with("This segment has changed")
    expect atlas() == before
  })
}

test "a member or a visitor can't split a segment" {
  play(() => {
    _ = editor_of_sample()
    expect split_by(joined("ann"), "peat-track", at_the_cairn()) fails e and e.kind is :forbidden
    expect split_by(anonymous(), "peat-track", at_the_cairn()) fails e and e.kind is :signed_out
    expect sizes() == (14, 21)
  })
}

test "when two editors split a segment at once, just one of them succeeds" {
  play(() => {
    editors = [editor_of_sample(), invited("ed", :editor).0]
    splits = [at_the_cairn(), into("Brow", "Shore")]
    seen = Seen.of(atlas().segment("peat-track"))
    simulate(only: [], () => {
      replies = tasks.map_index(2, i => {
        editors[i].post_call(Server.splits.save("peat-track", seen, splits[i]))
      })

      expect replies.count(reply => reply.status() == 200) == 1 and sizes() == (15, 22)
      expect segments_of("tarn-round").has("Cairn Path") == (replies[0].status() == 200)
    })
  })
}

// The junctions, the segments, the closures and the legs of Riverside Way.
fn counts() -> List<Int> {
  [sizes().0, sizes().1, noticeboard().size, guide_to("riverside").usual.size]
}

test "a split is saved whole or not at all, even if the server crashes or its disk fails" {
  play(() => {
    same_call = editor_of_sample().with_header("idempotency-key", "split")
    seen = Seen.of(atlas().segment("mill-bridge"))
    saving = Server.splits.save("mill-bridge", seen, into("Footbridge", "River Bank"))
    _ = simulate(() => same_call.post_call(saving))
    expect counts() == [14, 21, 3, 4] or counts() == [15, 22, 4, 5]
    same_call.send(saving)
    expect counts() == [15, 22, 4, 5]
  })
}

// ## Through the page

test "an editor splits a segment on one form, which starts from the old one" with test_tabs {
  is_reloaded = each(false, true)
  play(() => {
    editor = editor_of_sample()
    whole: Segment = atlas().segment("peat-track")
    tab = filled_in_split(editor)
    if is_reloaded { tab.reload() }
    expect tab.texts(css(".left-over dd")) == ["1,300 m", "0 m", "110 m"]
    expect tab.count(css(".alert.warning")) == 0
    tab.type("Height in meters", "500")
    expect tab.count(css(".alert.warning")) == 2
    expect tab.value("Directions to The Cairn") == whole.directions
      and tab.value("Directions back to The Cairn") == whole.directions_back
    tab.type("Directions to The Cairn", "Go over the brow.")
    tab.type("Directions back to The Cairn", "Leave by the western shore.")
    tab.click("Save split")
    expect tab.is_visible("Split Cairn Path") and sizes() == (15, 22)

    cairn = junction_id("The Cairn")
    expect atlas().junction(cairn) == Junction { name: "The Cairn", height: 500, x: 475, y: 292 }
    expect atlas().segment(segment_id("Peat Track"))
      == Segment { ..whole, to: cairn, distance: 800, descent: 0, directions: "Go over the brow." }
    expect atlas().segment(segment_id("Cairn Path")) == Segment {
      ..whole,
      name: "Cairn Path",
      from: cairn,
      distance: 1_300,
      climb: 0,
      directions_back: "Leave by the western shore.",
    }

    tab.visit("/routes/tarn-round")
    expect tab.texts(css(".directions h3"))[3] == "The Cairn"
  })
}

test "the form says which field is wrong, and keeps what was typed" with test_tabs {
  set_time_limit(2m)
  play(() => {
    tab = filled_in_split(editor_of_sample())
    for (field, wrong, message) in [
      ("Distance in meters", "0", "Enter whole meters, from 1 to 100,000."),
      (
        "Distance in meters",
        "2100",
        "The whole is 2,100 m, and each part needs at least 1 m of that.",
      ),
      ("Climb in meters", "41", "The whole only climbs 40 m."),
      ("Descent in meters", "111", "The whole only descends 110 m."),
      ("Junction's name", "heron tarn", "There's already a junction called Heron Tarn."),
      ("First part's name", "Beck Side", "There's already a segment called Beck Side."),
      ("Second part's name", "Beck Side", "There's already a segment called Beck Side."),
      ("Second part's name", "Peat Track", "There's already a segment called Peat Track."),
    ] {
      right = tab.value(field)
      tab.type(field, wrong)
      expect tab.texts(css(".left-over dd")).has("–") == field.ends_with("in meters")
      tab.click("Save split")
      expect tab.texts(css(".field-error")) == [message]
      expect tab.attribute(field, "aria-invalid") == "true" and tab.value(field) == wrong
      expect sizes() == (14, 21)
      tab.type(field, right)
    }

    tab.type("Distance in meters", "2099")
    expect tab.texts(css(".left-over dd"))[0] == "1 m"
    tab.click("Save split")
    expect atlas().segment(segment_id("Cairn Path")).distance == 1
  })
}

test "an editor whose form has been open while the segment changed is told so" with test_tabs {
  set_time_limit(2m)
  was_split = each(true, false)
  play(() => {
    (editor, (other, _)) = (editor_of_sample(), invited("ed", :editor))
    late = filled_in_split(other, junction: "Peat Hags")
    if was_split {
      filled_in_split(editor).click("Save split")
    } else {
      edit_segment(editor, "peat-track", it => Segment { ..it, climb: 45 })
    }

    wait(10s)  // The page has had the change by now.
    for _ in 0..2 {
      late.click("Save split")
      expect late.has_text(css(".form-error"), "This segment has changed since you opened the form")
    }

    expect late.value("Junction's name") == "Peat Hags"
    expect sizes() == if was_split { (15, 22) } else { (14, 21) }
    late.click("Cancel")
    late.click("Split Peat Track")
    expect late.has_text(css("form"), if was_split { "800 m long" } else { "45 m of climb" })
  })
}

test "a split is saved once, whatever the network does" with test_tabs {
  play(() => {
    tab = filled_in_split(editor_of_sample())
    tab.set_network(each(:lost_request(1), :lost_reply(1), :repeat(5s)))
    tab.click("Save split")
    wait(45s)
    expect tab.is_visible("Split Cairn Path") and sizes() == (15, 22)
    tab.back()
    wait(45s)
    expect tab.is_visible("That segment has been split or removed.")
  })
}

test "a member or a visitor is offered no Split" with test_tabs {
  play(() => {
    _ = editor_of_sample()
    for outsider in [joined("ann"), anonymous()] {
      tab = outsider.open_tab("/network")
      expect tab.screen().contains("Peat Track") and not tab.screen().contains("Split")
      tab.visit("/network/segments/peat-track/split")
      expect not tab.is_visible("Save split")
    }
  })
}

test "a route's form that's open during a split can't undo it, or save a part for the whole"
    with test_tabs {
  play(() => {
    editor = editor_of_sample()
    (edited, built) = (editor.open_tab("/routes/tarn-round/edit"), editor.open_tab("/new-route"))
    edited.type("Name", "Tarn Circuit")
    built.type("Name", "To the Tarn")
    built.type("Start", "Shepherd's Hut")
    built.click("Take Peat Track")
    split_by(editor, "peat-track", at_the_cairn())
    wait(10s)

    // The first press is stopped, to point out the change.
    for _ in 0..2 { edited.click("Save route") }
    expect guide_to("tarn-round").heading.name == "Tarn Circuit"
    expect segments_of("tarn-round")[2..4] == ["Peat Track", "Cairn Path"]

    expect built.screen().contains("The rest of the route doesn't join up from here.")
    built.click("Save route")
    expect built.has_text(css(".form-error"), "Those segments don't join up.")
  })
}
