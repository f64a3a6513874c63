// The sample's routes, with a few segments closed, and mostly with its own closures lifted. The
// figures were worked out by hand from sample.json.
import test_tabs { css }
import server/scenarios { anonymous }
import ../share/route { Direction }
import ../share/walk { Totals }
import ./helpers/edits { close, editor_of_sample, editor_with_nothing_closed }
import ./helpers/reads { guide_to, segments_of, stops_of }
import ./helpers/tabs { forecast_in }
import ./main { play }

with scenarios

fn totals_of(id: Str, direction: Direction = :forward) -> Totals? {
  guide_to(id, direction: direction).itinerary?.totals
}

fn missed_by(id: Str) -> List<Text>? { guide_to(id).itinerary?.missed }

test "a circuit whose way out is closed sets off along its way home" {
  play(() => {
    close(editor_with_nothing_closed(), "church-path")
    expect guide_to("tarn-round").standing == :detoured
    expect segments_of("tarn-round") == [
      "Mill Lane", "Weir Path", "Beech Wood", "Drove Road", "Peat Track", "Tarn Steps",
      "Mill Bridge", "Mill Lane",
    ]
    expect totals_of("tarn-round") == Totals { distance: 12_700, climb: 390, descent: 390 }
    expect missed_by("tarn-round") == some([])
  })
}

test "a circuit whose way home is closed comes back along its way out" {
  play(() => {
    close(editor_with_nothing_closed(), "mill-lane")
    expect guide_to("tarn-round").standing == :detoured
    expect segments_of("tarn-round") == [
      "Church Path", "Drove Road", "Peat Track", "Tarn Steps", "Mill Bridge", "Weir Path",
      "Beech Wood", "Church Path",
    ]
    expect totals_of("tarn-round") == Totals { distance: 12_900, climb: 470, descent: 470 }
  })
}

test "a summit whose way up is closed is climbed by its way down" {
  play(() => {
    close(editor_with_nothing_closed(), "miners-rake")
    expect guide_to("grey-pike").standing == :detoured
    expect segments_of("grey-pike") == [
      "Church Path", "Drove Road", "Peat Track", "Tarn Screes", "Summit Ridge", "Summit Ridge",
      "Tarn Screes", "Beck Side", "Falls Walk", "Abbey Drive",
    ]
    expect totals_of("grey-pike") == Totals { distance: 16_900, climb: 832, descent: 802 }
    expect totals_of("grey-pike", direction: :reverse)
      == Totals { distance: 16_900, climb: 802, descent: 832 }
    expect missed_by("grey-pike") == some([])
  })
}

test "a summit whose way down is closed is left by its way up" {
  play(() => {
    close(editor_with_nothing_closed(), "tarn-screes")
    expect guide_to("grey-pike").standing == :detoured
    expect segments_of("grey-pike") == [
      "Church Path", "Drove Road", "Miners' Rake", "Summit Ridge", "Summit Ridge", "Miners' Rake",
      "Peat Track", "Beck Side", "Falls Walk", "Abbey Drive",
    ]
    expect totals_of("grey-pike") == Totals { distance: 17_900, climb: 792, descent: 762 }
  })
}

test "a circuit may become a small loop from its way home, until that's closed too" {
  play(() => {
    editor = editor_with_nothing_closed()
    close(editor, "beech-wood")
    expect guide_to("beech-loop").standing == :detoured
    expect segments_of("beech-loop")
      == ["Mill Lane", "Mill Bridge", "Willow Bank", "Weir Path", "Mill Lane"]
    expect totals_of("beech-loop")?.distance == 6_150
    expect missed_by("beech-loop") == some(["Beech Gate"])

    close(editor, "mill-bridge")
    expect guide_to("beech-loop").standing == :closed
  })
}

test "a detour that can keep off the rest of the route does, though borrowing would be shorter" {
  play(() => {
    editor = editor_with_nothing_closed()
    close(editor, "church-path")
    close(editor, "drove-road")
    expect segments_of("grey-pike")[..6]
      == ["Mill Lane", "Weir Path", "Beech Wood", "Larch Ride", "Moor Edge", "Miners' Rake"]
    expect totals_of("grey-pike")?.distance == 19_800
  })
}

test "a walk takes a long loop to keep one stop, and has no shorter way without sights" {
  play(() => {
    editor = editor_of_sample()
    for id in ["miners-rake", "peat-track", "tarn-screes"] { close(editor, id) }
    expect guide_to("grey-pike").standing == :cut_short
      and guide_to("grey-pike").shorter_way is none
    expect totals_of("grey-pike") == Totals { distance: 16_350, climb: 645, descent: 615 }
    expect stops_of("grey-pike") == [
      "Village Green", "Beech Gate", "Shepherd's Hut", "Larch Knoll", "Beech Gate",
      "Stepping Stones", "Alder Meadow", "Heron Tarn", "Silver Falls", "Abbey Ruins", "Abbey Halt",
    ]
  })
}

test "an editor's forecast, the list, the outlook and the guide all show a walk that borrows"
    with test_tabs {
  play(() => {
    desk = editor_with_nothing_closed().open_tab("/closures/new")
    desk.type("Segment", "Miners' Rake (Shepherd's Hut to Raven Col)")
    expect forecast_in(desk)[..2] == ["Grey Pike", "From Mar 1, with no end 16.9 km Detour"]
    desk.type("What's wrong", "A shaft has opened.")
    desk.type("Last day, if known", "2027-03-02")
    desk.click("Save closure")

    tab = anonymous().open_tab("/")
    expect tab.texts(css(".route-card h2"))[4] == "Grey Pike"
    expect tab.texts(css(".standing"))[4] == "Detour" and tab.count(css(".missed")) == 0
    tab.click("Grey Pike")
    expect tab.is_visible("Mar 2: Detour") and tab.is_visible("Mar 3: Open")
    expect tab.texts(css(".closure-alert p"))[1..] == [
      "From Shepherd's Hut, take Peat Track and Tarn Screes to rejoin the route at Raven Col. That adds 1.6 km.",
    ]
    expect tab.texts(css(".totals dd"))[..3] == ["16.9 km", "832 m", "802 m"]

    // Tarn Screes is a detour on the way up, and the route itself on the way down.
    expect tab.texts(css(".stretch strong")).count(name => name == "Tarn Screes") == 2
    expect tab.texts(css(".stretch.detour strong")) == ["Peat Track", "Tarn Screes"]
  })
}
