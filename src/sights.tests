// The day's walk on a route with sights. The figures are the ticket's, or were worked out by hand
// from sample.json.
import test_tabs { css }
import server/scenarios { anonymous }
import ../share/walk { Standing, Totals }
import ./guides { guide_to, walked }
import ./main { play }
import ./marks { mark }
import ./sample { editor_of_sample }
import ./ways_round { close }

with scenarios

fn figures_of(id: Str, day: Int = 1) -> (Standing, Int) {
  (guide_to(id, day: day).standing, walked(id, day: day).totals.distance)
}

fn stops_of(id: Str, day: Int = 1) -> List<Text> {
  itinerary = walked(id, day: day)
  [Text(itinerary.start)] + itinerary.steps.map(step => Text(step.to))
}

const up_to_the_pike: List<Text> = [
  "Village Green", "Beech Gate", "Larch Knoll", "Shepherd's Hut", "Raven Col", "Grey Pike",
]

test "with Eagle Edge shut, The Skyline goes up Grey Pike and turns back" {
  play(() => {
    _ = editor_of_sample()
    expect figures_of("skyline", day: 7) == (:open, 15_500)
    expect figures_of("skyline", day: 8) == (:detoured, 17_100)
    expect stops_of("skyline", day: 8)
      == up_to_the_pike + ["Raven Col", "Heron Tarn", "Silver Falls", "Abbey Ruins", "Abbey Halt"]
    there = walked("skyline", day: 8)
    expect there.totals == Totals { distance: 17_100, climb: 817, descent: 787 }
    expect there.missed == ["Eagle Crag"] and there.missed_sights == []
    expect walked("skyline", day: 8, direction: :reverse).totals
      == Totals { distance: 17_100, climb: 787, descent: 817 }
  })
}

test "a sight at each end of a closure is visited from its own side" {
  play(() => {
    editor = editor_of_sample()
    mark(editor, "skyline", ["pike", "crag"])
    expect figures_of("skyline", day: 8) == (:detoured, 20_500)
    expect stops_of("skyline", day: 8)
      == up_to_the_pike + [
        "Raven Col", "Heron Tarn", "Silver Falls", "Eagle Crag", "Silver Falls", "Abbey Ruins",
        "Abbey Halt",
      ]
    mark(editor, "skyline", [])
    expect figures_of("skyline", day: 8) == (:detoured, 13_500)
  })
}

test "Heron Tarn Round gets to the tarn for as long as a path within its grade does" {
  play(() => {
    editor = editor_of_sample()
    mark(editor, "tarn-round", ["tarn"])
    expect figures_of("tarn-round") == (:detoured, 10_750)

    close(editor, "peat-track")
    expect figures_of("tarn-round") == (:detoured, 11_200)
    expect stops_of("tarn-round") == [
      "Village Green", "Beech Gate", "Stepping Stones", "Alder Meadow", "Heron Tarn",
      "Alder Meadow", "Stepping Stones", "Old Mill", "Village Green",
    ]

    close(editor, "tarn-steps")
    close(editor, "beck-side")
    expect figures_of("tarn-round") == (:cut_short, 5_700)
    expect walked("tarn-round").missed_sights == ["Heron Tarn"]
  })
}

test "a circuit that would be closed becomes a walk to its sights and back" {
  play(() => {
    editor = editor_of_sample()
    expect guide_to("beech-loop", day: 3).standing is :closed

    mark(editor, "beech-loop", ["gate"])
    expect figures_of("beech-loop", day: 3) == (:cut_short, 3_000)
    expect stops_of("beech-loop", day: 3) == ["Village Green", "Beech Gate", "Village Green"]
    expect walked("beech-loop", day: 3).missed_sights == []

    mark(editor, "beech-loop", ["gate", "stones"])
    expect figures_of("beech-loop", day: 3) == (:detoured, 8_000)
    expect stops_of("beech-loop", day: 3) == [
      "Village Green", "Beech Gate", "Village Green", "Old Mill", "Stepping Stones", "Old Mill",
      "Village Green",
    ]
  })
}

test "a route whose finish can't be reached is closed, though its sight can be" {
  play(() => {
    editor = editor_of_sample()
    mark(editor, "riverside", ["meadow"])
    close(editor, "monks-trod")
    expect guide_to("riverside").standing is :closed
  })
}

// ## What's shown

test "a card names its route's sights, and names those that it misses apart from other junctions"
    with test_tabs {
  play(() => {
    editor = editor_of_sample()
    mark(editor, "riverside", ["abbey", "mill"])
    tab = anonymous().open_tab("/?date=2027-03-08")
    expect tab.texts(css(".route-card .sights"))
      == ["Sights: Old Mill and Abbey Ruins", "Sight: Grey Pike"]
    expect tab.texts(css(".missed-sights, .missed")) == ["Misses Eagle Crag"]

    close(editor, "summit-ridge")
    tab.reload()
    expect tab.texts(css(".missed-sights, .missed"))
      == ["Misses Grey Pike", "Misses the sight Grey Pike", "Also misses Eagle Crag"]
    tab.click("The Skyline")
    expect tab.is_visible("This route is cut short on Monday, March 8, 2027")
    expect tab.texts(css(".closure-alert p"))[3..]
      == ["You'll miss the sight Grey Pike.", "You won't get to Eagle Crag."]
  })
}

test "a guide picks out its sights in the directions, on the map and on the height chart"
    with test_tabs {
  play(() => {
    editor = editor_of_sample()
    mark(editor, "skyline", ["pike", "halt"])
    tab = anonymous().open_tab("/routes/skyline?date=2027-03-08")
    expect tab.texts(css(".junction:has(.sight-badge) h3")) == ["Grey Pike", "Abbey Halt"]
    expect tab.texts(css(".place.sight.passed text")) == ["11", "★ Abbey Halt", "6", "★ Grey Pike"]
    expect tab.texts(css(".height-chart .sight")) == ["6", "11"]
    tab.click("From Abbey Halt")
    expect tab.texts(css(".directions .stop.sight")) == ["1", "6"]
    expect tab.texts(css(".height-chart .sight")) == ["1", "6"]

    close(editor, "summit-ridge")
    tab.reload()
    expect tab.texts(css(".place.sight:not(.passed)")) == ["★ Grey Pike"]
    tab.visit("/routes/grey-pike")
    expect tab.count(css(".sight, .key-sight")) == 0
  })
}

test "the directions say to turn back just where a sight is left by the segment that led to it"
    with test_tabs {
  play(() => {
    editor = editor_of_sample()
    mark(editor, "skyline", ["col", "pike", "crag"])
    tab = anonymous().open_tab("/routes/skyline?date=2027-03-08")
    turns: List<Text> = [
      "Turn back at Grey Pike, and return along Summit Ridge.",
      "Turn back at Eagle Crag, and return along Crag Zigzags.",
    ]

    expect tab.texts(css(".turn-back")) == turns
    tab.click("From Abbey Halt")
    expect tab.texts(css(".turn-back")) == turns.reversed()
    tab.click("Mar 7: Open")
    expect tab.count(css(".turn-back")) == 0

    tab.visit("/routes/falls-stroll")
    expect tab.count(css(".turn-back")) == 0
    mark(editor, "falls-stroll", ["abbey", "falls"])
    tab.reload()
    expect tab.texts(css(".turn-back"))
      == ["Turn back at Silver Falls, and return along Falls Walk."]
  })
}
