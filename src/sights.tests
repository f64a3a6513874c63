// The day's walk on a route with sights. The figures were worked out by hand from sample.json.
import test_tabs { css }
import server/scenarios { anonymous }
import ../share/walk { Totals }
import ./helpers/edits { close, editor_of_sample, mark }
import ./helpers/reads { figures_of, guide_to, stops_of, walked }
import ./main { play }

with scenarios

fn shorter_distance(id: Str, day: Int = 1) -> Int? {
  guide_to(id, day: day).shorter_way?.totals.distance
}

const up_to_the_pike: List<Text> = [
  "Village Green", "Beech Gate", "Larch Knoll", "Shepherd's Hut", "Raven Col", "Grey Pike",
]

test "with Eagle Edge shut, The Skyline goes up Grey Pike and turns back" {
  play(() => {
    _ = editor_of_sample()
    expect figures_of("skyline", day: 7) == (:open, 15_500)
      and shorter_distance("skyline", day: 7) is none
    expect figures_of("skyline", day: 8) == (:detoured, 17_100)
    expect stops_of("skyline", day: 8)
      == up_to_the_pike + ["Raven Col", "Heron Tarn", "Silver Falls", "Abbey Ruins", "Abbey Halt"]
    there = walked("skyline", day: 8)
    expect there.totals == Totals { distance: 17_100, climb: 817, descent: 787 }
    expect there.missed == ["Eagle Crag"] and there.missed_sight_names == []
    expect walked("skyline", day: 8, direction: :reverse).totals
      == Totals { distance: 17_100, climb: 787, descent: 817 }
  })
}

test "a sight at each end of a closure is visited from its own side" {
  play(() => {
    editor = editor_of_sample()
    mark(editor, "skyline", ["pike", "crag"])
    expect figures_of("skyline", day: 8) == (:detoured, 20_500)
    expect stops_of("skyline", day: 8)
      == up_to_the_pike + [
        "Raven Col", "Heron Tarn", "Silver Falls", "Eagle Crag", "Silver Falls", "Abbey Ruins",
        "Abbey Halt",
      ]
    expect shorter_distance("skyline", day: 8) == 13_500
    expect guide_to("skyline", day: 8).shorter_way?.missed_sight_names
      == some(["Grey Pike", "Eagle Crag"])

    mark(editor, "skyline", [])
    expect figures_of("skyline", day: 8) == (:detoured, 13_500)
      and shorter_distance("skyline", day: 8) is none
  })
}

test "Heron Tarn Round gets to the tarn for as long as a path within its grade does" {
  play(() => {
    editor = editor_of_sample()
    mark(editor, "tarn-round", ["tarn"])
    expect figures_of("tarn-round") == (:detoured, 10_750)

    close(editor, "peat-track")
    expect figures_of("tarn-round") == (:detoured, 11_200)
      and shorter_distance("tarn-round") == 5_700
    expect stops_of("tarn-round") == [
      "Village Green", "Beech Gate", "Stepping Stones", "Alder Meadow", "Heron Tarn",
      "Alder Meadow", "Stepping Stones", "Old Mill", "Village Green",
    ]

    close(editor, "tarn-steps")
    close(editor, "beck-side")
    expect figures_of("tarn-round") == (:cut_short, 5_700)
      and shorter_distance("tarn-round") is none
    expect walked("tarn-round").missed_sight_names == ["Heron Tarn"]
  })
}

test "a circuit that would be closed becomes a walk to its sights and back" {
  play(() => {
    editor = editor_of_sample()
    expect guide_to("beech-loop", day: 3).standing is :closed

    mark(editor, "beech-loop", ["gate"])
    expect figures_of("beech-loop", day: 3) == (:cut_short, 3_000)
    expect stops_of("beech-loop", day: 3) == ["Village Green", "Beech Gate", "Village Green"]
    expect walked("beech-loop", day: 3).missed_sight_names == []
      and shorter_distance("beech-loop", day: 3) is none

    mark(editor, "beech-loop", ["gate", "stones"])
    expect figures_of("beech-loop", day: 3) == (:detoured, 8_000)
    expect stops_of("beech-loop", day: 3) == [
      "Village Green", "Beech Gate", "Village Green", "Old Mill", "Stepping Stones", "Old Mill",
      "Village Green",
    ]
  })
}

test "a route whose finish can't be reached is closed, though its sight can be" {
  play(() => {
    editor = editor_of_sample()
    mark(editor, "riverside", ["meadow"])
    close(editor, "monks-trod")
    expect guide_to("riverside").standing is :closed
  })
}

// ## What's shown

test "a card names its route's sights, and names those that it misses apart from other junctions"
    with test_tabs {
  play(() => {
    editor = editor_of_sample()
    mark(editor, "riverside", ["abbey", "mill"])
    tab = anonymous().open_tab("/?date=2027-03-08")
    expect tab.texts(css(".route-card .sights"))
      == ["Sights: Old Mill and Abbey Ruins", "Sight: Grey Pike"]
    expect tab.texts(css(".missed-sights, .missed")) == ["Misses Eagle Crag"]

    close(editor, "summit-ridge")
    tab.reload()
    expect tab.texts(css(".missed-sights, .missed"))
      == ["Misses Grey Pike", "Misses the sight Grey Pike", "Also misses Eagle Crag"]
    tab.click("The Skyline")
    expect tab.is_visible("This route is cut short on Monday, March 8, 2027")
    expect tab.texts(css(".closure-alert p"))[3..]
      == ["You'll miss the sight Grey Pike.", "You won't get to Eagle Crag."]
  })
}

test "a guide picks out its sights in the directions, on the map and on the height chart"
    with test_tabs {
  play(() => {
    editor = editor_of_sample()
    mark(editor, "skyline", ["pike", "halt"])
    tab = anonymous().open_tab("/routes/skyline?date=2027-03-08")
    expect tab.texts(css(".junction:has(.sight-badge) h3")) == ["Grey Pike", "Abbey Halt"]
    expect tab.texts(css(".place.sight.passed text")) == ["11", "★ Abbey Halt", "6", "★ Grey Pike"]
    expect tab.texts(css(".height-chart .sight")) == ["6", "11"]
    tab.click("From Abbey Halt")
    expect tab.texts(css(".directions .stop.sight")) == ["1", "6"]
    expect tab.texts(css(".height-chart .sight")) == ["1", "6"]

    close(editor, "summit-ridge")
    tab.reload()
    expect tab.texts(css(".place.sight:not(.passed)")) == ["★ Grey Pike"]
    tab.visit("/routes/grey-pike")
    expect tab.count(css(".sight, .key-sight")) == 0
  })
}

test "the directions say to turn back just where a sight is left by the segment that led to it"
    with test_tabs {
  play(() => {
    editor = editor_of_sample()
    mark(editor, "skyline", ["col", "pike", "crag"])
    tab = anonymous().open_tab("/routes/skyline?date=2027-03-08")
    turns: List<Text> = [
      "Turn back at Grey Pike, and return along Summit Ridge.",
      "Turn back at Eagle Crag, and return along Crag Zigzags.",
    ]

    expect tab.texts(css(".turn-back")) == turns
    tab.click("From Abbey Halt")
    expect tab.texts(css(".turn-back")) == turns.reversed()
    tab.click("Mar 7: Open")
    expect tab.count(css(".turn-back")) == 0

    tab.visit("/routes/falls-stroll")
    expect tab.count(css(".turn-back")) == 0
    mark(editor, "falls-stroll", ["abbey", "falls"])
    tab.reload()
    expect tab.texts(css(".turn-back"))
      == ["Turn back at Silver Falls, and return along Falls Walk."]
  })
}

// ## The shorter way

test "the shorter way is a whole guide, and stays chosen through a reload, a link, and another day or direction"
    with test_tabs {
  play(() => {
    _ = editor_of_sample()
    tab = anonymous().open_tab("/routes/skyline?date=2027-03-08")
    expect tab.texts(css(".shorter-way p")) == [
      "Short of daylight? There's a shorter way. It's 13.5 km, takes 4 h 30 min, and misses the sight Grey Pike.",
    ]
    expect tab.is_visible("Mar 8: Detour")

    tab.click("Take the shorter way")
    tab.reload()
    expect tab.is_visible("This route is cut short on Monday, March 8, 2027")
    expect tab.is_visible("You'll miss the sight Grey Pike.")
    expect tab.texts(css(".totals dd")) == ["13.5 km", "635 m", "605 m", "4 h 30 min"]
    expect tab.texts(css(".directions h3"))[4..7] == ["Raven Col", "Heron Tarn", "Silver Falls"]
    expect tab.count(css(".outlook .is-open")) == 7
      and tab.count(css(".outlook .is-cut_short")) == 7

    tab.click("Mar 7: Open")
    expect tab.texts(css(".totals dd"))[0] == "15.5 km"
    expect tab.has_text(css(".shorter-way"), "There's no shorter way on this day.")
    tab.click("Mar 9: Cut short")
    expect tab.texts(css(".totals dd"))[0] == "13.5 km"

    tab.click("From Abbey Halt")
    friend = anonymous().open_tab(tab.address(), browser: "phone")
    expect friend.texts(css(".totals dd")) == ["13.5 km", "605 m", "635 m", "4 h 25 min"]
    friend.set_printing(true)
    expect friend.screen().contains("This is the shorter way. It's 13.5 km, takes 4 h 25 min")
    expect not friend.is_visible("Back to the full walk")

    tab.click("Back to the full walk")
    expect tab.texts(css(".totals dd"))[0] == "17.1 km" and tab.is_visible("Mar 9: Detour")
    tab.click("Mar 7: Open")
    expect tab.count(css(".shorter-way")) == 0
  })
}

test "the list ignores a walker's choice of the shorter way" with test_tabs {
  play(() => {
    _ = editor_of_sample()
    tab = anonymous().open_tab("/routes/skyline?date=2027-03-08")
    tab.click("Take the shorter way")
    tab.visit("/?date=2027-03-08")
    expect tab.texts(css(".route-card:last-child :is(h2, .standing, .figures span)"))[..3]
      == ["The Skyline", "Detour", "17.1 km"]
  })
}

test "a mark that's made on the form, and reloaded, changes the guide once it's saved"
    with test_tabs {
  play(() => {
    tab = editor_of_sample().open_tab("/routes/skyline/edit")
    tab.click("Eagle Crag")
    tab.reload()
    expect figures_of("skyline", day: 8) == (:detoured, 17_100)
    tab.click("Save route")
    tab.click("Mar 8: Detour")
    expect tab.texts(css(".totals dd"))[0] == "20.5 km"
    expect tab.has_text(css(".shorter-way"), "misses the sights Grey Pike and Eagle Crag.")

    tab.click("Edit")
    for name in ["Grey Pike", "Eagle Crag"] { tab.click(name) }
    tab.click("Save route")
    tab.click("Mar 8: Detour")
    expect tab.texts(css(".totals dd"))[0] == "13.5 km" and tab.count(css(".shorter-way")) == 0
  })
}
