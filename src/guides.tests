// The figures here were worked out by hand from sample.json.
import test_tabs { css }
import server/scenarios { anonymous, becomes_true, kill, start }
import ../share/trail { Segment }
import ./account { signed_in }
import ./helpers/dates { march }
import ./helpers/edits { close, edit_segment, editor_of_sample, lift, mark }
import ./helpers/reads { guide_to, segments_of, walked }
import ./main { play }

with scenarios

test "an easy route goes round by the stepping stones, and not by the shorter gorge" {
  play(() => {
    _ = editor_of_sample()
    expect segments_of("riverside")
      == ["Mill Lane", "Weir Path", "Willow Bank", "Monks' Trod", "Abbey Drive"]
    expect walked("riverside").totals == Totals { distance: 6_750, climb: 70, descent: 40 }
    expect walked("riverside", direction: :reverse).totals
      == Totals { distance: 6_750, climb: 40, descent: 70 }
  })
}

test "one closure reaches every route that shares the segment, and lasts through a restart" {
  play(() => {
    _ = editor_of_sample()
    kill()
    start([])
    cards = anonymous().send(Server.guides.list(none)).cards
    expect cards.filter(card => card.standing is not :open).map(card => Text(card.heading.name))
      == ["Riverside Way", "Heron Tarn Round"]
  })
}

test "a route with no way round isn't offered on just those days" {
  play(() => {
    _ = editor_of_sample()
    expect guide_to("beech-loop", day: 3).itinerary is none
    closed_days = guide_to("beech-loop").outlook.filter(it => it.standing is :closed)
    expect closed_days.map(it => it.day) == [march(3), march(4), march(5)]
  })
}

test "closing more of a circuit doesn't open it" {
  play(() => {
    editor = editor_of_sample()
    close(editor, "weir-path", first: 4)

    // Beech Wood is closed from the 3rd to the 5th, and Mill Bridge is closed until it's lifted.
    expect guide_to("beech-loop").outlook[1..6].map(it => it.standing)
      == [:open, :closed, :closed, :closed, :closed]

    lift(editor, "mill-bridge")
    expect guide_to("beech-loop").outlook[1..6].map(it => it.standing)
      == [:open, :detoured, :detoured, :detoured, :detoured]
    expect segments_of("beech-loop", day: 4)
      == ["Mill Lane", "Mill Bridge", "Willow Bank", "Willow Bank", "Mill Bridge", "Mill Lane"]
    expect segments_of("beech-loop", day: 6)
      == ["Church Path", "Beech Wood", "Willow Bank", "Mill Bridge", "Mill Lane"]
  })
}

test "a guide names what its detour misses" {
  play(() => {
    editor = editor_of_sample()
    close(editor, "summit-ridge")
    expect guide_to("grey-pike").standing is :cut_short
    expect walked("grey-pike").missed == ["Grey Pike"]
    expect walked("skyline", day: 8).missed_sight_names == ["Grey Pike"]
    expect walked("skyline", day: 8).missed == ["Eagle Crag"]
    mark(editor, "skyline", [])
    expect walked("skyline").missed == ["Grey Pike", "Eagle Crag"]
  })
}

test "the height line has each top and dip, and is the same from the other end" {
  play(() => {
    _ = editor_of_sample()
    heights = walked("skyline").profile.map(point => point.height)
    expect heights[..6] == [180, 290, 520, 430, 480, 705]
    expect walked("skyline").profile[3].distance == 1_500 + 1_700 + 2_000 * 90 / 140
    expect walked("skyline", direction: :reverse).profile.map(point => point.height)
      == heights.reversed()
  })
}

test "the first and last days of the calendar have guides too" {
  play(() => {
    _ = editor_of_sample()
    (first, last) = (Date.of(0, 1, 1), Date.of(9999, 12, 31))
    expect anonymous().send(Server.guides.guide("riverside", :forward, first)).standing is :open
    expect anonymous().send(Server.guides.guide("riverside", :forward, last)).standing is :detoured
  })
}

// ## The list of routes

test "the list shows each route's standing and figures for the chosen day" with test_tabs {
  play(() => {
    _ = editor_of_sample()
    tab = anonymous().open_tab("/")
    expect tab.count(css(".route-card")) == 6
    tab.type("No harder than", "Easy")
    expect tab.texts(css(".route-card h2"))
      == ["Beech Wood Loop", "Riverside Way", "Silver Falls Stroll"]
    expect tab.texts(css(".standing")) == ["Open", "Detour", "Open"]
    expect tab.texts(css(".figures span")) == [
      "5.7 km", "140 m up", "1 h 40 min",
      "6.75 km", "70 m up", "1 h 50 min",
      "6.4 km", "140 m up", "1 h 50 min",
    ]

    tab.type("Walking on", "2027-03-03")
    tab.press("enter")
    expect tab.texts(css(".standing")) == ["Closed", "Detour", "Open"]
    expect tab.count(css(".figures")) == 2

    tab.type("Walking on", "2027-02-01")
    tab.press("enter")
    expect tab.has_text(css(".alert"), "February 1, 2027 has already passed.")
    tab.click("Back to today")
    expect tab.count(css(".alert")) == 0
  })
}

test "with no routes, only an editor is offered the sample" with test_tabs {
  play(() => {
    visitor = anonymous().open_tab("/")
    expect visitor.is_visible("There are no routes yet.")
      and not visitor.is_visible("Load a sample dale")
    signed_in("admin").open_tab("/").click("Load a sample dale")
    expect becomes_true(15s, () => visitor.is_visible("Riverside Way"))
  })
}

// ## One route's guide

test "a guide gives the detour, the totals and the directions, and then their reverse"
    with test_tabs {
  play(() => {
    _ = editor_of_sample()
    tab = anonymous().open_tab("/")
    tab.click("Riverside Way")
    expect tab.texts(css(".closure-alert p")) == [
      "Mill Bridge is closed from Feb 26, 2027 until further notice. The footbridge was washed out in the storm.",
      "From Old Mill, take Weir Path and Willow Bank to rejoin the route at Alder Meadow. That adds 750 m.",
    ]
    expect tab.texts(css(".totals dd")) == ["6.75 km", "70 m", "40 m", "1 h 50 min"]
    expect tab.texts(css(".directions h3")) == [
      "Village Green", "Old Mill", "Stepping Stones", "Alder Meadow", "Abbey Ruins", "Abbey Halt",
    ]
    expect tab.texts(css(".stretch.detour strong")) == ["Weir Path", "Willow Bank"]
    expect tab.texts(css(".stretch p"))[1].starts_with("Keep the river on your right")
    expect tab.texts(css(".stretch small"))[1] == "1.1 km · 15 m up · 5 m down"
    expect tab.texts(css(".junction small"))[2] == "Height 200 m · 2.5 km walked"

    tab.click("From Abbey Halt")
    expect tab.texts(css(".closure-alert p"))[1]
      == "From Alder Meadow, take Willow Bank and Weir Path to rejoin the route at Old Mill. That adds 750 m."
    expect tab.texts(css(".totals dd")) == ["6.75 km", "40 m", "70 m", "1 h 50 min"]
    expect tab.texts(css(".directions h3"))[0] == "Abbey Halt"
    expect tab.texts(css(".stretch p"))[3].starts_with("Keep the river on your left")
    expect tab.texts(css(".stretch small"))[3] == "1.1 km · 5 m up · 15 m down"
    tab.reload()
    expect tab.texts(css(".directions h3"))[0] == "Abbey Halt"
  })
}

test "a guide says to leave out a summit that can't be reached" with test_tabs {
  play(() => {
    close(editor_of_sample(), "summit-ridge")
    tab = anonymous().open_tab("/routes/grey-pike")
    expect tab.is_visible("Leave out the part from Raven Col and back. That's 3.6 km shorter.")
    expect tab.texts(css(".totals dd"))[..3] == ["11.7 km", "555 m", "525 m"]
  })
}

test "a guide says when its detour adds no distance" with test_tabs {
  play(() => {
    edit_segment(editor_of_sample(), "willow-bank", it => Segment { ..it, distance: 200 })
    tab = anonymous().open_tab("/routes/riverside")
    expect tab.is_visible("Mar 1: Detour") and tab.texts(css(".totals dd"))[0] == "6 km"
    expect tab.texts(css(".closure-alert p"))[1..] == [
      "From Old Mill, take Weir Path and Willow Bank to rejoin the route at Alder Meadow. That's the same distance.",
    ]
  })
}

test "a printed guide says which day it's for, and has no field to choose another" with test_tabs {
  play(() => {
    _ = editor_of_sample()
    tab = anonymous().open_tab("/routes/riverside?date=2027-03-08")
    dated = "For Monday, March 8, 2027, as things stood on March 1, 2027."
    expect tab.is_visible("Walking on") and not tab.is_visible(dated)
    tab.set_printing(true)
    expect tab.is_visible(dated) and not tab.is_visible("Walking on")
  })
}

test "the height chart draws the walk to scale, with the detour set apart" with test_tabs {
  play(() => {
    _ = editor_of_sample()
    tab = anonymous().open_tab("/routes/riverside")
    expect tab.texts(css(".level")) == ["160 m", "180 m", "200 m", "220 m", "240 m", "260 m"]
    expect tab.texts(css(".milestone")) == ["0", "2 km", "4 km", "6 km"]

    // The detour begins at 190 m after 1,400 m of 6,750, and goes over 205 m on the way to 200 m.
    expect tab.attribute(css(".height-chart .detour polyline"), "points")
      == "20.7,70 33,55 37,60 51.1,55"
    expect tab.texts(css(".height-chart .stop")) == ["1", "2", "3", "4", "5", "6"]
    expect tab.attribute(css(".height-chart .stop", text: "3"), "style") == "left: 37%; top: 60%;"
  })
}

test "on a day with no way round, there are no directions to follow" with test_tabs {
  play(() => {
    _ = editor_of_sample()
    tab = anonymous().open_tab("/routes/beech-loop")
    expect tab.count(css(".directions")) == 1 and tab.count(css(".closure-alert")) == 0
    tab.click("Mar 5: Closed")
    expect tab.is_visible("This route is closed on Friday, March 5, 2027")
    expect tab.texts(css(".closure-alert strong"))
      == ["Beech Wood is closed from Mar 3, 2027 through Mar 5, 2027."]
    expect tab.count(css(".directions")) == 0 and tab.count(css(".totals")) == 0
    expect tab.value("Walking on") == "2027-03-05"
    tab.click("Mar 6: Open")
    expect tab.count(css(".directions")) == 1
  })
}

test "the day that's chosen in the list goes with the walker to a guide" with test_tabs {
  play(() => {
    mark(editor_of_sample(), "skyline", [])
    tab = anonymous().open_tab("/?date=2027-03-10")
    expect tab.texts(css(".missed")) == ["Misses Grey Pike and Eagle Crag"]
    tab.click("The Skyline")
    expect tab.texts(css(".closure-alert p"))[1..] == [
      "From Raven Col, take Tarn Screes and Beck Side to rejoin the route at Silver Falls. That's 2 km shorter.",
      "You won't get to Grey Pike and Eagle Crag.",
    ]
    tab.visit("/routes/nowhere")
    expect tab.is_visible("That route has been removed.")
  })
}

test "the map marks the walk, its detour and the closures, and numbers it as the directions do"
    with test_tabs {
  play(() => {
    _ = editor_of_sample()
    tab = anonymous().open_tab("/routes/riverside?direction=reverse")
    expect tab.count(css(".trail.walked")) == 5
    expect tab.count(css(".trail.detour")) == 2
      and tab.count(css(".detour[data-segment=weir-path]")) == 1
    expect tab.attribute(css(".trail.skipped"), "data-segment") == "mill-bridge"
    expect tab.attribute(css(".closed-mark"), "data-segment") == "mill-bridge"
    expect tab.texts(css(".place.passed text")) == [
      "2", "Abbey Ruins", "6", "Village Green", "1", "Abbey Halt",
      "3", "Alder Meadow", "5", "Old Mill", "4", "Stepping Stones",
    ]
  })
}

test "the map's zoom buttons cover no stop when a guide opens" with test_tabs {
  set_time_limit(2m)
  play(() => {
    editor = editor_of_sample()
    mark(editor, "skyline", ["pike", "halt"])
    (desktop, phone) = (anonymous().open_tab("/"), test_tabs.open_blank_tab(browser: "phone"))
    phone.add_touch_screen()
    var covered = List<Text>()
    for card in editor.send(Server.guides.list(none)).cards {
      for tab in [desktop, phone] { tab.visit("/routes/{card.heading.id}?date=2027-03-08") }
      for (tab, width) in [
        (phone, 320),
        (phone, 960),
        (desktop, 320),
        (desktop, 640),
        (desktop, 700),
        (desktop, 960),
        (desktop, 1_280),
      ] {
        tab.resize(width, 800)
        (buttons, stops) =
          (tab.bounding_boxes(css(".trail-map button")), tab.bounding_boxes(css(".place.passed")))
        expect buttons.size == 3
        if stops.any(stop => buttons.any(button => button.overlaps(stop))) {
          covered.push("{card.heading.name} at {width}")
        }
      }
    }

    expect covered == []
  })
}
