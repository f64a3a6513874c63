// The figures here were worked out by hand from sample.json.
import calls { Edit }
import test_server
import test_tabs { css }
import server/scenarios { wait }
import ../share/route_entry { RouteEntry }
import ../share/trail { Junction, Segment }
import ./account { joined }
import ./effects
import ./helpers/dates { march, shut }
import ./helpers/edits { edit_junction, edit_route, edit_segment, editor_of_sample, lift, mark }
import ./helpers/reporting { landslip }
import ./helpers/tabs { forecast_in }
import ./main { play, play_in_zone }
import ./reports

with scenarios

const weir_path = "Weir Path (Old Mill to Stepping Stones)"

test "the forecast shows the days on which another closure makes this one worse" with test_tabs {
  is_reported = each(false, true)
  play(() => {
    tab = editor_of_sample().open_tab("/closures/new")
    if is_reported {
      joined("ann").send(Server.reports.send(shut("weir-path")))
      tab.visit("/reports")
      tab.click("Review the report on Weir Path")
    } else {
      tab.type("Segment", weir_path)
    }

    expect forecast_in(tab) == [
      "Beech Wood Loop",
      "Mar 1 to Mar 2 Closed",
      "From Mar 6, with no end Closed",
      "Heron Tarn Round",
      "Mar 1 to Mar 2 11.45 km Detour",
      "Mar 3 to Mar 5 8.6 km Detour",
      "From Mar 6, with no end 11.45 km Detour",
      "Riverside Way",
      "Mar 1 to Mar 2 7.45 km Detour",
      "Mar 3 to Mar 5 Closed",
      "From Mar 6, with no end 7.45 km Detour",
    ]
    expect tab.count(css(".span.closed")) == 3
    expect tab.is_visible("Mar 3, 2027 to Mar 5, 2027")
  })
}

test "a route is listed for just the days on which its detour would change" with test_tabs {
  play(() => {
    tab = editor_of_sample().open_tab("/closures/new")
    tab.type("Segment", "Beck Side (Silver Falls to Heron Tarn)")
    expect forecast_in(tab) == [
      "Grey Pike",
      "From Mar 1, with no end 15.6 km Detour",
      "The Skyline",
      "Mar 8 to Apr 30 17.4 km Detour",
    ]
    tab.type("Last day, if known", "2027-03-08")
    expect forecast_in(tab)
      == ["Grey Pike", "Mar 1 to Mar 8 15.6 km Detour", "The Skyline", "Mar 8 17.4 km Detour"]
    tab.type("Last day, if known", "2027-03-07")
    expect forecast_in(tab) == ["Grey Pike", "Mar 1 to Mar 7 15.6 km Detour"]
    tab.type("Last day, if known", "9999-12-31")
    expect forecast_in(tab)[1] == "Mar 1 to Dec 31, 9999 15.6 km Detour"
  })
}

const summit_ridge = "Summit Ridge (Raven Col to Grey Pike)"

test "a span names the sights that would be missed, as they're called now" with test_tabs {
  play(() => {
    editor = editor_of_sample()
    tab = editor.open_tab("/closures/new")
    tab.type("Segment", summit_ridge)
    expect forecast_in(tab) == [
      "Grey Pike",
      "From Mar 1, with no end 11.7 km Cut short",
      "The Skyline",
      "Mar 1 to Mar 7 20.1 km Detour",
      "Mar 8 to Apr 30 13.5 km Cut short Misses the sight Grey Pike",
      "From May 1, with no end 20.1 km Detour",
    ]

    edit_junction(editor, "pike", it => Junction { ..it, name: "High Pike" })
    expect forecast_in(tab)[4].ends_with("Misses the sight High Pike")
    mark(editor, "skyline", [])
    expect forecast_in(tab)[2..]
      == ["The Skyline", "Mar 1 to Mar 7 13.5 km Detour", "From May 1, with no end 13.5 km Detour"]
  })
}

test "an edit's forecast takes in the days that the closure would no longer cover" with test_tabs {
  play(() => {
    tab = editor_of_sample().open_tab("/closures/beech-wood/edit")
    tab.type("First day closed", "2027-03-05")
    tab.type("Last day, if known", "2027-03-07")
    expect forecast_in(tab)
      == ["Beech Wood Loop", "Mar 3 to Mar 4 5.7 km Open", "Mar 6 to Mar 7 Closed"]
    tab.click("Cancel")

    tab.click("Edit the closure of Mill Bridge")
    tab.type("Last day, if known", "2027-03-10")
    expect forecast_in(tab) == [
      "Heron Tarn Round",
      "From Mar 11, with no end 10 km Open",
      "Riverside Way",
      "From Mar 11, with no end 6 km Open",
    ]
  })
}

test "no walk changes for a segment that none uses, or for new wording" with test_tabs {
  (screen, field, text) = each(
    ("/closures/new", "Segment", "Mill Gorge (Old Mill to Alder Meadow)"),
    ("/closures/eagle-edge/edit", "What's wrong", "The chicks haven't flown yet."),
  )

  play(() => {
    tab = editor_of_sample().open_tab(screen)
    tab.type(field, text)
    expect forecast_in(tab) == []
  })
}

test "there's no forecast for days that can't be saved" with test_tabs {
  play(() => {
    editor = editor_of_sample()
    tab = editor.open_tab("/closures/beech-wood/edit")
    tab.type("Last day, if known", "2027-03-02")
    wait(1s)
    expect tab.count(css(".forecast")) == 0
    expect editor.send(Server.forecast.of_closing("beech-wood", march(3), march(2), none)) fails e
      and e.message == "The last day can't be before the first."
  })
}

test "a page from an earlier release gets the same forecast at its old address" {
  play(() => {
    editor = editor_of_sample()
    routes = editor.send(Server.forecast.of_closing("weir-path", march(1), march(4), "beech-wood"))
    expect routes.size == 3
    expect editor.send(Server.effects.of_closing("weir-path", march(1), march(4), "beech-wood"))
      == routes
    expect editor.send(Server.effects.basis()) == editor.send(Server.forecast.basis())
  })
}

test "on a phone, the forecast comes before the buttons that accept or save" with test_tabs {
  is_reported = each(false, true)
  play(() => {
    tab = editor_of_sample().open_tab("/closures/new")
    tab.resize(360, 740)
    if is_reported {
      joined("ann").send(Server.reports.send(shut("weir-path")))
      tab.visit("/reports")
      tab.click("Review the report on Weir Path")
    } else {
      tab.type("Segment", weir_path)
    }

    expect forecast_in(tab).size == 11
    (forecast, buttons) = (tab.bounding_box(css(".forecast")), tab.bounding_box(css("form footer")))
    expect forecast.y + forecast.height <= buttons.y
  })
}

// ## While the form is open

const forecast_call = "/_calls/forecast/of_closing"

test "the form can be filled in and saved while the forecast is on its way" with test_tabs {
  play(() => {
    tab = editor_of_sample().open_tab("/closures/new")
    tab.type("Segment", "Beck Side (Silver Falls to Heron Tarn)")
    expect forecast_in(tab).size == 4
    tab.set_network(:lost_reply(test_server.every_time), only: forecast_call)
    tab.type("Segment", weir_path)
    wait(1s)
    expect tab.is_visible("Working out every day from today on…") and tab.count(css(".span")) == 0
    tab.type("What's wrong", "Flood")
    tab.click("Save closure")
    expect tab.texts(css("#current h3")) == ["Mill Bridge", "Weir Path"]
  })
}

test "a forecast that comes late isn't shown for what has been entered since" with test_tabs {
  play(() => {
    tab = editor_of_sample().open_tab("/closures/new")
    tab.set_network(:late_reply(1500ms), only: forecast_call)
    tab.type("Segment", weir_path)
    wait(500ms)
    tab.type("Segment", "Mill Gorge (Old Mill to Alder Meadow)")
    wait(3s)
    expect forecast_in(tab) == []
  })
}

test "a forecast that can't be had says so, and can be asked for again" with test_tabs {
  play(() => {
    tab = editor_of_sample().open_tab("/closures/new")
    tab.set_network(:lost_request(test_server.every_time), only: forecast_call)
    tab.type("Segment", weir_path)
    wait(40s)
    expect tab.has_text(css(".forecast"), "That couldn't be worked out.")
    tab.set_network(:ok)
    tab.click("Try again")
    expect forecast_in(tab).size == 11
  })
}

test "a forecast follows another editor's change to a closure, a segment or a route"
    with test_tabs {
  play(() => {
    editor = editor_of_sample()
    tab = editor.open_tab("/closures/new")
    tab.type("Segment", weir_path)
    expect forecast_in(tab).has("Mar 3 to Mar 5 Closed")

    lift(editor, "beech-wood")
    expect forecast_in(tab).last() == "From Mar 1, with no end 7.45 km Detour"

    edit_segment(editor, "willow-bank", it => Segment { ..it, distance: 1_000 })
    expect forecast_in(tab).last() == "From Mar 1, with no end 7.5 km Detour"

    edit_route(editor, "riverside", it => RouteEntry { ..it, grade: :hard })
    expect not forecast_in(tab).has("Riverside Way")
  })
}

test "a forecast starts from the new day at midnight, and isn't asked for until then"
    with test_tabs {
  // It's 23:00 there.
  play_in_zone("LINT-14", () => {
    editor = editor_of_sample()
    wait(59m)
    tab = editor.open_tab("/closures/new")
    tab.type("Segment", weir_path)
    expect forecast_in(tab)[1] == "Mar 1 to Mar 2 Closed"
    tab.set_network(:lost_request(test_server.every_time), only: forecast_call, optional: true)
    tab.type("What's wrong", "Flood")
    joined("ann").send(Server.reports.send(landslip()))
    wait(45s)
    expect forecast_in(tab)[1] == "Mar 1 to Mar 2 Closed"
    tab.set_network(:ok)
    wait(20s)
    expect forecast_in(tab)[1] == "Mar 2 Closed"
  })
}
