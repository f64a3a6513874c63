// What has to be true of every screen. Add a new one to the lists here.
import test_tabs { css }
import server/scenarios { TestClient, anonymous, wait }
import ../share/closure { Closure, Reason }
import ../share/route { Summary }
import ../share/route_entry { RouteEntry }
import ../share/trail { Junction, Name, Segment }
import ./account { joined }
import ./guides
import ./helpers/edits { edit_junction, edit_route, edit_segment, editor_of_sample }
import ./helpers/reads { atlas }
import ./helpers/reporting { landslip, sent_by }
import ./main { play }
import ./reports

with scenarios

// ## A phone's width

test "no screen is wider than a phone" with test_tabs {
  play(() => {
    tab = editor_of_sample().open_tab("/")
    tab.resize(360, 740)
    tab.visit(
      each("/", "/routes/skyline", "/routes/skyline/edit", "/closures", "/closures/new", "/network")
    )
    expect not tab.overflows_horizontally(css("html"))
  })
}

test "a link in a route's description doesn't make its guide wider than a phone" with test_tabs {
  play(() => {
    summary =
      Summary("Trains: https://example.com/timetables/AbbeyHalt_SummerSundaysAndHolidays.pdf")
    edit_route(editor_of_sample(), "riverside", it => RouteEntry { ..it, summary })
    tab = anonymous().open_tab("/routes/riverside")
    tab.resize(360, 740)
    expect not tab.overflows_horizontally(css("html"))
  })
}

// It's of the greatest length, with nowhere to break it.
fn long_name(id: Str) -> Name { Name(id.pad_end(80, 'x')) }

fn lengthen_names(editor: TestClient) {
  for id in atlas().junctions.keys() {
    edit_junction(editor, id, it => Junction { ..it, name: long_name(id) })
  }

  for id in atlas().segments.keys() {
    edit_segment(editor, id, it => Segment { ..it, name: long_name(id) })
  }

  for card in editor.send(Server.guides.list(none)).cards {
    edit_route(editor, card.heading.id, it => RouteEntry { ..it, name: long_name(card.heading.id) })
  }
}

test "no screen is wider than a phone, however long the names are" with test_tabs {
  set_time_limit(2m)
  play(() => {
    editor = editor_of_sample()
    lengthen_names(editor)
    joined("a".repeat(64)).send(Server.reports.send(landslip()))
    corrected = Closure { ..landslip(), segment: "tarn-steps", reason: Reason("x".repeat(500)) }
    editor.send(Server.reports.accept(sent_by(joined("bo")), "", corrected))
    report_id = editor.send(Server.reports.inbox()).waiting[0].id
    tab = editor.open_tab("/")
    tab.resize(360, 740)
    screens: List<Text> = [
      "/",
      "/routes/riverside",
      "/routes/riverside/edit",
      "/closures",
      "/closures/mill-bridge/edit",
      "/network",
      "/network/segments/mill-lane",
      "/network/segments/mill-lane/split",
      "/reports/new",
      "/reports",
      "/reports/{report_id}/review",
    ]

    too_wide = screens.filter(screen => {
      tab.visit(screen)
      wait(1s)  // for a forecast
      tab.overflows_horizontally(css("html"))
    })

    expect too_wide == [] and tab.count(css(".forecast .span")) > 0

    tab.visit("/routes/riverside")
    tab.set_network(:offline)
    tab.click(css(".segmented button:last-child"))
    wait(1s)
    expect tab.count(css(".not-arrived")) == 1 and not tab.overflows_horizontally(css("html"))
  })
}

// ## Random use

test "an editor who clicks and types at random can't break the page" with test_tabs {
  set_time_limit(2m)
  play(() => {
    tab = editor_of_sample().open_tab(
      each(
        "/routes/tarn-round",
        "/routes/riverside/edit",
        "/closures/new",
        "/network",
        "/network/segments/peat-track/split",
      )
    )
    tab.run_random_steps(40)
  })
}
