// The figures here are the ticket's, or were worked out by hand from sample.json.
import test_tabs { BrowserTab, css }
import server/scenarios { wait }
import ./account { joined }
import ./main { play }
import ./reports
import ./sample { editor_of_sample, march }

with scenarios

// Each route's name and then its spans, with this year left out of their days.
pub fn forecast_in(tab: BrowserTab) -> List<Text> {
  wait(1s)
  rows = tab.texts(css(".effects h4, .effects .span"))
  expect tab.is_visible("No walk changes, on any day from today on.") == rows.is_empty()
  expect tab.screen().contains("wouldn't change are left out.") == not rows.is_empty()
  rows.map(row => row.replace(", 2027", ""))
}

const weir_path = "Weir Path (Old Mill to Stepping Stones)"

test "the forecast shows the days on which another closure makes this one worse" with test_tabs {
  is_reported = each(false, true)
  play(() => {
    tab = editor_of_sample().open_tab("/closures/new")
    if is_reported {
      flood = Closure { segment: "weir-path", first_day: march(1), reason: "Flood" }
      joined("ann").send(Server.reports.send(flood))
      tab.visit("/reports")
      tab.click("Review the report on Weir Path")
    } else {
      tab.type("Segment", weir_path)
    }

    expect forecast_in(tab) == [
      "Beech Wood Loop",
      "Mar 1 to Mar 2 Closed",
      "From Mar 6, with no end Closed",
      "Heron Tarn Round",
      "Mar 1 to Mar 2 11.45 km Detour",
      "Mar 3 to Mar 5 8.6 km Detour",
      "From Mar 6, with no end 11.45 km Detour",
      "Riverside Way",
      "Mar 1 to Mar 2 7.45 km Detour",
      "Mar 3 to Mar 5 Closed",
      "From Mar 6, with no end 7.45 km Detour",
    ]
    expect tab.count(css(".span.closed")) == 3
    expect tab.is_visible("Mar 3, 2027 to Mar 5, 2027")
  })
}

test "a route is listed for just the days on which its detour would change" with test_tabs {
  play(() => {
    tab = editor_of_sample().open_tab("/closures/new")
    tab.type("Segment", "Beck Side (Silver Falls to Heron Tarn)")
    expect forecast_in(tab) == [
      "Grey Pike",
      "From Mar 1, with no end 15.6 km Detour",
      "The Skyline",
      "Mar 8 to Apr 30 13.8 km Detour",
    ]
    tab.type("Last day, if known", "2027-03-08")
    expect forecast_in(tab)
      == ["Grey Pike", "Mar 1 to Mar 8 15.6 km Detour", "The Skyline", "Mar 8 13.8 km Detour"]
    tab.type("Last day, if known", "2027-03-07")
    expect forecast_in(tab) == ["Grey Pike", "Mar 1 to Mar 7 15.6 km Detour"]
    tab.type("Last day, if known", "9999-12-31")
    expect forecast_in(tab)[1] == "Mar 1 to Dec 31, 9999 15.6 km Detour"
  })
}

test "an edit's forecast takes in the days that the closure would no longer cover" with test_tabs {
  play(() => {
    tab = editor_of_sample().open_tab("/closures/beech-wood/edit")
    tab.type("First day closed", "2027-03-05")
    tab.type("Last day, if known", "2027-03-07")
    expect forecast_in(tab)
      == ["Beech Wood Loop", "Mar 3 to Mar 4 5.7 km Open", "Mar 6 to Mar 7 Closed"]
    tab.click("Cancel")

    tab.click("Edit the closure of Mill Bridge")
    tab.type("Last day, if known", "2027-03-10")
    expect forecast_in(tab) == [
      "Heron Tarn Round",
      "From Mar 11, with no end 10 km Open",
      "Riverside Way",
      "From Mar 11, with no end 6 km Open",
    ]
  })
}

test "no walk changes for a segment that none uses, or for new wording" with test_tabs {
  (screen, field, text) = each(
    ("/closures/new", "Segment", "Mill Gorge (Old Mill to Alder Meadow)"),
    ("/closures/eagle-edge/edit", "What's wrong", "The chicks haven't flown yet."),
  )

  play(() => {
    tab = editor_of_sample().open_tab(screen)
    tab.type(field, text)
    expect forecast_in(tab) == []
  })
}

test "there's no forecast for days that can't be saved" with test_tabs {
  play(() => {
    editor = editor_of_sample()
    tab = editor.open_tab("/closures/beech-wood/edit")
    tab.type("Last day, if known", "2027-03-02")
    wait(1s)
    expect tab.count(css(".effects")) == 0
    expect editor.send(Server.effects.of_closing("beech-wood", march(3), march(2), none)) fails e
      and e.message == "The last day can't be before the first."
  })
}
