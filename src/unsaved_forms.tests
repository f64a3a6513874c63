// A form keeps what was typed in it and what was picked on its map, until it's saved or canceled.
import random
import test_tabs { BrowserTab, css }
import server/scenarios
import ../share/closure { Closure }
import ./account { joined, sign_in_by_form }
import ./helpers/edits { editor_of_sample }
import ./helpers/reads { atlas, junction_id }
import ./helpers/reporting { bog, sent_by }
import ./helpers/splitting { filled_in_split }
import ./helpers/tabs { forecast_in, interrupt, pick_segment, pick_spot }
import ./main { play }

with scenarios

fn offers_a_draft(tab: BrowserTab) -> Bool { tab.screen().contains("You typed this earlier") }

fn values_of(tab: BrowserTab, fields: [Str]) -> List<Text> { fields.map(field => tab.value(field)) }

test "a split keeps its fields and its spot through a reload and Back, and is saved there"
    with test_tabs {
  play(() => {
    tab = filled_in_split(editor_of_sample())
    pick_spot(tab)
    spot = values_of(tab, ["West to east", "North to south"])
    expect spot != ["475", "292"]
    for is_reload in [true, false] {
      interrupt(tab, is_reload)
      expect values_of(tab, [
        "Junction's name", "Height in meters", "Distance in meters", "Climb in meters",
        "Descent in meters", "Second part's name",
      ]) == ["The Cairn", "520", "800", "40", "0", "Cairn Path"]
      expect values_of(tab, ["West to east", "North to south"]) == spot
    }

    tab.click("Save split")
    cairn = atlas().junction(junction_id("The Cairn"))
    expect spot == ["{cairn.x}", "{cairn.y}"]
  })
}

test "a new report or closure keeps its words and its segment, and the next starts afresh"
    with test_tabs {
  (is_report, is_reload) = (each(true, false), each(true, false))
  play(() => {
    editor = editor_of_sample()
    address = if is_report { "/reports/new" } else { "/closures/new" }
    tab = (if is_report { joined("ann") } else { editor }).open_tab(address)
    tab.type("What's wrong", "Bog")
    pick_segment(tab, "peat-track")
    interrupt(tab, is_reload)
    expect values_of(tab, ["Segment", "What's wrong"]) == ["peat-track", "Bog"]
    expect tab.attribute(css(".trail.chosen"), "data-segment") == "peat-track"

    tab.click(if is_report { "Send report" } else { "Save closure" })
    expect tab.is_visible("Peat Track") and tab.is_visible("Bog")
    tab.click(if is_report { "Report a closure" } else { "Close a segment" })
    expect values_of(tab, ["Segment", "What's wrong"]) == ["", ""] and not offers_a_draft(tab)
  })
}

test "a review keeps its words, its segment and its reply, and its forecast is for that segment"
    with test_tabs {
  is_reload = each(true, false)
  play(() => {
    editor = editor_of_sample()
    id = sent_by(joined("ann"), closure: Closure { ..bog(), last_day: none })
    tab = editor.open_tab("/reports/{id}/review")
    for_peat_track = forecast_in(tab)
    tab.type("What's wrong", "Loose steps")
    tab.type("Reply to ann, if you like", "Thanks!")
    pick_segment(tab, "tarn-steps")
    for_tarn_steps = forecast_in(tab)
    expect for_tarn_steps != for_peat_track

    interrupt(tab, is_reload)
    expect values_of(tab, ["Segment", "What's wrong", "Reply to ann, if you like"])
      == ["tarn-steps", "Loose steps", "Thanks!"]
    expect forecast_in(tab) == for_tarn_steps
    tab.click("Accept")
    expect tab.texts(css(".correction :is(h4, .reason)")) == ["Tarn Steps", "Loose steps"]
    expect tab.is_visible("The editor replied: Thanks!")
  })
}

test "a review is refused at the field that's wrong, and leaves no draft once it's decided"
    with test_tabs {
  is_accepted = each(true, false)
  play(() => {
    (editor, id) = (editor_of_sample(), sent_by(joined("ann")))
    tab = editor.open_tab("/reports/{id}/review")
    tab.type("First day closed", "2027-02-01")
    tab.type("Last day, if known", "2027-02-02")
    tab.click("Accept")
    expect tab.texts(css(".field-error")) == ["That day has already passed."]
    expect tab.attribute("Last day, if known", "aria-invalid") == "true"

    // Declining doesn't need a closure that could be saved.
    tab.type("Last day, if known", if is_accepted { "" } else { "2027-01-01" })
    tab.reload()
    expect offers_a_draft(tab)
    tab.click(if is_accepted { "Accept" } else { "Decline" })
    tab.visit("/reports/{id}/review")
    expect tab.is_visible("See the others") and not offers_a_draft(tab)
  })
}

test "a report that was begun yesterday is offered back, with the day that it had" with test_tabs {
  play(() => {
    _ = editor_of_sample()
    tab = joined("ann").open_tab("/reports/new")
    tab.type("What's wrong", "Bog")
    pick_segment(tab, "peat-track")
    tab.hide()
    scenarios.wait(15h)
    tab.show()
    tab.reload()
    tab.click("Continue here")
    expect values_of(tab, ["Segment", "First day closed", "What's wrong"])
      == ["peat-track", "2027-03-01", "Bog"]
  })
}

test "an unsent report isn't shown to the next person at the device" with test_tabs {
  play(() => {
    _ = (editor_of_sample(), joined("ann"), joined("bo"))
    tab = test_tabs.open_tab("/reports/new", browser: "clubhouse")
    sign_in_by_form(tab, "ann", "a-password")
    tab.type("What's wrong", "Bog")
    pick_segment(tab, "peat-track")
    tab.click("Your account")
    tab.click("Sign out")
    tab.visit("/reports/new")
    expect not tab.screen().contains("Bog")
    sign_in_by_form(tab, "bo", "a-password")
    expect values_of(tab, ["Segment", "What's wrong"]) == ["", ""]
    expect not tab.screen().contains("Bog")
  })
}

// ## Every screen that has a form and a map

type Screen = split | report | new_closure | edited_closure | review | route

fn address_of(screen: Screen) -> Text {
  match screen {
    :split => "/network/segments/peat-track/split"
    :report => "/reports/new"
    :new_closure => "/closures/new"
    :edited_closure => "/closures/beech-wood/edit"
    :review => "/reports/{sent_by(joined("ann"))}/review"
    :route => "/routes/riverside/edit"
  }
}

// Each field's label, and something to enter in it.
fn entries(screen: Screen, tab: BrowserTab) -> List<(Text, Text)> {
  closure: List<(Text, Text)> = [
    ("Segment", "Mill Lane (Village Green to Old Mill)"),
    ("First day closed", "2027-03-04"),
    ("Last day, if known", "2027-03-20"),
    ("What's wrong", "Deep mud"),
  ]

  match screen {
    :split => {
      is_named = not tab.value("Junction's name").is_empty()
      middle = if is_named { "The Cairn" } else { "the new junction" }
      [
        ("Junction's name", "The Cairn"),
        ("Height in meters", "520"),
        ("West to east", "100"),
        ("North to south", "200"),
        ("Distance in meters", "800"),
        ("Climb in meters", "forty"),  // An entry that doesn't fit is kept too.
        ("Descent in meters", "0"),
        ("First part's name", "Brow"),
        ("Directions to {middle}", "Go up."),
        ("Directions back to Shepherd's Hut", "Go down."),
        ("Second part's name", "Shore"),
        ("Directions to Heron Tarn", "Go on."),
        ("Directions back to {middle}", ""),
      ]
    }
    :report | :new_closure | :edited_closure => closure
    :review => closure + [("Reply to ann, if you like", "Thanks!")]
    :route => [
      ("Name", "River Walk"),
      ("Description", "Flat."),
      ("Grade, which also limits detours", "Hard"),
    ]
  }
}

fn pick_on_map(screen: Screen, tab: BrowserTab) {
  match screen {
    :split => pick_spot(tab)
    :route => pick_segment(tab, "abbey-drive")
    else => pick_segment(tab, "tarn-steps")
  }
}

// What's in the fields, and what's marked on the map.
fn contents(screen: Screen, tab: BrowserTab) -> List<Text> {
  entries(screen, tab).map(((label, _)) => tab.value(label))
    + tab.texts(css(".trail.chosen title, .chosen-legs li"))
}

test "whatever is typed or picked on a form with a map outlasts a reload and Back, until Cancel"
    with test_tabs {
  set_time_limit(3m)
  (screen, seed) = (each(Screen.all), each(1, 2))
  play(() => {
    editor = editor_of_sample()
    address = address_of(screen)
    tab = editor.open_tab(address)
    (fresh, count) = (contents(screen, tab), entries(screen, tab).size)
    if screen is not :route {
      expect tab.count(css("form :is(input, select, textarea)")) == count
    }

    // The step after the last field's is a click on the map.
    var steps = List.filled_by(count + 1, i => i), rng = random.new(seed)
    rng.shuffle(edit steps)
    for step in steps {
      earlier = contents(screen, tab)
      if entries(screen, tab).get(step) is some((label, text)) {
        tab.type(label, text)
      } else {
        pick_on_map(screen, tab)
      }

      entered = contents(screen, tab)
      expect entered != earlier
      interrupt(tab, rng.below(2) == 0)
      expect contents(screen, tab) == entered
    }

    // A review has no Cancel.
    if screen is :review { return }
    tab.click("Cancel")
    tab.visit(address)
    expect contents(screen, tab) == fresh and not offers_a_draft(tab)
  })
}
