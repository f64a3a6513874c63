import random
import test_tabs { BrowserTab, css }
import server/scenarios { TestClient, wait }
import ../share/trail { Grade, Junction, Segment }
import ./account { joined, signed_in }
import ./helpers/edits { edit_route, edit_segment, editor_of_sample, remove_segment, unsaved_lane }
import ./helpers/tabs { interrupt }
import ./junctions
import ./main { play }
import ./segments

with scenarios

test "a route is refused if it has a gap, or is graded below one of its segments" {
  play(() => {
    editor = signed_in("admin")
    lane = Segment { ..unsaved_lane(editor), grade: :moderate }
    stroll = RouteEntry {
      name: "Stroll",
      start: lane.from,
      chain: [editor.send(Server.segments.add(lane))],
    }

    expect editor.send(Server.club_routes.add(stroll)) fails e
      and e.message == "Lane is moderate, so the route can't be graded easy."

    elsewhere = editor.send(Server.junctions.add(Junction { name: "Inn", height: 90 }))
    expect editor.send(Server.club_routes.add(RouteEntry { ..stroll, start: elsewhere })) fails e
      and e.message.starts_with("Those segments don't join up.")

    sound = Server.club_routes.add(RouteEntry { ..stroll, grade: :hard })
    expect joined("ann").send(sound) fails e and e.kind is :forbidden
    _ = editor.send(sound)
  })
}

test "two segments can't share a name, and nor can two routes" {
  play(() => {
    editor = signed_in("admin")
    lane = unsaved_lane(editor)
    stroll = RouteEntry {
      name: "Stroll",
      start: lane.from,
      chain: [editor.send(Server.segments.add(lane))],
    }

    expect editor.send(Server.segments.add(Segment { ..lane, name: "LANE" })) fails e
      and e.message == "There's already a segment called Lane."

    _ = editor.send(Server.club_routes.add(stroll))
    expect editor.send(Server.club_routes.add(RouteEntry { ..stroll, name: "stroll" })) fails e
      and e.message == "There's already a route called Stroll."
  })
}

test "a segment can't be moved, regraded or removed from under a route" {
  play(() => {
    editor = signed_in("admin")
    lane = unsaved_lane(editor)
    id = editor.send(Server.segments.add(lane))
    stroll = RouteEntry { name: "Stroll", start: lane.from, chain: [id, id] }
    stroll_id = editor.send(Server.club_routes.add(stroll))
    inn = editor.send(Server.junctions.add(Junction { name: "Inn", height: 90 }))

    expect edit_segment(editor, id, it => Segment { ..it, from: inn }) fails e
      and e.message == "Moving this segment would leave a gap in Stroll."
    expect edit_segment(editor, id, it => Segment { ..it, grade: :hard }) fails e
      and e.message == "Stroll uses this segment, and is graded easy. Raise its grade first."
    expect remove_segment(editor, id) fails e
      and e.message == "First take Lane out of the routes that use it: Stroll."

    editor.send(Server.club_routes.remove(stroll_id, Seen.of(stroll)))
    remove_segment(editor, id)
  })
}

// ## Through the page

test "an editor chains a route, by buttons and on the map, and it gets a guide" with test_tabs {
  play(() => {
    tab = editor_of_sample().open_tab("/")
    tab.click("Add a route")
    tab.type("Name", "To the Tarn")
    tab.type("Start", "Abbey Halt")
    tab.click("Save route")
    expect tab.has_text(css("form"), "A route needs from 1 to 200 segments.")

    expect tab.texts(css(".ways-on b")) == ["Abbey Drive"]
    tab.click("Take Abbey Drive")
    expect tab.texts(css(".ways-on b")) == ["Abbey Drive", "Falls Walk", "Monks' Trod"]
    tab.click("Take Monks' Trod")
    tab.click("Remove stop 3 and those after it")
    tab.click("Take Falls Walk")
    tab.click(css("[data-segment=beck-side] .halo"))
    expect tab.texts(css(".totals dd"))[..3] == ["4.8 km", "220 m", "20 m"]
    expect tab.value("Grade, which also limits detours") == "moderate"

    tab.type("Grade, which also limits detours", "Easy")
    tab.click("Save route")
    expect tab.has_text(css("form"), "Beck Side is moderate, so the route can't be graded easy.")
    tab.type("Grade, which also limits detours", "Moderate")
    tab.click("Save route")
    expect tab.texts(css(".directions h3"))
      == ["Abbey Halt", "Abbey Ruins", "Silver Falls", "Heron Tarn"]
  })
}

test "raising a route's grade lets it take a harder, shorter detour" with test_tabs {
  play(() => {
    tab = editor_of_sample().open_tab("/routes/riverside")
    tab.click("Edit")
    tab.type("Grade, which also limits detours", "Hard")
    tab.click("Save route")
    expect tab.texts(css(".stretch.detour strong")) == ["Mill Gorge"]
  })
}

test "a harder segment that's taken by mistake and removed doesn't regrade the route"
    with test_tabs {
  play(() => {
    tab = editor_of_sample().open_tab("/routes/riverside/edit")
    tab.click("Remove stop 3 and those after it")
    tab.click("Take Mill Gorge")
    tab.click("Remove stop 3 and those after it")
    tab.click("Take Mill Bridge")
    tab.click("Save route")
    expect tab.texts(css(".stretch.detour strong")) == ["Weir Path", "Willow Bank"]
  })
}

test "a reload between taking a harder segment and removing it doesn't regrade the route"
    with test_tabs {
  chosen = each(Grade.easy, Grade.moderate)
  play(() => {
    tab = editor_of_sample().open_tab("/routes/riverside/edit")
    if chosen is not :easy { tab.type("Grade, which also limits detours", chosen.label) }
    tab.click("Remove stop 3 and those after it")
    tab.click("Take Mill Gorge")
    tab.reload()
    expect tab.value("Grade, which also limits detours") == "hard"
    tab.click("Remove stop 3 and those after it")
    for name in ["Mill Bridge", "Monks' Trod", "Abbey Drive"] { tab.click("Take {name}") }
    tab.click("Save route")
    expect tab.texts(css("hgroup .grade")) == [chosen.label]
    expect tab.texts(css(".totals dd"))[0] == "6.75 km"
    expect tab.texts(css(".stretch.detour strong")) == ["Weir Path", "Willow Bank"]
  })
}

test "however a route is built, its grade only leaves the editor's for a segment that's in it"
    with test_tabs {
  set_time_limit(3m)
  var rng = random.new(u32(each(0..4)))
  play(() => {
    (tab, field) = (editor_of_sample().open_tab("/new-route"), "Grade, which also limits detours")
    tab.type("Start", "Heron Tarn")
    var own = Grade.easy
    for _ in 0..25 {
      if rng.below(4) == 0 {
        shown = tab.value(field)
        interrupt(tab, rng.below(2) == 0)
        expect tab.value(field) == shown
      }

      (ways, stops) = (tab.texts(css(".ways-on b")), tab.count(css(".chosen-legs li")))
      match rng.below(6) {
        0 => {
          others = Grade.all.filter(grade => grade.name != tab.value(field))
          own = others[rng.below(others.size)]
          tab.type(field, own.label)
          continue
        }
        1 | 2 if stops > 0 => tab.click("Remove stop {2 + rng.below(stops)} and those after it")
        else => tab.click("Take {ways[rng.below(ways.size)]}")
      }

      in_route = tab.texts(css(".chosen-legs .grade"))
      hardest = Grade.all.last_where(grade => grade == own or in_route.has(grade.label))
      expect tab.value(field) == hardest?.name
    }
  })
}

test "whatever another editor does to a segment, a route is only saved as hard as that needs"
    with test_tabs {
  grade = each(Grade.easy, Grade.moderate, Grade.hard)
  play(() => {
    editor = editor_of_sample()
    tab = editor.open_tab("/routes/riverside/edit")
    tab.click("Remove stop 3 and those after it")
    tab.click("Take Mill Gorge")
    edit_segment(editor, "mill-gorge", it => Segment { ..it, grade })
    wait(2s)
    tab.click("Save route")
    expect tab.texts(css("hgroup .grade")) == [grade.label]
  })
}

fn begin_route(editor: TestClient) -> BrowserTab {
  tab = editor.open_tab("/new-route")
  tab.type("Name", "To the Tarn")
  tab.type("Start", "Abbey Halt")
  for name in ["Abbey Drive", "Falls Walk", "Beck Side"] { tab.click("Take {name}") }
  tab
}

fn expect_to_save_as_begun(tab: BrowserTab) {
  expect tab.count(css(".chosen-legs li")) == 3
  tab.click("Save route")
  expect tab.texts(css("h1")) == ["To the Tarn"] and tab.texts(css("hgroup .grade")) == ["Moderate"]
  expect tab.texts(css(".stretch strong")) == ["Abbey Drive", "Falls Walk", "Beck Side"]
}

test "a route that's being built lasts through a reload, or a look at another screen"
    with test_tabs {
  play(() => {
    tab = begin_route(editor_of_sample())
    interrupt(tab, each(true, false))
    expect_to_save_as_begun(tab)
    tab.visit("/new-route")
    expect tab.value("Name") == "" and tab.count(css(".chosen-legs li")) == 0
  })
}

test "a route's stops come back if its start is changed by mistake and put back" with test_tabs {
  play(() => {
    tab = begin_route(editor_of_sample())
    tab.type("Start", "Old Mill")
    tab.type("Start", "Abbey Halt")
    expect_to_save_as_begun(tab)
  })
}

test "going on from a new start replaces the old stops, and the grade that they needed"
    with test_tabs {
  play(() => {
    tab = begin_route(editor_of_sample())
    tab.type("Start", "Old Mill")
    expect tab.count(css(".chosen-legs li")) == 0
    expect tab.has_text(css("form"), "The rest of the route doesn't join up from here.")
    tab.click("Take Weir Path")
    expect tab.count(css("form .alert.warning")) == 0
    tab.click("Save route")
    expect tab.texts(css(".stretch strong")) == ["Weir Path"]
    expect tab.texts(css("hgroup .grade")) == ["Easy"]
  })
}

test "no choice in the route's form, once it's undone, has cost the editor anything"
    with test_tabs {
  play(() => {
    tab = begin_route(editor_of_sample())
    choices = [("Start", "Abbey Halt"), ("Grade, which also limits detours", "Moderate")]
    expect tab.count(css("form select")) == choices.size
    for (field, chosen) in choices {
      for option in tab.texts(css("form select:has(option[value={tab.value(field)}]) option")) {
        tab.type(field, option)
      }

      tab.type(field, chosen)
    }

    expect_to_save_as_begun(tab)
  })
}

test "an edit of a route lasts through a reload, until it's canceled" with test_tabs {
  play(() => {
    tab = editor_of_sample().open_tab("/routes/riverside/edit")
    tab.click("Remove stop 5 and those after it")
    tab.reload()
    expect tab.count(css(".chosen-legs li")) == 3
    tab.click("Cancel")
    tab.click("Edit")
    expect tab.count(css(".chosen-legs li")) == 4
  })
}

test "a draft that's discarded leaves no grade behind" with test_tabs {
  play(() => {
    (tab, field) = (begin_route(editor_of_sample()), "Grade, which also limits detours")
    tab.reload()
    tab.click("Take Tarn Screes")
    tab.click("Discard")
    tab.click("Discard them all")
    tab.type("Start", "Abbey Halt")
    tab.click("Take Abbey Drive")
    expect tab.value(field) == "easy"
  })
}

test "a second editor's save doesn't undo the first's" with test_tabs {
  play(() => {
    editor = editor_of_sample()
    address = "/routes/riverside/edit"
    (laptop, phone) = (editor.open_tab(address), editor.open_tab(address, browser: "phone"))
    phone.type("Name", "River Walk")
    laptop.click("Remove stop 5 and those after it")
    laptop.click("Save route")
    phone.click("Save route")
    expect editor.send(Server.club_routes.to_edit("riverside")).name == "Riverside Way"
    phone.click("Save route")
    saved = editor.send(Server.club_routes.to_edit("riverside"))
    expect saved.name == "River Walk" and saved.chain.size == 3
  })
}

test "an editor is told if another has regraded the route, and keeps only a grade that they chose"
    with test_tabs {
  has_chosen = each(true, false)
  play(() => {
    editor = editor_of_sample()
    (tab, field) = (editor.open_tab("/routes/riverside/edit"), "Grade, which also limits detours")
    if has_chosen { tab.type(field, "Severe") }
    tab.click("Remove stop 3 and those after it")
    tab.click("Take Mill Gorge")
    edit_route(editor, "riverside", it => RouteEntry { ..it, grade: :moderate })
    wait(2s)
    tab.click("Save route")
    expect tab.has_text(css("form"), "“Moderate”")
    if has_chosen { tab.click("Keep mine") }
    tab.click("Remove stop 3 and those after it")
    tab.click("Save route")
    expect tab.texts(css("hgroup .grade")) == [if has_chosen { "Severe" } else { "Moderate" }]
  })
}

test "an editor removes a route, and a member has no way to" with test_tabs {
  play(() => {
    (editor, ann) = (editor_of_sample(), joined("ann"))
    saved = editor.send(Server.club_routes.to_edit("riverside"))
    expect not ann.open_tab("/routes/riverside").is_visible("Edit")
    expect ann.send(Server.club_routes.remove("riverside", Seen.of(saved))) fails e
      and e.kind is :forbidden

    tab = editor.open_tab("/routes/riverside/edit")
    tab.click("Remove route")
    tab.click("Remove")
    expect tab.address() == "/" and tab.count(css(".route-card")) == 5
  })
}
