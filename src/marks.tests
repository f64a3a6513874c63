// How an editor marks a route's sights, and when a mark goes.
import calls { Edit }
import test_tabs { css }
import server/scenarios { TestClient, kill, start, wait }
import ../share/route_entry { RouteEntry }
import ../share/trail { JunctionId, Segment }
import ./account { joined }
import ./club_routes
import ./helpers/edits { edit_route, edit_segment, editor_of_sample, mark }
import ./main { play }

with scenarios

fn sights_of(editor: TestClient, route_id: Str) -> List<Text> {
  editor.send(Server.club_routes.to_edit(route_id)).sights
}

fn move_end(editor: TestClient, segment_id: Str, to: JunctionId) {
  edit_segment(editor, segment_id, it => Segment { ..it, to })
}

test "marks belong to one route, and are saved once each, in its order" {
  play(() => {
    editor = editor_of_sample()
    mark(editor, "grey-pike", ["halt", "col", "pike", "col"])
    kill()
    start([])
    expect sights_of(editor, "grey-pike") == ["col", "pike", "halt"]
    expect sights_of(editor, "riverside") == []
  })
}

test "a route's start can't be marked, and nor can a junction that it doesn't pass" {
  id = each("skyline", "tarn-round")
  play(() => {
    editor = editor_of_sample()
    mark(editor, id, ["green", "gate", "stones", "nowhere", ""])
    expect sights_of(editor, id) == ["gate"]
  })
}

test "a member can't change a mark" {
  play(() => {
    editor = editor_of_sample()
    mark(editor, "skyline", ["crag"])
    saved = editor.send(Server.club_routes.to_edit("skyline"))
    change = Edit.of(saved, RouteEntry { ..saved, sights: [] })
    expect joined("ann").send(Server.club_routes.update("skyline", change)) fails e
      and e.kind is :forbidden
    expect sights_of(editor, "skyline") == ["crag"]
  })
}

test "a mark goes once its route starts there" {
  play(() => {
    editor = editor_of_sample()
    mark(editor, "beech-loop", ["gate", "mill"])
    edit_route(editor, "beech-loop", it => RouteEntry {
      ..it,
      start: "mill",
      chain: ["mill-lane", "church-path", "beech-wood", "weir-path"],
    })

    expect sights_of(editor, "beech-loop") == ["gate"]
  })
}

test "a mark goes for good when a segment is moved away from it" {
  play(() => {
    editor = editor_of_sample()
    lane = RouteEntry {
      name: "Gorge",
      grade: :hard,
      start: "green",
      chain: ["mill-lane", "mill-gorge"],
      sights: ["mill", "meadow"],
    }

    id = editor.send(Server.club_routes.add(lane))
    mark(editor, "riverside", ["meadow"])
    move_end(editor, "mill-gorge", "stones")
    expect sights_of(editor, id) == ["mill"]
    move_end(editor, "mill-gorge", "meadow")
    expect sights_of(editor, id) == ["mill"] and sights_of(editor, "riverside") == ["meadow"]
  })
}

test "a move that's refused takes no mark off" {
  play(() => {
    editor = editor_of_sample()
    mark(editor, "grey-pike", ["pike"])
    expect move_end(editor, "summit-ridge", "crag") fails e
      and e.message == "Moving this segment would leave a gap in The Skyline."
    expect sights_of(editor, "grey-pike") == ["pike"]
  })
}

// ## Through the page

test "the form has one box for each junction of the route but its start" with test_tabs {
  play(() => {
    tab = editor_of_sample().open_tab("/routes/tarn-round/edit")
    expect tab.texts(css(".sights-field label"))
      == ["Beech Gate", "Shepherd's Hut", "Heron Tarn", "Alder Meadow", "Old Mill"]
    tab.visit("/routes/falls-stroll/edit")
    expect tab.texts(css(".sights-field label")) == ["Abbey Ruins", "Silver Falls"]
    tab.visit("/routes/skyline/edit")
    expect not tab.has_text(css(".sights-field"), "Village Green")
  })
}

test "a new route's marks stay with its draft, and are saved with it" with test_tabs {
  play(() => {
    editor = editor_of_sample()
    tab = editor.open_tab("/new-route")
    tab.type("Name", "To the Tarn")
    tab.type("Start", "Abbey Halt")
    for name in ["Abbey Drive", "Falls Walk", "Beck Side"] { tab.click("Take {name}") }
    tab.click("Heron Tarn")
    tab.click("Abbey Ruins")
    tab.reload()
    tab.type("Start", "Old Mill")
    tab.type("Start", "Abbey Halt")
    expect tab.is_checked("Heron Tarn") and not tab.is_checked("Silver Falls")
    expect tab.texts(css(".height-chart .sight")) == ["2", "4"]
      and tab.count(css(".place.sight")) == 2
    tab.click("Save route")
    expect sights_of(editor, tab.address().replace("/routes/", "")) == ["abbey", "tarn"]
  })
}

test "a mark comes back with its stop until the form is saved, and not after" with test_tabs {
  is_saved_between = each(false, true)
  play(() => {
    editor = editor_of_sample()
    mark(editor, "skyline", ["pike"])
    tab = editor.open_tab("/routes/skyline/edit")
    tab.click("Remove stop 6 and those after it")
    tab.click("Take Tarn Screes")
    if is_saved_between {
      tab.click("Save route")
      expect sights_of(editor, "skyline") == []
      tab.click("Edit")
    }

    tab.click("Remove stop 6 and those after it")
    tab.click("Take Summit Ridge")
    expect tab.is_checked("Grey Pike") == not is_saved_between
    tab.click("Save route")
    expect sights_of(editor, "skyline") == if is_saved_between { [] } else { ["pike"] }
  })
}

test "a mark that's canceled isn't kept" with test_tabs {
  play(() => {
    tab = editor_of_sample().open_tab("/routes/riverside/edit")
    tab.click("Old Mill")
    tab.click("Cancel")
    tab.click("Edit")
    expect not tab.is_checked("Old Mill")
  })
}

test "one editor's mark isn't saved on a junction that another has just taken out" with test_tabs {
  play(() => {
    editor = editor_of_sample()
    address = "/routes/riverside/edit"
    (laptop, phone) = (editor.open_tab(address), editor.open_tab(address, browser: "phone"))
    phone.click("Old Mill")
    phone.click("Abbey Halt")
    laptop.click("Remove stop 5 and those after it")
    laptop.click("Save route")
    phone.click("Save route")
    phone.click("Save route")
    saved = editor.send(Server.club_routes.to_edit("riverside"))
    expect saved.chain.size == 3 and saved.sights == ["mill"]
  })
}

test "an editor is asked before their marks replace another's" with test_tabs {
  play(() => {
    editor = editor_of_sample()
    tab = editor.open_tab("/routes/riverside/edit")
    tab.click("Old Mill")
    mark(editor, "riverside", ["abbey"])
    wait(3s)
    tab.click("Save route")
    expect sights_of(editor, "riverside") == ["abbey"]
    tab.click("Keep mine")
    tab.click("Save route")
    expect sights_of(editor, "riverside") == ["mill"]
  })
}
