import test_tabs { css }
import server/scenarios
import ../share/trail { Junction, Name }
import ./account { joined, signed_in }
import ./helpers/edits { edit_segment, editor_of_sample, unsaved_lane }
import ./helpers/reads { atlas }
import ./junctions
import ./main { play }

with scenarios

test "an editor enters a segment, is told of their mistakes, and edits it" with test_tabs {
  play(() => {
    editor = signed_in("admin")
    _ = unsaved_lane(editor)
    tab = editor.open_tab("/network")
    tab.click("Add a segment")
    tab.type("Name", "Lane")
    tab.type("From", "Ford")
    tab.type("To", "Ford")
    tab.type("Distance in meters", "1250")
    tab.type("Climb in meters", "10")
    tab.type("Descent in meters", "70")
    tab.type("Directions to Ford", "Go east.")
    tab.type("Directions back to Ford", "Go west.")
    tab.click("Save segment")
    expect tab.has_text(css("form"), "A segment has to join two different junctions.")

    tab.type("To", "Mill")
    expect tab.texts(css(".alert.warning"))
      == ["It ends 60 m higher, so the climb should be that much more than the descent."]
    tab.type("Climb in meters", "130")
    expect tab.count(css(".alert.warning")) == 0
    tab.click("Save segment")
    expect tab.texts(css("tbody td"))[..7]
      == ["Lane", "Ford", "Mill", "1.25 km", "130 m", "70 m", "Easy"]

    tab.click("Edit Lane")
    expect tab.value("Directions to Mill") == "Go east."
    tab.type("Difficulty", "Hard")
    tab.click("Save segment")
    expect tab.texts(css("tbody .grade")) == ["Hard"]
  })
}

test "a segment's form only warns of figures that are over 10 m out" with test_tabs {
  play(() => {
    tab = editor_of_sample().open_tab("/network/segments/mill-lane")
    tab.type("Climb in meters", "30")
    expect tab.count(css(".alert.warning")) == 0
    tab.type("Climb in meters", "31")
    expect tab.texts(css(".alert.warning"))
      == ["It ends 10 m higher, so the climb should be that much more than the descent."]

    tab.visit("/network/segments/peat-track")
    expect tab.is_visible(
      "It ends 70 m lower, so the descent should be that much more than the climb."
    )
    expect tab.count(css(".alert.warning")) == 0
  })
}

test "a segment may take its own name in capitals, or a junction's, but not another segment's" {
  play(() => {
    editor = editor_of_sample()
    allowed: List<Name> = ["PEAT TRACK", "Heron Tarn"]
    for name in allowed {
      edit_segment(editor, "peat-track", it => Segment { ..it, name })
      expect atlas().segment("peat-track").name == name
    }

    expect edit_segment(editor, "peat-track", it => Segment { ..it, name: "beck side" }) fails e
      and e.message == "There's already a segment called Beck Side."
  })
}

test "a junction stays for as long as a segment ends there" with test_tabs {
  play(() => {
    editor = signed_in("admin")
    _ = editor.send(Server.segments.add(unsaved_lane(editor)))
    tab = editor.open_tab("/network?show=junctions")
    tab.click("Remove Mill")
    tab.click("Remove")
    expect tab.has_text(css("body"), "First move or remove the segments that end at Mill: Lane.")

    tab.click("Segments")
    tab.click("Remove Lane")
    tab.click("Remove")
    tab.click("Junctions")
    tab.click("Remove Mill")
    tab.click("Remove")
    expect atlas().junctions.size == 1
  })
}

test "a segment can't end at a junction that another editor has just removed" {
  play(() => {
    editor = signed_in("admin")
    lane = unsaved_lane(editor)
    editor.send(Server.junctions.remove(lane.to, Seen.of(Junction { name: "Mill", height: 160 })))
    expect editor.send(Server.segments.add(lane)) fails e
      and e.message == "That junction has been removed."
      and e.field == "to"
  })
}

test "a member can't change a segment, or open its form" with test_tabs {
  play(() => {
    (editor, ann) = (signed_in("admin"), joined("ann"))
    lane = unsaved_lane(editor)
    id = editor.send(Server.segments.add(lane))
    change = Edit.of(lane, Segment { ..lane, distance: 1 })
    expect ann.send(Server.segments.update(id, change)) fails e and e.kind is :forbidden
    expect ann.send(Server.segments.remove(id, Seen.of(lane))) fails e and e.kind is :forbidden
    expect not ann.open_tab("/network/segments/{id}").is_visible("Save segment")
  })
}
