import test_tabs { css }
import server/scenarios { anonymous }
import ./account { joined, signed_in }
import ./helpers/reads { atlas }
import ./helpers/tabs { pick_spot }
import ./main { play }

with scenarios

test "an editor adds, edits and removes a junction" with test_tabs {
  play(() => {
    tab = signed_in("admin").open_tab("/network")
    tab.click("Add a junction")
    tab.type("Name", "Ford")
    tab.type("Height in meters", "12000")
    tab.click("Save junction")
    expect tab.is_visible("Enter whole meters, from -500 to 9,000.")
    tab.type("Height in meters", "1200")
    tab.click("Save junction")
    expect tab.texts(css("tbody td")).has("1,200 m")

    tab.click("Edit Ford")
    tab.type("Name", "Old Ford")
    tab.click("Save junction")
    tab.click("Remove Old Ford")
    tab.click("Remove")
    expect tab.is_visible("There are no junctions yet.")
  })
}

test "two junctions can't share a name, however it's typed" {
  play(() => {
    editor = signed_in("admin")
    _ = editor.send(Server.junctions.add(Junction { name: "Ford", height: 100 }))
    expect editor.send(Server.junctions.add(Junction { name: " FORD", height: 5 })) fails e
      and e.message == "There's already a junction called Ford."
  })
}

test "a junction isn't changed or removed from a screen that's out of date" {
  play(() => {
    (editor, ford) = (signed_in("admin"), Junction { name: "Ford", height: 100 })
    id = editor.send(Server.junctions.add(ford))
    raise = Server.junctions.update(id, Edit.of(ford, Junction { ..ford, height: 110 }))
    _ = editor.send(raise)
    rename = Server.junctions.update(id, Edit.of(ford, Junction { ..ford, name: "Weir" }))
    expect editor.send(rename) fails e and e.code == "changed_elsewhere"
    expect editor.send(Server.junctions.remove(id, Seen.of(ford))) fails e
      and e.code == "changed_elsewhere"
  })
}

test "anyone can read the junctions, and only an editor can add one" with test_tabs {
  play(() => {
    adding = Server.junctions.add(Junction { name: "Ford", height: 100 })
    ann = joined("ann")
    expect ann.send(adding) fails e and e.kind is :forbidden
    expect anonymous().send(adding) fails e and e.kind is :signed_out
    _ = signed_in("admin").send(adding)
    expect atlas().junctions.size == 1
    tab = ann.open_tab("/network?show=junctions")
    expect tab.is_visible("Ford") and not tab.is_visible("Edit Ford")
    expect not tab.is_visible("Add a junction")
  })
}

test "a click on the map puts the junction there" with test_tabs {
  play(() => {
    editor = signed_in("admin")
    tab = editor.open_tab("/network")
    tab.click("Add a junction")
    tab.type("Name", "Ford")
    tab.type("Height in meters", "100")
    pick_spot(tab)
    tab.click("Save junction")

    // The picture is 1,140 by 710 with its margins, and a pixel is about two of those units.
    saved = atlas().junctions.values()[0]
    expect (saved.x - 215).abs() <= 3 and (saved.y - 497).abs() <= 3
  })
}
