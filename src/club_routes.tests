import server/scenarios
import ../share/trail { Junction, Segment }
import ./account { joined, signed_in }
import ./junctions
import ./main { play }
import ./segments { unsaved_lane }

with scenarios

test "a route is refused if it has a gap, or is graded below one of its segments" {
  play(() => {
    editor = signed_in("admin")
    lane = Segment { ..unsaved_lane(editor), grade: :moderate }
    stroll = Route {
      name: "Stroll",
      start: lane.from,
      chain: [editor.send(Server.segments.add(lane))],
    }

    expect editor.send(Server.club_routes.add(stroll)) fails e
      and e.message == "Lane is moderate, so the route can't be graded easy."

    elsewhere = editor.send(Server.junctions.add(Junction { name: "Inn", height: 90 }))
    expect editor.send(Server.club_routes.add(Route { ..stroll, start: elsewhere })) fails e
      and e.message.starts_with("Those segments don't join up.")

    sound = Server.club_routes.add(Route { ..stroll, grade: :hard })
    expect joined("ann").send(sound) fails e and e.kind is :forbidden
    _ = editor.send(sound)
  })
}

test "a segment can't be moved, regraded or removed from under a route" {
  play(() => {
    editor = signed_in("admin")
    lane = unsaved_lane(editor)
    id = editor.send(Server.segments.add(lane))
    stroll = Route { name: "Stroll", start: lane.from, chain: [id, id] }
    stroll_id = editor.send(Server.club_routes.add(stroll))
    inn = editor.send(Server.junctions.add(Junction { name: "Inn", height: 90 }))

    expect editor.send(Server.segments.update(id, Edit.of(lane, Segment {
      ..lane,
      from: inn,
    }))) fails e and e.message == "Moving this segment would leave a gap in Stroll."

    expect editor.send(Server.segments.update(id, Edit.of(lane, Segment {
      ..lane,
      grade: :hard,
    }))) fails e
      and e.message == "Stroll uses this segment, and is graded easy. Raise its grade first."
    expect editor.send(Server.segments.remove(id, Seen.of(lane))) fails e
      and e.message == "First take Lane out of the routes that use it: Stroll."

    editor.send(Server.club_routes.remove(stroll_id, Seen.of(stroll)))
    editor.send(Server.segments.remove(id, Seen.of(lane)))
  })
}
