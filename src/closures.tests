import server/scenarios { anonymous, wait }
import ./account { joined }
import ./main { play, play_in_zone }
import ./network
import ./sample { editor_of_sample, march }
import ./segments

with scenarios

fn listed() -> List<Text> {
  anonymous().send(Server.closures.board()).notices.map(notice => Text(notice.segment_name))
}

test "a closure is listed until its last day has ended in the club's time zone" {
  // It's 21:00 there, so the 5th ends four days and three hours from now.
  play_in_zone("NZST-12", () => {
    _ = editor_of_sample()
    wait(98h)
    expect listed() == ["Mill Bridge", "Beech Wood", "Eagle Edge"]
    wait(1h)
    expect listed() == ["Mill Bridge", "Eagle Edge"]
  })
}

test "a new closure may end today, but not before" {
  play(() => {
    editor = editor_of_sample()
    flood = Closure {
      segment: "mill-lane",
      first_day: march(1),
      last_day: march(1),
      reason: "Flood",
    }

    editor.send(Server.closures.add(flood))
    wait(24h)
    expect editor.send(Server.closures.add(flood)) fails e
      and e.message == "That day has already passed."
  })
}

test "a member can't add, change or lift a closure" {
  play(() => {
    _ = editor_of_sample()
    ann = joined("ann")
    Notice { id, closure, .. } = ann.send(Server.closures.board()).notices[0]
    later = Closure { ..closure, first_day: march(20) }
    expect ann.send(Server.closures.add(later)) fails e and e.kind is :forbidden
    expect ann.send(Server.closures.update(id, Edit.of(closure, later))) fails e
      and e.kind is :forbidden
    expect ann.send(Server.closures.lift(id, Seen.of(closure))) fails e and e.kind is :forbidden
  })
}

test "a closure isn't lifted by an editor who hasn't seen that it was changed" {
  play(() => {
    editor = editor_of_sample()
    Notice { id, closure, .. } = editor.send(Server.closures.board()).notices[1]
    _ = editor.send(Server.closures.update(id, Edit.of(closure, Closure {
      ..closure,
      last_day: none,
    })))

    expect editor.send(Server.closures.lift(id, Seen.of(closure))) fails e
      and e.code == "changed_elsewhere"
  })
}

test "removing a segment removes its closures" {
  play(() => {
    editor = editor_of_sample()
    editor.send(Server.closures.add(Closure {
      segment: "mill-gorge",
      first_day: march(1),
      reason: "Ice",
    }))

    gorge = editor.send(Server.network.atlas()).segments.get("mill-gorge")
      else panic("it's in the sample")
    editor.send(Server.segments.remove("mill-gorge", Seen.of(gorge)))
    expect not listed().has("Mill Gorge")
  })
}
