import ../../share/closure { SegmentId }
import ./sketches { sketch }

fn march(day: Int) -> Date { Date.of(2027, 3, day) else panic("no such day") }

fn shut(id: Str, first: Int, last: Int) -> Closure {
  Closure {
    segment: SegmentId(id),
    first_day: march(first),
    last_day: march(last),
    reason: "Flood",
  }
}

test "days with the same label and distance only share a span if they miss the same sights" {
  route = Route {
    name: "Two tops",
    start: "a",
    chain: ["ab", "bs", "bs", "bt", "bt", "bc"],
    sights: ["s", "t"],
  }

  before = Ground {
    segments: sketch("ab5 bs2 bt2 bc5 bx3 xc3"),
    closures: [shut("bs", 1, 2), shut("bt", 3, 4), shut("bt", 5, 6)],
  }

  after = Ground { ..before, closures: before.closures + [shut("bc", 1, 6)] }
  spans = of_changes(before, after, route, march(1))
  expect spans.all(it => it.outcome.standing is :cut_short and it.outcome.distance == 15)
  expect spans.map(it => (it.first_day.day, it.outcome.missed_sights.join("")))
    == [(1, "s"), (3, "t")]
}
