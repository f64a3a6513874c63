import ../helpers/dates { march, shut }
import ./sketches { sketch }

test "days with the same label and distance only share a span if they miss the same sights" {
  route = Route {
    name: "Two tops",
    start: "a",
    chain: ["ab", "bs", "bs", "bt", "bt", "bc"],
    sights: ["s", "t"],
  }

  before = Ground {
    segments: sketch("ab5 bs2 bt2 bc5 bx3 xc3"),
    closures: [
      shut("bs", first: 1, last: 2),
      shut("bt", first: 3, last: 4),
      shut("bt", first: 5, last: 6),
    ],
  }

  after = Ground { ..before, closures: before.closures + [shut("bc", first: 1, last: 6)] }
  spans = of_changes(before, after, route, march(1))
  expect spans.all(it => it.outcome.standing is :cut_short and it.outcome.distance == 15)
  expect spans.map(it => (it.first_day.day, it.outcome.missed_sights.join("")))
    == [(1, "s"), (3, "t")]
}
