import ./sketches { both_ways, sketch, spelled }

test "the shortest way is by distance, and not by the number of legs" {
  ways = Paths.of(both_ways(sketch("ad10 ab2 cb2 cd2 xy1"))).shortest_from("a", Fence {})
  expect spelled(legs_to("d", ways)) == "abcd" and ways.get("d")?.distance == 6
  expect ways.get("a")?.distance == 0
  expect not ways.has("x")
}

test "a search keeps off what's fenced" {
  paths = Paths.of(both_ways(sketch("ad10 ab2 bd2")))
  fence = each(Fence { segments: Set.of([Text("bd")]) }, Fence { junctions: Set.of([Text("b")]) })
  expect spelled(legs_to("d", paths.shortest_from("a", fence))) == "ad"
}
