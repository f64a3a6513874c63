import ./sketches { both_ways, sketch, spelled }

test "the shortest way is by distance, and not by the number of legs" {
  paths = Paths.of(both_ways(sketch("ad10 ab2 cb2 cd2 xy1")))
  ways = paths.shortest_from("a", Fence {})
  expect spelled(paths.legs_of(ways, "a", "d", proof_only(Fence {}))) == "abcd"
    and ways.get("d")?.distance == 6
  expect ways.get("a")?.distance == 0
  expect not ways.has("x")
}

test "a search keeps off what's fenced" {
  paths = Paths.of(both_ways(sketch("ad10 ab2 bd2")))
  fence = each(Fence { segments: Set.of([Text("bd")]) }, Fence { junctions: Set.of([Text("b")]) })
  expect spelled(paths.legs_of(paths.shortest_from("a", fence), "a", "d", proof_only(fence)))
    == "ad"
}
