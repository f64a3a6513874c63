import ./sketches { both_ways, sketch, spelled }

test "the shortest way is by distance, and not by the number of legs" {
  ways = Paths.of(both_ways(sketch("ad10 ab2 cb2 cd2 xy1"))).shortest_from("a")
  expect spelled(ways.get("d")?.legs else []) == "abcd" and ways.get("d")?.distance == 6
  expect ways.get("a")?.distance == 0
  expect not ways.has("x")
}
