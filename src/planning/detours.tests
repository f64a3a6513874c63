import ./sketches { both_ways, sketch, spelled }

// Walks `junctions`, such as "abc", with the segments in `closed` shut, and spells the result.
fn walked(network: Str, junctions: Str, closed: Str) -> Text {
  (all_legs, shut) = (both_ways(sketch(network)), Set.of(closed.words().list().map(id => Text(id))))
  var legs = List<Leg>()
  for i in 1..junctions.size {
    step = junctions[i - 1..i + 1]
    legs.push(all_legs.first_where(leg => leg.from + leg.to == step) else panic("no {step}"))
  }

  usable = all_legs.filter(leg => not shut.has(leg.segment))
  plan = avoiding(Course { route: legs, closed: shut, usable }) else return "closed"
  spelled(plan.legs)
}

test "the shortest of the ways round is taken" {
  expect walked("ab5 bc5 cd5 bx4 xc4 by3 yc4", "abcd", "") == "abcd"
  expect walked("ab5 bc5 cd5 bx4 xc4 by3 yc4", "abcd", "bc") == "abycd"
  expect walked("ab5 bc5 cd5 bx4 xc4 by3 yc4", "abcd", "bc yc") == "abxcd"
  expect walked("ab5 bc5 cd5 bx4 xc4 by3 yc4", "abcd", "bc yc bx") == "closed"
}

test "a detour turns off sooner or rejoins later, and doesn't double back" {
  expect walked("ab5 bc5 cd5 ax4 xd4", "abcd", "bc") == "axd"
  expect walked("ab5 bc5 cd5 bx4 xd4", "abcd", "bc") == "abxd"
}

test "a detour rejoins the route where it first meets it, and doesn't go past to come back" {
  expect walked("cd7 da18 ab6 ca10 bd2", "cdab", "cd") == "cab"
  expect walked("cd700 da1800 ab600 ca1000 bd200", "cdab", "cd") == "cab"
  expect walked("cd7 da18 ab6 ca10 bd2", "badc", "cd") == "bac"
  expect walked("cd7 da18 ab6 ca10 bd2", "cdabadc", "cd") == "cabac"
  expect walked("ab1 bc1 cd1 de1 ae1 bd1", "abcde", "ab") == "ae"
}

test "a detour may borrow a part of the route that it replaces, even backward" {
  expect walked("ab5 bc5 cd5 de5 ef5 ad9 bf9", "abcdef", "ab de") == "adcbf"
}

test "a short cut doesn't win by skipping the open part of the route" {
  expect walked("ab50 bc5 cd50 ad1 bx10 xc10", "abcd", "bc") == "abxcd"
}

test "closures that are apart get a detour each" {
  expect walked("ab5 bc5 cd5 ax3 xb3 cy3 yd3", "abcd", "ab cd") == "axbcyd"
}

test "one detour gets round several closures, if the route between them is of no use" {
  expect walked("ab5 bc5 ax3 xc3", "abc", "ab bc") == "axc"
  expect walked("ab5 bc5 ax3 xb1 xc3", "abc", "ab bc") == "axc"
  expect walked("ab5 bc5 cd5 ax3 xb1 xd9", "abcd", "ab cd") == "axd"
}

test "the rest of a circuit isn't a detour, however short it is" {
  expect walked("ab1 bc1 cd1 da1", "abcda", each("ab", "bc", "cd", "da")) == "closed"
  expect walked("ab1 bc1 cd1 da1 bx20 xc20", "abcda", "bc") == "abxcda"
}

test "a circuit borrows its way home only if there's no other way round" {
  // This is Beech Wood Loop, with Mill Bridge and Willow Bank beside it.
  dale = "ab15 bc17 cd11 da14 dx13 xc9"
  expect walked(dale, "abcda", "bc") == "adxcda"
  expect walked(dale, "abcda", "bc cd") == "adxcxda"
  expect walked(dale, "abcda", each("bc dx", "bc cd dx")) == "closed"
  expect walked(dale, "abcda", "cd") == "abcxda"
}

test "the rest of a circuit isn't a detour, even if it's walked twice" {
  expect walked("ab1 bc1 ca1", "abcabca", each("ab", "bc", "ca")) == "closed"
}

test "a circuit with a summit and no other paths gets there and back by the side that's open" {
  expect walked("ab1 bt1 bc1 cd1 da1", "abtbcda", "ab") == "adcbtbcda"
  expect walked("ab1 bt1 bc1 cd1 da1", "abtbcda", each("bc", "cd", "da")) == "abtba"
}

test "a detour that borrows is the shortest one, and still keeps off the segments beside it" {
  expect walked("ab5 bc5 cd5 da5 dx2 xb2 dy1 yb4", "abcda", "ab") == "adxbcda"
  expect walked("ab5 bc1 cd1 da5 dx9 xb9", "abcda", "ab") == "adxbcda"
}

test "having to borrow for one closure is no reason to borrow for another" {
  // From b, the way by f and e to c is shorter than the way to d, which misses cd.
  expect walked("ab1 bc8 cd9 de5 ef5 fa8 ec3 bf1 bd5", "abcdefa", "bc fa") == "abdefba"
}

test "a route there and back still gets to its summit if it can" {
  expect walked("ab5 bt5 bx4 xt4", "abtba", "bt") == "abxtxba"
  expect walked("ab5 bt5 ax4 xb4", "abtba", "ab") == "axbtbxa"
  expect walked("ab5 bt5 bc5 cd5 cx4 xt4", "abtbcd", "bt") == "abcxtxcd"
  expect walked("ab1 bt1 bc1 ac1 bx9 xc9", "abtbc", "bc") == "abtbxc"
}

test "a part that can't be reached is left out, if the route comes back from it" {
  expect walked("ab5 bt5 ax1 xb1", "abtba", "bt") == "aba"
  expect walked("ab5 bv1 bc5", "abvbc", "bv") == "abc"
  expect walked("ab5 bc5 cd5 db5", "abcdba", "cd") == "aba"
  expect walked("ab5 bt5", "abtba", "ab") == "closed"
}

test "a loop at the end of a closed approach is still walked" {
  expect walked("sa5 ab5 bc5 ca5 sb6", "sabcas", "sa") == "sbcabs"
  expect walked("sa5 ab5 bc5 ca5 sc6", "sabcas", "sa") == "scabcs"
}
