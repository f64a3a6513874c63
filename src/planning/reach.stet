// Which junctions can be got to from which others, by any way at all.
import ../../share/walk { Leg, is_unbroken }
import ./shortest { Fence, Paths, Way }

pub spec fn leads(usable: [Leg], way: [Leg], from: Str, to: Str) -> Bool {
  is_unbroken(way, from, to) and every leg in way { usable.has(leg) }
}

pub spec fn are_joined(usable: [Leg], from: Str, to: Str) -> Bool {
  any way: List<Leg> { leads(usable, way, from, to) }
}

pub fn joined_to(usable: List<Leg>, start: Str, among: [Text]) -> List<Text> {
  claim every id: Text {
    result.has(id) == (among.has(id) and are_joined(usable, start, id))
  }

  paths = Paths.of(usable)
  ways = paths.shortest_from(start, Fence {})
  prove every id: Text { ways.has(id) == are_joined(usable, start, id) } by {
    if ways.has(id) { is_joined_if_found(usable, paths, ways, start, id) }
    prove every way: List<Leg> {
      if leads(usable, way, start, id) { paths.lead(way, start, id, Fence {}) }
    }
  }

  among.filter(id => ways.has(id))
}

proof fn is_joined_if_found(
  usable: List<Leg>,
  paths: Paths,
  ways: Map<Text, Way>,
  start: Str,
  finish: Str,
) {
  require every leg: Leg { paths.has(leg) == usable.has(leg) }
  require paths.are_real(ways, start, Fence {}) and ways.has(finish)
  claim are_joined(usable, start, finish)
  decreases ways.get(finish)?.distance else 0

  if ways.get(finish)?.last is some(leg) {
    is_joined_if_found(usable, paths, ways, start, leg.from)
    prove every way: List<Leg> {
      if leads(usable, way, start, leg.from) { are_joined(usable, start, finish) }
    } by {
      any_way_joins(usable, way + [leg], start, finish)
    }
  } else {
    any_way_joins(usable, [], start, finish)
  }
}

pub spec fn is_two_way(usable: [Leg]) -> Bool {
  every leg in usable { usable.has(leg.reversed()) }
}

pub proof fn are_joined_through(usable: List<Leg>, hub: Str, from: Str, to: Str) {
  require is_two_way(usable) and are_joined(usable, hub, from) and are_joined(usable, hub, to)
  claim are_joined(usable, from, to)

  prove every back: List<Leg> {
    every on: List<Leg> {
      if leads(usable, back, hub, from) and leads(usable, on, hub, to) {
        are_joined(usable, from, to)
      }
    }
  } by {
    any_way_joins(usable, back.reversed().map(leg => leg.reversed()) + on, from, to)
  }
}

// A way that a proof has put together may be too long for a List, but not once its loops are cut
// out.
pub proof fn any_way_joins(usable: [Leg], way: [Leg], from: Str, to: Str) {
  require usable.size <= Size.max_items() and leads(usable, way, from, to)
  claim are_joined(usable, from, to)

  if way.all_distinct(leg => leg) {
    pigeonhole(way, leg => leg, usable)
    is_a_way(usable, way, from, to)
  } else {
    prove every later in 0..way.size {
      every earlier in 0..later {
        if way[earlier] == way[later] { are_joined(usable, from, to) }
      }
    } by {
      any_way_joins(usable, way[..earlier] + way[later..], from, to)
    }
  }
}

proof fn is_a_way(usable: [Leg], way: [Leg], from: Str, to: Str) {
  require way.size <= Size.max_items() and leads(usable, way, from, to)
  claim are_joined(usable, from, to)
}
