// Puts a split segment's two parts into the routes, in its place.
import calls
import server/store
import ../share/route { Chain, Route, follow, goes_along, most_segments }
import ../share/trail { Segment }
import ../share/walk { Leg, is_unbroken }
import ./state { SegmentIndexes, State }

// The segment that's split, and its parts as they're walked from its `from`.
pub data Cut { id: Text, first: Leg, second: Leg }

// The parts have been saved, and the whole hasn't yet been removed.
pub fn move_routes(edit db: State, cut: Cut) {
  proved require cut.fits(db.segments)
  claim identical(db, State { ..old db, routes: db.routes })
  claim if succeeds {
    every key: Text {
      cut.carries(db.segments, (old db).routes.row(key), db.routes.row(key))
    }
  }

  rows = db.routes.all_with_key(it => it.segment, cut.id).to_list()
  spec before = db
  for done, (key, route) in rows {
    invariant identical(db, State { ..before, routes: db.routes })
    invariant every i in 0..done {
      cut.carries(before.segments, before.routes.row(rows[i].0), db.routes.row(rows[i].0))
    }

    invariant every other: Text {
      db.routes.row(other) == before.routes.row(other) or any i in 0..done { rows[i].0 == other }
    }

    db.routes.put(key, rerouted(db, route, cut))
  }
}

fn rerouted(db: State, route: Route, cut: Cut) -> Route {
  proved require cut.fits(db.segments)
  claim if succeeds { cut.carries(db.segments, route, result) }

  segments = db.segments_in(route.chain)
  usual = follow(route.start, route.chain, segments) else panic("a saved route is unbroken")
  prove every legs: List<Leg> {
    if is_usual_walk(legs, route, db.segments) {
      goes_along(legs, route.start, route.chain, segments)
    }
  }

  prove is_usual_walk(usual, route, db.segments)
  legs = cut.through_parts(usual)
  chain = Chain.of(legs.map(leg => Text(leg.segment))) else fail calls.invalid(
    "This would take {route.name} over {most_segments} segments. Shorten that route first."
  )
  prove is_usual_walk(legs, Route { ..route, chain }, db.segments)
  prove ends_alike(legs, usual)
  Route { ..route, chain }
}

// A route may take the segment more than once, and from either end.
fn Cut.through_parts(self, legs: [Leg]) -> List<Leg> {
  proved require legs.size > 0 and is_unbroken(legs, legs[0].from, legs[legs.size - 1].to)
  proved require every leg in legs { leg.segment != @id or @makes_up(leg) }
  claim adds_up_alike(result, legs)
  claim result.size > 0 and is_unbroken(result, legs[0].from, legs[legs.size - 1].to)
  claim every leg in result { @is_a_part(leg) or (legs.has(leg) and leg.segment != @id) }

  var found = List<Leg>()
  for done, leg in legs {
    invariant found.sum(it => it.distance) == legs[..done].sum(it => it.distance)
    invariant found.sum(it => it.climb) == legs[..done].sum(it => it.climb)
    invariant found.sum(it => it.descent) == legs[..done].sum(it => it.descent)
    invariant (found.size == 0) == (done == 0)
    invariant done == 0 or is_unbroken(found, legs[0].from, legs[done - 1].to)
    invariant every it in found { @is_a_part(it) or (legs.has(it) and it.segment != @id) }

    if leg.segment != @id {
      found.push(leg)
    } else if leg.is_backward {
      found.push(@second.reversed())
      found.push(@first.reversed())
    } else {
      found.push(@first)
      found.push(@second)
    }
  }

  found
}

// ## What a route keeps

type Segments = store.Table<Text, Segment, store.InMemory, SegmentIndexes>

spec fn is_saved(leg: Leg, segments: Segments) -> Bool {
  segments.row(leg.segment) is some(saved)
    and (leg == Leg.along(leg.segment, saved) or leg == Leg.along(leg.segment, saved).reversed())
}

// Whether the legs are the route's own, from its start.
pub spec fn is_usual_walk(legs: [Leg], route: Route, segments: Segments) -> Bool {
  legs.size == route.chain.size
    and is_unbroken(legs, route.start, legs[legs.size - 1].to)
    and every i in 0..legs.size {
      legs[i].segment == route.chain[i] and is_saved(legs[i], segments)
    }
}

pub spec fn ends_alike(one: [Leg], other: [Leg]) -> Bool {
  one.last()?.to == other.last()?.to and adds_up_alike(one, other)
}

spec fn adds_up_alike(one: [Leg], other: [Leg]) -> Bool {
  one.sum(leg => leg.distance) == other.sum(leg => leg.distance)
    and one.sum(leg => leg.climb) == other.sum(leg => leg.climb)
    and one.sum(leg => leg.descent) == other.sum(leg => leg.descent)
}

spec fn Cut.is_a_part(self, leg: Leg) -> Bool {
  leg == @first or leg == @second or leg == @first.reversed() or leg == @second.reversed()
}

spec fn Cut.makes_up(self, leg: Leg) -> Bool {
  whole = if leg.is_backward { leg.reversed() } else { leg }
  @first.from == whole.from
    and @first.to == @second.from
    and @second.to == whole.to
    and @first.distance + @second.distance == whole.distance
    and @first.climb + @second.climb == whole.climb
    and @first.descent + @second.descent == whole.descent
}

pub spec fn Cut.fits(self, segments: Segments) -> Bool {
  segments.row(@id) is some(whole)
    and @makes_up(Leg.along(@id, whole))
    and is_saved(@first, segments)
    and @first.segment != @id
    and is_saved(@second, segments)
    and @second.segment != @id
}

// Only its chain may differ, and that does without the whole.
pub spec fn Cut.carries(self, segments: Segments, was: Route?, now: Route?) -> Bool {
  one = was else return now is none
  other = now else return false
  other == Route { ..one, chain: other.chain }
    and not other.chain.has(@id)
    and every legs: List<Leg> {
      if is_usual_walk(legs, one, segments) {
        any new: List<Leg> {
          is_usual_walk(new, other, segments) and ends_alike(new, legs)
        }
      }
    }
}
