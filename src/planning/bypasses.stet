// Where a detour may go, and what it costs. NOTES.md has both rules in words.
//
// A position on a route counts the legs before it, so 0 is the start and `route.size` is the
// finish.
import ../../share/route { most_segments }
import ../../share/walk { Leg, is_unbroken, reversed, totals }
import ./shortest { Fence, length }

// A route on one day. `usable` has the legs that are open and within its grade. `sights` are the
// junctions whose stops have to be kept.
pub data Course {
  route: List<Leg>,
  closed: Set<Text>,
  usable: List<Leg>,
  sights: Set<Text> = Set(),
} where 0 < route.size <= most_segments

pub fn Course.junction_at(self, position: Size) -> Str {
  require position <= @route.size

  if position < @route.size { @route[position].from } else { @route[position - 1].to }
}

pub fn Course.is_sight(self, position: Size) -> Bool {
  require position <= @route.size

  @sights.has(@junction_at(position))
}

// With no legs, it's a cut: the route comes back to the same junction, and what's between is left
// out.
pub data Bypass { leave: Size, rejoin: Size, legs: List<Leg> } where leave < rejoin

// ## Where it may go
// None of this looks at the closures. So whatever way round is allowed on one day is allowed on any
// other day that its own paths are open.

pub spec fn Course.allows(self, bypass: Bypass) -> Bool {
  if bypass.rejoin > @route.size { return false }
  (from, to) = (@junction_at(bypass.leave), @junction_at(bypass.rejoin))
  is_unbroken(bypass.legs, from, to)
    and (from != to or bypass.legs.is_empty())
    and @skips_no_sight(bypass.leave, bypass.rejoin)
    and every leg in bypass.legs {
      @usable.has(leg) and @may_take(bypass.leave, bypass.rejoin, leg)
    }
}

pub spec fn Course.skips_no_sight(self, leave: Size, rejoin: Size) -> Bool {
  rejoin <= @route.size and every stop in leave + 1..rejoin { not @is_sight(stop) }
}

// The last position at which a detour from `leave` may rejoin, which is the next sight or the
// finish.
pub fn Course.last_rejoin(self, leave: Size) -> Size {
  require leave < @route.size
  claim leave < result <= @route.size and (result == @route.size or @is_sight(result))
  claim every rejoin in leave + 1..=@route.size {
    (rejoin <= result) == @skips_no_sight(leave, rejoin)
  }

  for stop in leave + 1..@route.size {
    if @is_sight(stop) { return stop }
  }

  @route.size
}

// A detour only takes the segment on either side of it to turn back at a sight.
spec fn Course.may_take(self, leave: Size, rejoin: Size, leg: Leg) -> Bool {
  leave < rejoin <= @route.size
    and (leave == 0 or @is_sight(leave) or leg.segment != @route[leave - 1].segment)
    and (rejoin == @route.size or @is_sight(rejoin) or leg.segment != @route[rejoin].segment)
}

// Whether it crosses or borrows the rest of the route. That's allowed, but it counts in its cost.
pub spec fn Course.borrows(self, bypass: Bypass) -> Bool {
  any leg in bypass.legs {
    not is_off_the_rest(@route, bypass.leave, bypass.rejoin, leg)
  }
}

// Whatever a detour replaces isn't the rest of the route, even if the route comes that way again.
spec fn is_off_the_rest(route: [Leg], leave: Size, rejoin: Size, leg: Leg) -> Bool {
  if not (leave < rejoin <= route.size <= most_segments) { return false }
  (rest, replaced) = (rest_of(route, leave, rejoin), route[leave..rejoin])
  (replaced.any(it => it.segment == leg.segment) or not rest.any(it => it.segment == leg.segment))
    and (replaced.any(it => it.from == leg.to or it.to == leg.to)
      or not rest.any(it => it.to == leg.to))
}

// Whether a search has to keep off the rest of the route, or may cross or borrow it.
pub type Leeway = keeping_off | borrowing

pub spec fn Course.allows_with(self, bypass: Bypass, leeway: Leeway) -> Bool {
  @allows(bypass) and (leeway is :borrowing or not @borrows(bypass))
}

spec fn Course.may_take_with(self, leave: Size, rejoin: Size, leeway: Leeway, leg: Leg) -> Bool {
  @may_take(leave, rejoin, leg)
    and (leeway is :borrowing or is_off_the_rest(@route, leave, rejoin, leg))
}

// Whether the bypasses are allowed and in order, and leave nothing closed from `from` to the
// finish.
pub spec fn Course.gets_round(self, bypasses: [Bypass], from: Int) -> Bool {
  first = bypasses.first() else return @is_open(from, @route.size)
  @allows(first) and @is_open(from, first.leave) and @gets_round(bypasses[1..], first.rejoin)
}

// The walk from `from` to the finish, with the bypasses in place of what they get round.
pub spec fn Course.walk(self, bypasses: [Bypass], from: Int) -> [Leg] {
  first = bypasses.first() else return @stretch(from, @route.size)
  @stretch(from, first.leave) + first.legs + @walk(bypasses[1..], first.rejoin)
}

spec fn Course.stretch(self, from: Int, to: Int) -> [Leg] {
  if 0 <= from <= to <= @route.size { @route[from..to] } else { [] }
}

pub spec fn Course.is_open(self, from: Int, to: Int) -> Bool {
  0 <= from <= to <= @route.size and every i in from..to { not @closed.has(@route[i].segment) }
}

// What a detour has to keep off, in the form that a search takes.
pub fn fence(course: Course, leave: Size, rejoin: Size, leeway: Leeway) -> Fence {
  require leave < rejoin <= course.route.size
  claim every leg: Leg {
    result.lets_through(leg) == course.may_take_with(leave, rejoin, leeway, leg)
  }

  route = course.route
  var found = if leeway is :borrowing {
    Fence {}
  } else {
    fence_round_the_rest(route, leave, rejoin)
  }

  if leave > 0 and not course.is_sight(leave) { found.segments.add(route[leave - 1].segment) }
  if rejoin < route.size and not course.is_sight(rejoin) {
    found.segments.add(route[rejoin].segment)
  }

  found
}

fn fence_round_the_rest(route: [Leg], leave: Size, rejoin: Size) -> Fence {
  require leave < rejoin <= route.size <= most_segments
  claim every leg: Leg {
    result.lets_through(leg) == is_off_the_rest(route, leave, rejoin, leg)
  }

  rest = rest_of(route, leave, rejoin)
  var segments = Set.of(rest.map(leg => Text(leg.segment)))
  var junctions = Set.of(rest.map(leg => Text(leg.to)))
  for done, replaced in route[leave..rejoin] {
    invariant every id: Text {
      segments.has(id)
        == (rest.any(it => it.segment == id)
          and not route[leave..leave + done].any(it => it.segment == id))
    }

    invariant every id: Text {
      junctions.has(id)
        == (rest.any(it => it.to == id)
          and not route[leave..leave + done].any(it => it.from == id or it.to == id))
    }

    segments.swap_remove(replaced.segment)
    junctions.swap_remove(replaced.from)
    junctions.swap_remove(replaced.to)
  }

  Fence { segments, junctions }
}

// A part of the fence that's the same wherever a detour rejoins. It has the stops just behind that
// the route doesn't come to again, which saves most of the searches on a long route.
pub fn fence_behind(course: Course, leave: Size, leeway: Leeway) -> Fence {
  require leave < course.route.size
  claim every rejoin in leave + 1..=course.route.size {
    every leg: Leg {
      if course.may_take_with(leave, rejoin, leeway, leg) { result.lets_through(leg) }
    }
  }

  route = course.route
  var behind = Fence {}
  if leave > 0 and not course.is_sight(leave) { behind.segments.add(route[leave - 1].segment) }
  if leeway is :borrowing { return behind }

  // If the route has been at this junction before, the stops just behind may be on a loop from it.
  // That isn't the rest of the route (see `onward`), so a detour is free to cross them.
  if route[..leave].any(leg => leg.from == route[leave - 1].to) { return behind }

  ahead = Set.of(route[leave..].flat_map(leg => [Text(leg.from), Text(leg.to)]))
  for stop in reverse 0..leave {
    invariant every id: Text {
      behind.segments.has(id)
        == (leave > 0 and not course.is_sight(leave) and id == route[leave - 1].segment)
    }

    invariant every i in stop..leave { not ahead.has(route[i].from) }
    invariant every id: Text {
      if behind.junctions.has(id) {
        not ahead.has(id) and every rejoin in leave + 1..=route.size {
          rest_of(route, leave, rejoin).any(it => it.to == id)
        }
      }
    }

    if ahead.has(route[stop].from) { break }
    prove every rejoin in leave + 1..=route.size {
      rest_of(route, leave, rejoin).any(it => it.to == route[stop].from)
    } by {
      is_in_the_rest(route, leave, rejoin, stop)
    }

    behind.junctions.add(route[stop].from)
  }

  behind
}

proof fn is_in_the_rest(route: [Leg], leave: Size, rejoin: Size, stop: Size) {
  require stop < leave < rejoin <= route.size <= most_segments
  require every i in 0..leave { route[i].from != route[leave - 1].to }
  require every i in stop..leave { route[i].from != route[rejoin - 1].to }
  claim rest_of(route, leave, rejoin).any(it => it.to == route[stop].from)
}

// Each leg leads away from the detour.
fn rest_of(route: [Leg], leave: Size, rejoin: Size) -> List<Leg> {
  require leave < rejoin <= route.size <= most_segments

  onward(reversed(route[..leave]), route[rejoin - 1].to)
    + onward(route[rejoin..], route[leave].from)
}

// `legs` follow the route away from one end of a detour, and count until they get to its `far_end`.
// A loop from that first end doesn't count, since crossing the loop may be the only way to its
// start. A trip there and back isn't a loop.
fn onward(legs: [Leg], far_end: Str) -> List<Leg> {
  claim result.size <= legs.size
  claim if every i in 0..legs.size {
    legs[i].to != legs[0].from and (legs[i].to != far_end or i == legs.size - 1)
  } {
    result == legs
  }

  counted = legs[..(legs.find_where(leg => leg.to == far_end).map(at => at + 1) else legs.size)]
  back = counted.find_where(leg => leg.to == counted[0].from) else return counted
  if counted[back].segment == counted[0].segment { counted } else { counted[back + 1..] }
}

// On a line or a plain circuit, the rest of the route is all of it. So a detour that doesn't
// borrow never gets to a stop that's before it leaves or after it rejoins, apart from a circuit's
// start if that's its own end.
pub proof fn keeps_off_other_stops(course: Course, bypass: Bypass, stop: Size) {
  spec size = course.route.size

  require is_unbroken(course.route, course.junction_at(0), course.junction_at(size))
  require every later in 0..=size {
    every earlier in 0..later {
      course.junction_at(earlier) != course.junction_at(later) or (earlier == 0 and later == size)
    }
  }

  require course.allows(bypass) and not course.borrows(bypass)
  require stop <= size and (stop < bypass.leave or bypass.rejoin < stop)

  claim every leg in bypass.legs {
    if leg.to == course.junction_at(stop) {
      leg.to == course.junction_at(bypass.leave) or leg.to == course.junction_at(bypass.rejoin)
    }
  }
}

// ## What it costs

// These are compared in order. `left_out` counts the stops that are lost with a summit or a loop,
// which makes that a last resort, and `borrowing` counts the detours that cross or borrow. `meters`
// is the detours' own distance, which is `walked`, plus the open route that they miss.
pub data Cost {
  left_out: Int = 0,
  borrowing: Int = 0,
  meters: Int = 0,
  walked: Int = 0,
  detours: Int = 0,
}

pub Cost is Ordered

// A cost as the proofs work it out, with no limit on its numbers.
pub spec data Price { left_out: Int, borrowing: Int, meters: Int, walked: Int, detours: Int }

pub spec fn Cost.price(self) -> Price {
  Price {
    left_out: @left_out,
    borrowing: @borrowing,
    meters: @meters,
    walked: @walked,
    detours: @detours,
  }
}

pub spec fn Price.is_at_most(self, other: Price) -> Bool {
  (@left_out, @borrowing, @meters, @walked, @detours)
    <= (other.left_out, other.borrowing, other.meters, other.walked, other.detours)
}

pub spec fn Course.price(self, bypasses: [Bypass]) -> Price {
  claim result.left_out >= 0 and result.borrowing >= 0
  claim result.meters >= 0 and result.walked >= 0 and result.detours >= 0

  first = bypasses.first()
    else return Price { left_out: 0, borrowing: 0, meters: 0, walked: 0, detours: 0 }
  @price_with(first, @price(bypasses[1..]))
}

pub spec fn Course.price_with(self, bypass: Bypass, rest: Price) -> Price {
  Price {
    left_out: rest.left_out + @stops_lost(bypass.leave, bypass.rejoin),
    borrowing: rest.borrowing + (if @borrows(bypass) { 1 } else { 0 }),
    meters: rest.meters + length(bypass.legs) + @missed_meters(bypass.leave, bypass.rejoin),
    walked: rest.walked + length(bypass.legs),
    detours: rest.detours + 1,
  }
}

pub spec fn Course.missed_meters(self, leave: Size, rejoin: Size) -> Int {
  if not (leave <= rejoin <= @route.size) { return 0 }
  @route[leave..rejoin].sum(leg => if @closed.has(leg.segment) { 0 } else { leg.distance })
}

pub spec fn Course.stops_lost(self, leave: Size, rejoin: Size) -> Int {
  if not (leave < rejoin <= @route.size) { return 0 }
  if @junction_at(leave) == @junction_at(rejoin) { return rejoin - leave }
  if @comes_back(leave, rejoin) { rejoin - leave - 1 } else { 0 }
}

pub spec fn Course.comes_back(self, from: Size, to: Size) -> Bool {
  to <= @route.size and any later in from..=to {
    any earlier in from..later { @junction_at(earlier) == @junction_at(later) }
  }
}

// The first position at which the route, from `leave` on, is back at a junction that it has passed.
// It's past the finish if there's none.
pub fn Course.first_return(self, leave: Size) -> Int {
  require leave <= @route.size
  claim every to in leave..=@route.size { (result <= to) == @comes_back(leave, to) }

  var passed = Set<Text>()
  for position in leave..=@route.size {
    invariant every junction: Text {
      passed.has(junction) == any i in leave..position { @junction_at(i) == junction }
    }

    if passed.has(@junction_at(position)) { return position }
    passed.add(@junction_at(position))
  }

  @route.size + 1
}

// A cut makes one stop of its two ends, and so loses one more than a detour does.
pub fn Course.left_out(self, leave: Size, rejoin: Size, first_return: Int) -> Int {
  require leave < rejoin <= @route.size

  if @junction_at(leave) == @junction_at(rejoin) { return rejoin - leave }
  if first_return <= rejoin { rejoin - leave - 1 } else { 0 }
}

pub fn Course.open_meters(self, leg: Leg) -> Int {
  if @closed.has(leg.segment) { 0 } else { leg.distance }
}
