// Where a detour may go, and what it costs. NOTES.md has both rules in words.
//
// A position on a route counts the legs before it, so 0 is the start and `route.size` is the
// finish.
import ../../share/walk { Leg, is_unbroken, reversed, totals }
import ./shortest { Fence }

// A route on one day. `usable` has the legs that are open and within its grade.
pub data Course { route: List<Leg>, closed: Set<Text>, usable: List<Leg> } where route.size > 0

pub fn Course.junction_at(self, position: Size) -> Str {
  require position <= @route.size

  if position < @route.size { @route[position].from } else { @route[position - 1].to }
}

// With no legs, it's a cut: the route comes back to the same junction, and what's between is left
// out.
pub data Bypass { leave: Size, rejoin: Size, legs: List<Leg> } where leave < rejoin

// ## Where it may go
// None of this looks at the closures. So whatever way round is allowed on one day is allowed on any
// other day that its own paths are open.

pub spec fn Course.allows(self, bypass: Bypass) -> Bool {
  if bypass.rejoin > @route.size { return false }
  (from, to) = (@junction_at(bypass.leave), @junction_at(bypass.rejoin))
  is_unbroken(bypass.legs, from, to)
    and (from != to or bypass.legs.is_empty())
    and every leg in bypass.legs {
      @usable.has(leg) and @fence(bypass.leave, bypass.rejoin).lets_through(leg)
    }
}

// The rest of the route, which a detour keeps off.
pub fn Course.fence(self, leave: Size, rejoin: Size) -> Fence {
  require leave < rejoin <= @route.size

  rest = onward(reversed(@route[..leave]), @junction_at(rejoin))
    + onward(@route[rejoin..], @junction_at(leave))
  var segments = Set.of(rest.map(leg => Text(leg.segment)))
  var junctions = Set.of(rest.map(leg => Text(leg.to)))
  for replaced in @route[leave..rejoin] {
    segments.swap_remove(replaced.segment)
    junctions.swap_remove(replaced.from)
    junctions.swap_remove(replaced.to)
  }

  if leave > 0 { segments.add(@route[leave - 1].segment) }
  if rejoin < @route.size { segments.add(@route[rejoin].segment) }
  Fence { segments, junctions }
}

// The part of the fence that's the same wherever a detour rejoins.
pub fn Course.fence_behind(self, leave: Size) -> Fence {
  require leave <= @route.size

  var fence = Fence {}
  if leave > 0 { fence.segments.add(@route[leave - 1].segment) }
  fence
}

// `legs` follow the route away from one end of a detour, and count until they get to its `far_end`.
// A loop from that first end doesn't count, since crossing the loop may be the only way to its
// start. A trip there and back isn't a loop.
fn onward(legs: [Leg], far_end: Str) -> List<Leg> {
  counted = legs[..(legs.find_where(leg => leg.to == far_end).map(at => at + 1) else legs.size)]
  back = counted.find_where(leg => leg.to == counted[0].from) else return counted
  if counted[back].segment == counted[0].segment { counted } else { counted[back + 1..] }
}

// ## What it costs

// These are compared in order. `left_out` counts the stops that are lost with a summit or a loop,
// which makes that a last resort. `meters` is the detours' own distance, which is `walked`, plus
// the open route that they miss.
pub data Cost { left_out: Int = 0, meters: Int = 0, walked: Int = 0, detours: Int = 0 }

pub Cost is Ordered

// The first position at which the route, from `leave` on, is back at a junction that it has passed.
// It's past the finish if there's none.
pub fn Course.first_return(self, leave: Size) -> Int {
  require leave <= @route.size

  var passed = Set<Text>()
  for position in leave..=@route.size {
    if passed.has(@junction_at(position)) { return position }
    passed.add(@junction_at(position))
  }

  @route.size + 1
}

// A cut makes one stop of its two ends, and so loses one more than a detour does.
pub fn Course.left_out(self, leave: Size, rejoin: Size, first_return: Int) -> Int {
  require leave < rejoin <= @route.size

  if @junction_at(leave) == @junction_at(rejoin) { return rejoin - leave }
  if first_return <= rejoin { rejoin - leave - 1 } else { 0 }
}

pub fn Course.open_meters(self, leg: Leg) -> Int {
  if @closed.has(leg.segment) { 0 } else { leg.distance }
}
