// A walk is a list of legs, and a leg is a segment taken in one direction.
import ./trail { Distance, Grade, Rise, Segment }

pub data Leg {
  segment: Text,
  is_backward: Bool,  // Whether it goes from the segment's `to` to its `from`.
  from: Text,
  to: Text,
  distance: Distance,
  climb: Rise,
  descent: Rise,
  grade: Grade,
  is_detour: Bool = false,
}

pub fn Leg.along(id: Str, segment: Segment) -> Leg {
  Leg {
    segment: id,
    is_backward: false,
    from: segment.from,
    to: segment.to,
    distance: segment.distance,
    climb: segment.climb,
    descent: segment.descent,
    grade: segment.grade,
  }
}

pub fn Leg.reversed(self) -> Leg {
  Leg {
    ..self,
    is_backward: not @is_backward,
    from: @to,
    to: @from,
    climb: @descent,
    descent: @climb,
  }
}

// Whether the leg has the junctions and the figures that the editor entered for its segment.
pub spec fn Leg.is_true_to(self, segments: Map<Text, Segment>) -> Bool {
  saved = segments.get(@segment) else return false
  @distance == saved.distance
    and @grade == saved.grade
    and if @is_backward {
      @from == saved.to
        and @to == saved.from
        and @climb == saved.descent
        and @descent == saved.climb
    } else {
      @from == saved.from
        and @to == saved.to
        and @climb == saved.climb
        and @descent == saved.descent
    }
}

// Whether the legs lead from `start` to `finish`, with each one beginning where the last one ended.
pub spec fn is_unbroken(legs: [Leg], start: Str, finish: Str) -> Bool {
  if legs.size == 0 { return start == finish }
  legs[0].from == start
    and legs[legs.size - 1].to == finish
    and every i in 1..legs.size { legs[i - 1].to == legs[i].from }
}

pub fn passes(legs: [Leg], junction: Str) -> Bool {
  legs.any(leg => leg.from == junction or leg.to == junction)
}

pub data Totals { distance: Int, climb: Int, descent: Int }

pub fn totals(legs: [Leg]) -> Totals {
  Totals {
    distance: legs.sum(leg => leg.distance),
    climb: legs.sum(leg => leg.climb),
    descent: legs.sum(leg => leg.descent),
  }
}

// The same walk from its other end.
pub fn reversed(legs: [Leg]) -> List<Leg> {
  claim result.size == legs.size
  claim every i in 0..legs.size { result[i] == legs[legs.size - 1 - i].reversed() }
  claim totals(result).distance == totals(legs).distance
  claim totals(result).climb == totals(legs).descent
  claim totals(result).descent == totals(legs).climb

  legs.reversed().map(leg => leg.reversed())
}

// Naismith's rule, for a steady walker with no stops: 4 km an hour, and an hour more for each 600 m
// of climb. It's rounded up to five minutes.
pub fn Totals.minutes(self) -> Int { (@distance * 3 + @climb * 20).ceil_div(1_000) * 5 }

// `legs` are walked in place of those that it `replaces`. If there are none, those are just left
// out.
pub data Detour { legs: List<Leg>, replaces: List<Leg> }

// In meters. It's negative if the detour is shorter than what it replaces.
pub fn Detour.added(self) -> Int { totals(@legs).distance - totals(@replaces).distance }

// Whether the part that it replaces comes back to a junction, as from a summit or round a loop.
pub fn Detour.skips_a_loop(self) -> Bool {
  claim result == comes_back(@replaces)

  for last, leg in @replaces {
    if @replaces[..last + 1].any(earlier => earlier.from == leg.to) { return true }
  }

  false
}

spec fn comes_back(legs: [Leg]) -> Bool {
  any last in 0..legs.size {
    any first in 0..=last { legs[first].from == legs[last].to }
  }
}

spec fn Detour.exact_added(self) -> Int {
  @legs.sum(leg => leg.distance) - @replaces.sum(leg => leg.distance)
}

spec fn Detour.counts_as(self, other: Detour) -> Bool {
  @exact_added() == other.exact_added() and comes_back(@replaces) == comes_back(other.replaces)
}

fn Detour.reversed(self) -> Detour {
  claim result.counts_as(self)

  Detour { legs: reversed(@legs), replaces: reversed(@replaces) }
}

// A route as it can be walked on one day. `legs` is the whole walk, including its detours.
// `sights` are all of the route's, whether or not it gets to them.
pub data Plan { legs: List<Leg>, detours: List<Detour>, sights: List<Text> = [] }

pub fn Plan.missed_sights(self) -> List<Text> {
  claim every id: Text {
    result.has(id) == (@sights.has(id) and not passes(@legs, id))
  }

  @sights.filter(sight => not passes(@legs, sight))
}

// Reversing mirrors the plan, and doesn't search again. Otherwise, of two detours that tie, each
// direction could get a different one, and their climb and descent wouldn't swap.
pub fn Plan.reversed(self) -> Plan {
  claim standing(result) == standing(self)

  detours = @detours.reversed().map(detour => detour.reversed())
  proof mirrored_detours_count_the_same(@detours, detours)
  Plan { legs: reversed(@legs), detours, sights: @sights.reversed() }
}

proof fn mirrored_detours_count_the_same(there: [Detour], back: [Detour]) {
  require there.size == back.size
  require every i in 0..back.size { back[i].counts_as(there[there.size - 1 - i]) }
  claim back.sum(it => it.exact_added()) == there.sum(it => it.exact_added())
  claim (any it in back { comes_back(it.replaces) }) == any it in there { comes_back(it.replaces) }

  if back.size > 0 {
    mirrored_detours_count_the_same(there[1..], back[..back.size - 1])
  }
}

pub table Standing | label: Str {
  open             | "Open"
  detoured         | "Detour"
  cut_short        | "Cut short"
  closed           | "Closed"
}

// Calling it a detour would mislead if a sight, a summit or a loop is left out, or a quarter of the
// route's distance is lost.
pub fn standing(offer: Plan?) -> Standing {
  claim (result is :closed) == (offer is none)
  claim (result is :open) == (offer is some(plan) and plan.detours.is_empty())
  claim if offer is some(plan) and not plan.detours.is_empty() {
    spec walked = plan.legs.sum(leg => leg.distance)
    spec lost = -plan.detours.sum(it => it.exact_added())
    (result is :cut_short)
      == (lost * 4 >= walked + lost
        or (any it in plan.detours { comes_back(it.replaces) })
        or any sight in plan.sights { not passes(plan.legs, sight) })
  }

  plan = offer else return :closed
  if plan.detours.is_empty() { return :open }
  walked = totals(plan.legs).distance
  usual = walked - plan.detours.sum(detour => detour.added())
  is_short = walked * 4 <= usual * 3
    or plan.detours.any(detour => detour.skips_a_loop())
    or not plan.missed_sights().is_empty()
  if is_short { :cut_short } else { :detoured }
}
