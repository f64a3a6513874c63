// The days on which a change to the closures would change a route's walk. There's no end to the
// days, but a walk stays the same until some closure begins or ends, so only those are planned.
import time { Date }
import ../../share/closure { Closure }
import ../../share/route { Route }
import ../../share/walk { Plan, Standing, totals }
import ./offers { Ground }

// `distance` is the whole walk's, and is none if the route is closed. `missed_sights` are ids, so
// that renaming a junction needs no new forecast.
pub data Outcome { standing: Standing, distance: Int?, missed_sights: List<Text> }

spec fn Outcome.is_of(self, offer: Plan?) -> Bool {
  @standing == walk.standing(offer) and match offer {
    some(plan) =>
      @distance == plan.legs.sum(leg => leg.distance) and @missed_sights == plan.missed_sights()
    none => @distance is none and @missed_sights.is_empty()
  }
}

// With no last day, it has no end.
pub data Span { key first_day: Date, last_day: Date?, outcome: Outcome }

spec fn Span.covers(self, day: Date) -> Bool { @first_day <= day and day <= (@last_day else day) }

pub fn of_changes(before: Ground, after: Ground, route: Route, today: Date) -> List<Span> {
  proved require identical(before.segments, after.segments)

  // An editor who goes by the spans is never caught out, on any day to come.
  claim every day: Date {
    if today <= day { is_told(result, day, before, after, route) }
  }

  claim are_in_order(result) and every span in result { today <= span.first_day }

  closures = before.closures + after.closures
  var spans = List<Span>(), first_day = today
  loop {
    invariant today <= first_day and are_in_order(spans)
    invariant every span in spans {
      today <= span.first_day and span.last_day is some(last) and last < first_day
    }

    invariant every day: Date {
      if today <= day < first_day { is_told(spans, day, before, after, route) }
    }

    last_day = last_day_alike(closures, first_day)
    change = change_on(first_day, before, after, route)
    prove every day: Date {
      if first_day <= day <= (last_day else day) {
        before.closed_on(day) == before.closed_on(first_day)
          and after.closed_on(day) == after.closed_on(first_day)
      }
    } by {
      same_in_force(before.closures, day, first_day)
      same_in_force(after.closures, day, first_day)
    }

    prove every day: Date {
      if first_day <= day <= (last_day else day) { is_change_on(day, before, after, route, change) }
    }

    if change is some(outcome) { add(edit spans, Span { first_day, last_day, outcome }) }
    first_day = day_after(last_day else return spans) else return spans
  }
}

// A day in a span has another walk, with that span's outcome. Any other day has the same walk.
spec fn is_told(spans: [Span], day: Date, before: Ground, after: Ground, route: Route) -> Bool {
  ((any span in spans { span.covers(day) }) or is_change_on(day, before, after, route, none))
    and every span in spans {
      if span.covers(day) { is_change_on(day, before, after, route, span.outcome) }
    }
}

spec fn is_change_on(
  day: Date,
  before: Ground,
  after: Ground,
  route: Route,
  change: Outcome?,
) -> Bool {
  opaque
  if before.offer(route, :forward, day) returns was
      and after.offer(route, :forward, day) returns offer {
    (change is none) == (offer?.legs == was?.legs and walk.standing(offer) == walk.standing(was))
      and if change is some(outcome) { outcome.is_of(offer) }
  }
}

// Nor could two neighbors be one span.
spec fn are_in_order(spans: [Span]) -> Bool {
  (every span in spans { span.covers(span.first_day) }) and every i in 1..spans.size {
    spans[i - 1].last_day is some(last)
      and last < spans[i].first_day
      and (spans[i - 1].outcome != spans[i].outcome or day_after(last) != spans[i].first_day)
  }
}

// It's none if the walk would stay as it is.
fn change_on(day: Date, before: Ground, after: Ground, route: Route) -> Outcome? {
  proved require identical(before.segments, after.segments)
  claim is_change_on(day, before, after, route, result)

  if before.closed_on(day) == after.closed_on(day) { return none }
  (was, offer) = (before.offer(route, :forward, day), after.offer(route, :forward, day))
  if offer?.legs == was?.legs and outcome_of(offer) == outcome_of(was) { return none }
  outcome_of(offer)
}

proof fn same_in_force(closures: [Closure], day: Date, other: Date) {
  require every closure in closures { closure.covers(day) == closure.covers(other) }
  claim closures.filter(it => it.covers(day)) == closures.filter(it => it.covers(other))

  if closures.size > 0 { same_in_force(closures[..closures.size - 1], day, other) }
}

fn outcome_of(offer: Plan?) -> Outcome {
  Outcome {
    standing: walk.standing(offer),
    distance: offer.map(plan => totals(plan.legs).distance),
    missed_sights: offer.map(plan => plan.missed_sights()) else [],
  }
}

// The last day on which the same closures are in force as on `day`, or none if they always are.
fn last_day_alike(closures: [Closure], day: Date) -> Date? {
  claim day <= (result else day)
  claim every later: Date {
    if day <= later <= (result else later) {
      every closure in closures { closure.covers(later) == closure.covers(day) }
    }
  }

  ends = closures.filter_map(closure => {
    if day < closure.first_day { return day_before(closure.first_day) }
    if closure.is_over_by(day) { none } else { closure.last_day }
  })

  ends.min()
}

// Each of these is none at that end of the calendar.
fn day_after(day: Date) -> Date? {
  claim every other: Date { (day < other) == (result is some(next) and next <= other) }

  day.plus_days(1)
}

fn day_before(day: Date) -> Date? {
  claim every other: Date {
    (other < day) == (result is some(previous) and other <= previous)
  }

  day.plus_days(-1)
}

fn add(edit spans: List<Span>, span: Span) {
  if spans.last() is some(last)
      and last.last_day is some(end)
      and day_after(end) == span.first_day
      and last.outcome == span.outcome {
    spans[spans.size - 1].last_day = span.last_day
  } else {
    spans.push(span)
  }
}
