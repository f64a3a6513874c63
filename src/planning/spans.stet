// The days on which a change to the closures would change a route's walk. There's no end to the
// days, but a walk stays the same until some closure begins or ends, so only those are planned.
import time { Date }
import ../../share/closure { Closure }
import ../../share/route { Route }
import ../../share/walk { Plan, Standing, totals }
import ./offers { Ground }

// `distance` is the whole walk's, and is none if the route is closed.
pub data Outcome { standing: Standing, distance: Int? }

// With no last day, it has no end.
pub data Span { key first_day: Date, last_day: Date?, outcome: Outcome }

pub fn of_changes(before: Ground, after: Ground, route: Route, today: Date) -> List<Span> {
  closures = before.closures + after.closures
  var spans = List<Span>(), first_day = today
  loop {
    last_day = last_day_alike(closures, first_day)
    if change_on(first_day, before, after, route) is some(outcome) {
      add(edit spans, Span { first_day, last_day, outcome })
    }

    first_day = last_day?.plus_days(1) else return spans
  }
}

// It's none if the walk would stay as it is.
fn change_on(day: Date, before: Ground, after: Ground, route: Route) -> Outcome? {
  if before.closed_ids(day) == after.closed_ids(day) { return none }
  (was, offer) = (before.offer(route, :forward, day), after.offer(route, :forward, day))
  if offer?.legs == was?.legs and outcome_of(offer) == outcome_of(was) { return none }
  outcome_of(offer)
}

fn outcome_of(offer: Plan?) -> Outcome {
  Outcome {
    standing: walk.standing(offer),
    distance: offer.map(plan => totals(plan.legs).distance),
  }
}

// The last day on which the same closures are in force as on `day`, or none if they always are.
fn last_day_alike(closures: [Closure], day: Date) -> Date? {
  closures
    .filter_map(closure => {
      if day < closure.first_day { return closure.first_day.plus_days(-1) }
      if closure.is_over_by(day) { none } else { closure.last_day }
    })
    .min()
}

fn add(edit spans: List<Span>, span: Span) {
  if spans.last() is some(last)
      and last.last_day?.plus_days(1) == span.first_day
      and last.outcome == span.outcome {
    spans[spans.size - 1].last_day = span.last_day
  } else {
    spans.push(span)
  }
}
