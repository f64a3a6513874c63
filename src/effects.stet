// What closing a segment would do to the routes, for an editor to see before they decide.
import time { Date }
import server/backend { Now, ServerZone, Staff }
import ../share/closure { Closure, SegmentId }
import ../share/walk { Standing, totals }
import ./calendar
import ./network
import ./planning/offers { Ground }
import ./state { State }

// `distance` is the whole walk's, and is none if the route would be closed.
pub data Effect { key route: Text, standing: Standing, distance: Int? }

pub data Forecast { day: Date, effects: List<Effect> }

// This is for the closure's first day, or today if it has begun. It includes a route whose detour
// uses the segment. `replacing` is the id of a closure that's being edited, and the routes that it
// diverts as it's saved are included too.
export query of_closing(
  _: Staff,
  db: State,
  now: Now,
  zone: ServerZone,
  segment: Text,
  first_day: Date,
  last_day: Date?,
  replacing: Text?,
) -> Forecast {
  today = calendar.today(now, zone)
  forecast(db, segment, if first_day < today { today } else { first_day }, last_day, replacing)
}

pub fn forecast(db: State, segment: Str, day: Date, last_day: Date?, replacing: Text?) -> Forecast {
  id = SegmentId.of(segment) else return Forecast { day, effects: [] }
  saved = network.ground_of(db)
  others = db.closures.all().to_list().filter(row => row.0 != replacing).map(row => row.1)
  without = Ground { ..saved, closures: others }

  // An editor records a path that has reopened by giving its closure a last day that has passed.
  is_closing = day <= (last_day else day)
  var after = copy without
  if is_closing {
    after.closures.push(Closure { segment: id, first_day: day, reason: "Proposed" })
  }

  effects = db.routes.all().values().filter_map(route => {
    was = without.offer(route, :forward, day)
    is_blocked = is_closing and was is some(plan) and plan.legs.any(leg => leg.segment == id)
    is_affected = is_blocked or (replacing is not none and saved.offer(route, :forward, day) != was)
    if not is_affected { return none }
    offer = after.offer(route, :forward, day)
    Effect {
      route: route.name,
      standing: walk.standing(offer),
      distance: offer.map(plan => totals(plan.legs).distance),
    }
  })

  Forecast { day, effects: effects.sorted_by(effect => Text(effect.route)) }
}
