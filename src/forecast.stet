// A forecast is what saving a closure would do to the routes, for an editor to see before they
// decide.
import calls
import codec
import cores
import error
import json
import sha256
import tasks
import time { Date }
import server/backend { Now, ServerZone, Staff }
import ../share/closure { Closure, SegmentId }
import ./calendar
import ./closures
import ./network
import ./planning/offers { Ground }
import ./planning/spans
import ./state { State, database }

pub type Span = spans.Span

pub data RouteForecast { key route: Text, spans: List<Span> }

// A fingerprint of all that a forecast goes by. A page can follow this cheaply, and only ask for
// another forecast when it changes.
export query basis(_: Staff, db: State, now: Now, zone: ServerZone) -> Text {
  rows = [
    json.encode(db.segments.all().to_map()),
    json.encode(db.routes.all().to_map()),
    json.encode(db.closures.all().to_map()),
  ]

  "{calendar.today(now, zone)} {codec.hex(sha256.sha256(rows.join("")))}"
}

// `replacing` is the id of a closure that's being edited.
export query of_closing(
  _: Staff,
  now: Now,
  zone: ServerZone,
  segment: SegmentId,
  first_day: Date,
  last_day: Date?,
  replacing: Text?,
) -> List<RouteForecast> {
  if last_day is some(last) and last < first_day {
    fail calls.invalid("The last day can't be before the first.")
  }

  closure = Closure { segment, first_day, last_day, reason: "Proposed" }
  of_routes(database.state(), closure, replacing, calendar.today(now, zone))
}

const routes_at_once = 4

// By name, with only the routes that would change.
pub fn of_routes(
  db: State,
  closure: Closure,
  replacing: Text?,
  today: Date,
) -> List<RouteForecast> {
  before = network.ground_of(db)
  kept = db.closures.all().to_list().filter(row => row.0 != replacing).map(row => copy row.1)
  after = Ground { ..before, closures: kept + closures.on_each_part(db, closure) }

  // On a large network this takes seconds in all, so helper threads share the routes, and the
  // server goes on answering other people.
  all = tasks.map(db.routes.all().values(), max_tasks: routes_at_once, route => RouteForecast {
    route: route.name,
    spans: cores.compute(() => spans.of_changes(before, after, route, today))
      else fail error.unavailable(code: "busy"),
  })

  all.filter(it => not it.spans.is_empty()).sorted_by(it => Text(it.route))
}
