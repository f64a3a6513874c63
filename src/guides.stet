// What walkers read: the list of routes, and one route's guide. Both are for a day, which is today
// unless they choose another.
import json { Json }
import time { Date }
import server/backend { Now, ServerZone, User }
import ../share/atlas { Atlas }
import ../share/profile { Point }
import ../share/route { Direction, Preference, Route }
import ../share/trail { Grade }
import ../share/walk { Leg, Plan, Standing, Totals, is_unbroken }
import ./access
import ./calendar
import ./closures { Notice }
import ./itinerary { Itinerary }
import ./network
import ./planning/offers { Ground }
import ./planning/sights { is_shorter }
import ./state { State }

part guides/heading, guides/list, guides/outlook, guides/promises, guides/comparisons

// If it `is_taken`, the rest of the guide is about it.
pub data ShorterWay { totals: Totals, missed_sight_names: List<Text>, is_taken: Bool }

pub ShorterWay is Json { missed_sight_names as "missed_sights" }

pub data Guide {
  heading: Heading,
  today: Date,
  day: Date,
  direction: Direction,
  standing: Standing,
  itinerary: Itinerary?,  // It's none if the route is closed.
  shorter_way: ShorterWay?,
  usual: List<Leg>,        // the route with nothing closed, forward
  sights: List<Text>,      // by id, for the map
  closures: List<Notice>,  // all of the day's, whether or not they're on this route
  outlook: List<Outlook>,
  atlas: Atlas,
}

export query guide(
  _user: User?,
  db: State,
  now: Now,
  zone: ServerZone,
  id: Text,
  direction: Direction,
  date: Date?,
  prefer: Preference = :sights,
) -> Guide by anyone {
  // The promises in guides/promises.stet would all hold of a server that refused every guide.
  claim fails == (db.routes.row(id) is none)
  claim if succeeds { result.is_for_the_route(db, id) }
  claim if succeeds {
    result.is_as_asked(zone.to_local(now).date, direction, date, prefer)
  }

  claim if succeeds { result.avoids_closures(db) }
  claim if succeeds { result.goes_end_to_end(direction) }
  claim if succeeds { result.stays_within_grade(db, id) }
  claim if succeeds and prefer is :sights { result.passes_its_sights(db, id) }
  claim if succeeds { result.tells_what_was_entered(db) }
  claim if succeeds { result.has_a_true_label(db, direction) }
  claim if succeeds { result.is_as_planned(db, id, direction, prefer) }
  claim if succeeds { result.has_the_forward_labels(db, id, prefer) }

  (route, today) = (access.route(db, id), calendar.today(now, zone))
  (day, atlas, ground) = (date else today, network.atlas_of(db), network.ground_of(db))
  (usual, offer) = (usual_legs(route, atlas), ground.offer(route, direction, day, prefer: prefer))
  proof offers.standing_is_the_same_both_ways(ground, route, day, prefer)
  prove identical(atlas.segments, ground.segments)
  prove if prefer is :sights and route.flaw(atlas.segments) returns none and offer is some(plan) {
    every sight in route.sights {
      if ground.is_within_reach(route, day, sight) { walk.passes(plan.legs, sight) }
    }
  } by {
    offers.every_sight_within_reach_is_passed(ground, route, direction, day)
  }

  prove is_chain_of(route, usual, db)
  prove (offer is some(plan) and plan.detours.is_empty())
    == every leg in usual { not ground.is_closed(leg.segment, day) }
  prove if offer is some(plan) {
    match direction {
      :forward => is_unbroken(plan.legs, usual[0].from, usual[usual.size - 1].to)
      :reverse => is_unbroken(plan.legs, usual[usual.size - 1].to, usual[0].from)
    }
  }

  Guide {
    heading: heading(id, route, atlas),
    today,
    day,
    direction,
    standing: walk.standing(offer),
    itinerary: offer.map(plan => itinerary.of(plan, atlas)),
    shorter_way: shorter_way(ground, route, direction, day, prefer, offer, atlas),
    usual,
    sights: route.sights,
    closures: closures.notices(db, closure => closure.covers(day)),
    outlook: outlook(ground, route, prefer, today),
    atlas,
  }
}

// `offer` is the walk that the walker prefers, so only the other has to be planned.
fn shorter_way(
  ground: Ground,
  route: Route,
  direction: Direction,
  day: Date,
  prefer: Preference,
  offer: Plan?,
  atlas: Atlas,
) -> ShorterWay? {
  if route.sights.is_empty() { return none }
  chosen = try offer
  other = try ground.offer(route, direction, day, prefer: prefer.other())
  short = if prefer is :shorter { chosen } else { other }
  full = if prefer is :shorter { other } else { chosen }
  if not is_shorter(short, full) { return none }
  ShorterWay {
    totals: walk.totals(short.legs),
    missed_sight_names: atlas.junction_names(short.missed_sights()),
    is_taken: prefer is :shorter,
  }
}
