// What walkers read: the list of routes, and one route's guide. Both are for a day, which is today
// unless they choose another.
import time { Date }
import server/backend { Now, ServerZone, User }
import ../share/atlas { Atlas }
import ../share/profile { Point }
import ../share/route { Direction, Preference, Route }
import ../share/trail { Grade }
import ../share/walk { Leg, Plan, Standing, Totals, is_unbroken }
import ./access
import ./calendar
import ./closures { Notice }
import ./itinerary { Itinerary }
import ./network
import ./planning/offers { Ground }
import ./planning/sights { is_shorter }
import ./state { State }

part guides/heading, guides/list, guides/outlook, guides/comparisons

// If it `is_taken`, the rest of the guide is about it.
pub data ShorterWay { totals: Totals, missed_sights: List<Text>, is_taken: Bool }

pub data Guide {
  heading: Heading,
  today: Date,
  day: Date,
  direction: Direction,
  standing: Standing,
  itinerary: Itinerary?,  // It's none if the route is closed.
  shorter_way: ShorterWay?,
  usual: List<Leg>,        // the route with nothing closed, forward
  sights: List<Text>,      // by id, for the map
  closures: List<Notice>,  // all of the day's, whether or not they're on this route
  outlook: List<Outlook>,
  atlas: Atlas,
}

export query guide(
  _user: User?,
  db: State,
  now: Now,
  zone: ServerZone,
  id: Text,
  direction: Direction,
  date: Date?,
  prefer: Preference = :sights,
) -> Guide by anyone {
  // These are the harms that matter most, claimed of the steps that are sent and the rows that are
  // saved. No walker is sent down a closed path, left between two steps, or led out of their depth.
  claim if succeeds and result.itinerary is some(sent) {
    every step in sent.steps {
      every key: Text {
        if db.closures.row(key) is some(closure) and closure.segment == step.leg.segment {
          result.day < closure.first_day or (closure.last_day is some(last) and last < result.day)
        }
      }
    }
  }

  claim if succeeds and result.itinerary is some(sent) {
    every i in 1..sent.steps.size { sent.steps[i - 1].leg.to == sent.steps[i].leg.from }
  }

  claim if succeeds and result.itinerary is some(sent) {
    every step in sent.steps {
      if step.leg.is_detour {
        db.segments.row(step.leg.segment) is some(segment)
          and db.routes.row(id) is some(saved)
          and Int(segment.grade) <= Int(saved.grade)
      }
    }
  }

  // Nor does one miss a sight that they could get to, unless they chose the shorter way.
  claim if succeeds
      and prefer is :sights
      and result.itinerary is some(sent)
      and db.routes.row(id) is some(saved)
      and saved.flaw(result.atlas.segments) returns none {
    every sight in saved.sights {
      if network.ground_of(db).is_within_reach(saved, result.day, sight) {
        any step in sent.steps { step.leg.from == sight or step.leg.to == sight }
      }
    }
  }

  claim if succeeds {
    result.today == zone.to_local(now).date and result.day == (date else result.today)
  }

  // The page goes by these, and by the day, to tell whether it has the walk that was chosen.
  claim if succeeds {
    result.direction == direction
      and if result.shorter_way is some(way) { way.is_taken == (prefer is :shorter) }
  }

  // The rest would all hold of a server that refused every guide.
  claim fails == (db.routes.row(id) is none)
  claim if succeeds {
    db.routes.row(id) is some(saved) and result.heading.is_of(saved)
  }

  // It begins and ends where the saved route does, in the direction that was asked for.
  claim if succeeds {
    db.routes.row(id) is some(saved) and is_chain_of(saved, result.usual, db)
  }

  claim if succeeds and result.itinerary is some(sent) {
    spec ends = (result.usual[0].from, result.usual[result.usual.size - 1].to)
    sent.steps.size > 0 and match direction {
      :forward => (sent.steps[0].leg.from, sent.steps[sent.steps.size - 1].leg.to) == ends
      :reverse => (sent.steps[sent.steps.size - 1].leg.to, sent.steps[0].leg.from) == ends
    }
  }

  claim if succeeds and result.itinerary is some(sent) {
    db.junctions.row(sent.steps[0].leg.from) is some(start)
      and sent.start == start.name
      and sent.start_height == start.height
  }

  // A circuit has the same ends both ways, so this says which way round its steps go.
  claim if succeeds and result.standing is :open and result.itinerary is some(sent) {
    sent.steps.size == result.usual.size and every i in 0..sent.steps.size {
      sent.steps[i].leg == match direction {
        :forward => result.usual[i]
        :reverse => result.usual[result.usual.size - 1 - i].reversed()
      }
    }
  }

  // Its steps are the planner's, so what offers.stet proves about the choice of detours is true of
  // them.
  claim if succeeds and db.routes.row(id) is some(saved) {
    match (
      result.itinerary,
      network.ground_of(db).offer(saved, direction, result.day, prefer: prefer),
    ) {
      (some(sent), some(plan)) => sent.steps.size == plan.legs.size
        and every i in 0..plan.legs.size { sent.steps[i].leg == plan.legs[i] }
      (none, none) => true
      else => false
    }
  }

  // A step that isn't marked as a detour is part of the route.
  claim if succeeds and result.itinerary is some(sent) and db.routes.row(id) is some(saved) {
    every step in sent.steps { step.leg.is_detour or saved.chain.has(step.leg.segment) }
  }

  // Its words and figures are the saved ones, for the way that each segment is walked.
  claim if succeeds and result.itinerary is some(sent) {
    sent.adds_up() and every step in sent.steps {
      db.segments.row(step.leg.segment) is some(segment)
        and db.junctions.row(step.leg.to) is some(to)
        and step.is_told_from(segment, to)
    }
  }

  // It's "Closed" just when it has no directions, and "Open" just when none of the route is closed.
  claim if succeeds { (result.standing is :closed) == (result.itinerary is none) }
  claim if succeeds {
    (result.standing is :open)
      == every leg in result.usual { not network.is_closed(db, leg.segment, result.day) }
  }

  // Its standing is the forward walk's, as it is in the list and for each day of the outlook.
  claim if succeeds
      and db.routes.row(id) is some(saved)
      and standing_on(result.day, saved, prefer, network.ground_of(db)) returns forward {
    result.standing == forward
  }

  claim if succeeds and db.routes.row(id) is some(saved) {
    every it in result.outlook { it.is_right(saved, prefer, network.ground_of(db)) }
  }

  (route, today) = (access.route(db, id), calendar.today(now, zone))
  (day, atlas, ground) = (date else today, network.atlas_of(db), network.ground_of(db))
  (usual, offer) = (usual_legs(route, atlas), ground.offer(route, direction, day, prefer: prefer))
  proof offers.standing_is_the_same_both_ways(ground, route, day, prefer)
  prove identical(atlas.segments, ground.segments)
  prove if prefer is :sights and route.flaw(atlas.segments) returns none and offer is some(plan) {
    every sight in route.sights {
      if ground.is_within_reach(route, day, sight) { walk.passes(plan.legs, sight) }
    }
  } by {
    offers.every_sight_within_reach_is_passed(ground, route, direction, day)
  }

  prove is_chain_of(route, usual, db)
  prove (offer is some(plan) and plan.detours.is_empty())
    == every leg in usual { not ground.is_closed(leg.segment, day) }
  prove if offer is some(plan) {
    match direction {
      :forward => is_unbroken(plan.legs, usual[0].from, usual[usual.size - 1].to)
      :reverse => is_unbroken(plan.legs, usual[usual.size - 1].to, usual[0].from)
    }
  }

  Guide {
    heading: heading(id, route, atlas),
    today,
    day,
    direction,
    standing: walk.standing(offer),
    itinerary: offer.map(plan => itinerary.of(plan, atlas)),
    shorter_way: shorter_way(ground, route, direction, day, prefer, offer, atlas),
    usual,
    sights: route.sights,
    closures: closures.notices(db, closure => closure.covers(day)),
    outlook: outlook(ground, route, prefer, today),
    atlas,
  }
}

spec fn is_chain_of(saved: Route, legs: [Leg], db: State) -> Bool {
  legs.size == saved.chain.size
    and is_unbroken(legs, saved.start, legs[legs.size - 1].to)
    and every i in 0..legs.size {
      legs[i].segment == saved.chain[i]
        and db.segments.row(saved.chain[i]) is some(segment)
        and ((legs[i].from, legs[i].to) == (segment.from, segment.to)
          or (legs[i].from, legs[i].to) == (segment.to, segment.from))
    }
}

// `offer` is the walk that the walker prefers, so only the other has to be planned.
fn shorter_way(
  ground: Ground,
  route: Route,
  direction: Direction,
  day: Date,
  prefer: Preference,
  offer: Plan?,
  atlas: Atlas,
) -> ShorterWay? {
  if route.sights.is_empty() { return none }
  chosen = try offer
  other = try ground.offer(route, direction, day, prefer: prefer.other())
  short = if prefer is :shorter { chosen } else { other }
  if not (is_shorter(short, chosen) or is_shorter(short, other)) { return none }
  ShorterWay {
    totals: walk.totals(short.legs),
    missed_sights: atlas.junction_names(short.missed_sights()),
    is_taken: prefer is :shorter,
  }
}
