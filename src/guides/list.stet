// The list of routes, with a card for each as it can be walked on one day.
part of guides

// The figures are the day's. A route that's closed has none.
pub data Card {
  heading: Heading,
  standing: Standing,
  totals: Totals?,
  profile: List<Point>,
  missed_sight_names: List<Text>,
  missed: List<Text>,
}

pub Card is Json { missed_sight_names as "missed_sights" }

pub data Listing { today: Date, day: Date, cards: List<Card> }

// The easiest come first.
export query list(
  _user: User?,
  db: State,
  now: Now,
  zone: ServerZone,
  date: Date?,
) -> Listing by anyone {
  claim if succeeds {
    result.today == zone.to_local(now).date and result.day == (date else result.today)
  }

  claim if succeeds {
    every it in result.cards {
      db.routes.row(it.heading.id) is some(saved)
        and it.heading.is_of(saved)
        and it.shows(network.ground_of(db).offer(saved, :forward, result.day), network.atlas_of(db))
    }
  }

  claim if succeeds {
    every id: Text {
      db.routes.row(id) is none or any it in result.cards { it.heading.id == id }
    }
  }

  today = calendar.today(now, zone)
  (day, atlas, ground) = (date else today, network.atlas_of(db), network.ground_of(db))
  routes = db.routes.all().to_list().sorted_by(((_, route)) => (Int(route.grade), Text(route.name)))
  cards = routes.map(((id, route)) => card(id, route, ground.offer(route, :forward, day), atlas))
  Listing { today, day, cards }
}

fn card(id: Str, route: Route, offer: Plan?, atlas: Atlas) -> Card {
  claim result.heading.id == id and result.heading.is_of(route) and result.shows(offer, atlas)

  Card {
    heading: heading(id, route, atlas),
    standing: walk.standing(offer),
    totals: offer.map(plan => walk.totals(plan.legs)),
    profile: offer.map(plan => profile.of(plan.legs, plan.sights, atlas)) else [],
    missed_sight_names: offer.map(plan => atlas.junction_names(plan.missed_sights())) else [],
    missed: offer.map(plan => itinerary.missed(plan, atlas)) else [],
  }
}

spec fn Card.shows(self, offer: Plan?, atlas: Atlas) -> Bool {
  @standing == walk.standing(offer) and match offer {
    some(plan) => @totals == walk.totals(plan.legs)
      and @profile == profile.of(plan.legs, plan.sights, atlas)
      and @missed_sight_names == atlas.junction_names(plan.missed_sights())
      and @missed == itinerary.missed(plan, atlas)
    none => @totals is none
      and @profile.is_empty()
      and @missed_sight_names.is_empty()
      and @missed.is_empty()
  }
}
