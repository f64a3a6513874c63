// Proofs of what one reply says of another. Nothing calls them.
part of guides

pub proof fn reversing_a_guide_swaps_its_totals(
  user: User?,
  db: State,
  now: Now,
  zone: ServerZone,
  id: Text,
  date: Date?,
  prefer: Preference,
) {
  claim if guide(user, db, now, zone, id, :forward, date, prefer: prefer) returns there
      and guide(user, db, now, zone, id, :reverse, date, prefer: prefer) returns back {
    match (there.itinerary, back.itinerary) {
      (some(one), some(other)) => other.totals.climb == one.totals.descent
        and other.totals.descent == one.totals.climb
        and other.totals.distance == one.totals.distance
      (none, none) => true
      else => false
    }
  }
}

// What a guide says of the shorter way is what a walker gets by switching to it.
pub proof fn the_shorter_way_is_as_it_was_told(
  user: User?,
  db: State,
  now: Now,
  zone: ServerZone,
  id: Text,
  direction: Direction,
  date: Date?,
) {
  claim if guide(user, db, now, zone, id, direction, date) returns sent
      and guide(user, db, now, zone, id, direction, date, prefer: :shorter) returns switched
      and sent.shorter_way is some(told) {
    sent.itinerary is some(long)
      and switched.itinerary is some(short)
      and short.totals == told.totals
      and short.missed_sight_names == told.missed_sight_names
      and short.totals.distance < long.totals.distance
  }
}

pub proof fn the_list_agrees_with_each_guide(
  user: User?,
  db: State,
  now: Now,
  zone: ServerZone,
  id: Text,
  direction: Direction,
  date: Date?,
) {
  claim if list(user, db, now, zone, date) returns listing
      and guide(user, db, now, zone, id, direction, date) returns sent {
    every it in listing.cards {
      if it.heading.id == id {
        it.standing == sent.standing
          and if direction is :forward {
            it.totals == sent.itinerary?.totals
              and if sent.itinerary is some(walked) {
                it.profile == walked.profile
                  and it.missed_sight_names == walked.missed_sight_names
                  and it.missed == walked.missed
              }
          }
      }
    }
  }
}

pub proof fn the_outlook_agrees_with_each_guide(
  user: User?,
  db: State,
  now: Now,
  zone: ServerZone,
  id: Text,
  direction: Direction,
  date: Date?,
  other_direction: Direction,
  day: Date,
  prefer: Preference,
) {
  claim if guide(user, db, now, zone, id, direction, date, prefer: prefer) returns sent
      and guide(user, db, now, zone, id, other_direction, day, prefer: prefer) returns that_day {
    every it in sent.outlook {
      if it.day == day { it.standing == that_day.standing }
    }
  }
}
