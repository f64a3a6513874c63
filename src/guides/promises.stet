// What a guide promises a walker. `guide` claims each of these, of the steps that are sent and the
// rows that are saved.
part of guides

// It has the route's own name and grade, and `usual` is the route's own chain.
spec fn Guide.is_for_the_route(self, db: State, id: Str) -> Bool {
  db.routes.row(id) is some(saved) and @heading.is_of(saved) and is_chain_of(saved, @usual, db)
}

spec fn is_chain_of(saved: Route, legs: [Leg], db: State) -> Bool {
  legs.size == saved.chain.size
    and is_unbroken(legs, saved.start, legs[legs.size - 1].to)
    and every i in 0..legs.size {
      legs[i].segment == saved.chain[i]
        and db.segments.row(saved.chain[i]) is some(segment)
        and ((legs[i].from, legs[i].to) == (segment.from, segment.to)
          or (legs[i].from, legs[i].to) == (segment.to, segment.from))
    }
}

// The page goes by these to tell whether it has the walk that was chosen.
spec fn Guide.is_as_asked(
  self,
  today: Date,
  direction: Direction,
  date: Date?,
  prefer: Preference,
) -> Bool {
  @today == today
    and @day == (date else today)
    and @direction == direction
    and if @shorter_way is some(way) { way.is_taken == (prefer is :shorter) }
}

// No walker is sent down a closed path.
spec fn Guide.avoids_closures(self, db: State) -> Bool {
  sent = @itinerary else return true
  every step in sent.steps {
    every key: Text {
      if db.closures.row(key) is some(closure) and closure.segment == step.leg.segment {
        @day < closure.first_day or (closure.last_day is some(last) and last < @day)
      }
    }
  }
}

// No walker is left between two steps. They begin and end where the route does, in the direction
// that was asked for.
spec fn Guide.goes_end_to_end(self, direction: Direction) -> Bool {
  steps = @itinerary?.steps else return true
  if steps.is_empty() or @usual.is_empty() { return false }
  ends = (@usual[0].from, @usual[@usual.size - 1].to)
  (every i in 1..steps.size { steps[i - 1].leg.to == steps[i].leg.from }) and match direction {
    :forward => (steps[0].leg.from, steps[steps.size - 1].leg.to) == ends
    :reverse => (steps[steps.size - 1].leg.to, steps[0].leg.from) == ends
  }
}

// No walker is led out of their depth. A step is a detour within the route's grade, or else is part
// of the route.
spec fn Guide.stays_within_grade(self, db: State, id: Str) -> Bool {
  saved = db.routes.row(id) else return false
  sent = @itinerary else return true
  every step in sent.steps {
    if step.leg.is_detour {
      db.segments.row(step.leg.segment) is some(segment) and Int(segment.grade) <= Int(saved.grade)
    } else {
      saved.chain.has(step.leg.segment)
    }
  }
}

// No walker misses a sight that they could get to.
spec fn Guide.passes_its_sights(self, db: State, id: Str) -> Bool {
  saved = db.routes.row(id) else return false
  sent = @itinerary else return true
  if saved.flaw(@atlas.segments) returns none {
    every sight in saved.sights {
      if network.ground_of(db).is_within_reach(saved, @day, sight) {
        any step in sent.steps { step.leg.from == sight or step.leg.to == sight }
      }
    }
  }
}

// Its words and figures are the saved ones, for the way that each segment is walked.
spec fn Guide.tells_what_was_entered(self, db: State) -> Bool {
  sent = @itinerary else return true
  sent.steps.size > 0
    and db.junctions.row(sent.steps[0].leg.from) is some(start)
    and sent.start == start.name
    and sent.start_height == start.height
    and sent.adds_up()
    and every step in sent.steps {
      db.segments.row(step.leg.segment) is some(segment)
        and db.junctions.row(step.leg.to) is some(to)
        and step.is_told_from(segment, to)
    }
}

// It's "Closed" just when it has no directions. It's "Open" just when none of the route is closed,
// and its steps are then the route's own. That says which way round a circuit's go, as its ends
// can't.
spec fn Guide.has_a_true_label(self, db: State, direction: Direction) -> Bool {
  (@standing is :closed) == (@itinerary is none)
    and (@standing is :open)
      == (every leg in @usual { not network.is_closed(db, leg.segment, @day) })
    and if @standing is :open and @itinerary is some(sent) {
      sent.steps.size == @usual.size and every i in 0..sent.steps.size {
        sent.steps[i].leg == match direction {
          :forward => @usual[i]
          :reverse => @usual[@usual.size - 1 - i].reversed()
        }
      }
    }
}

// Its steps are the planner's, so what offers.stet proves about the choice of detours is true of
// them.
spec fn Guide.is_as_planned(
  self,
  db: State,
  id: Str,
  direction: Direction,
  prefer: Preference,
) -> Bool {
  saved = db.routes.row(id) else return false
  match (@itinerary, network.ground_of(db).offer(saved, direction, @day, prefer: prefer)) {
    (some(sent), some(plan)) => sent.steps.size == plan.legs.size
      and every i in 0..plan.legs.size { sent.steps[i].leg == plan.legs[i] }
    (none, none) => true
    else => false
  }
}

// Its label is the forward walk's, as it is in the list, and so is each day's in its outlook.
spec fn Guide.has_the_forward_labels(self, db: State, id: Str, prefer: Preference) -> Bool {
  saved = db.routes.row(id) else return false
  (if standing_on(@day, saved, prefer, network.ground_of(db)) returns forward {
    @standing == forward
  }) and every it in @outlook { it.is_right(saved, prefer, network.ground_of(db)) }
}
