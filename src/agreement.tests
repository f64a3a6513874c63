// The list, the outlook, the guide and an editor's forecast have to tell one story. These tests
// save drawn networks, and work out what each reply should say from the guide's steps alone.
import random
import time { Date }
import zone
import server/backend { Now, ServerZone }
import server/saved_state
import ../share/closure { Closure }
import ../share/route { Direction, Preference }
import ../share/split { Split }
import ../share/trail { Distance, Height, Junction, Name, Rise, Segment }
import ../share/walk { Leg, Standing, totals }
import ./calendar { days_after }
import ./forecast { RouteForecast }
import ./guides { Guide, Listing }
import ./helpers/dates { shut }
import ./helpers/splitting { into }
import ./network
import ./planning/drawn {
  Drawing, any_day, circuits, drawings_of_every_shape, drawings_with_sights, lines,
}
import ./roles { Role }
import ./splits
import ./state { State }

// A junction's name is its letter. The closures begin and end on days around the outlook's.
fn saved(drawing: Drawing, seed: u32) -> State {
  var db = State {}, rng = random.new(seed)
  for letter in "abcdefg".chars {
    db.junctions.insert("{letter}", Junction {
      name: Name("{letter}"),
      height: Height(rng.below(50)),
    })
  }

  for id, segment in drawing.ground.segments { db.segments.insert(id, segment) }
  db.routes.insert("drawn", drawing.route)
  for i, closure in drawing.ground.closures {
    db.closures.insert("{i}", with_drawn_days(closure, edit rng))
  }

  db
}

fn with_and_without_sights(seed: u32) -> List<Drawing> {
  drawings_of_every_shape(seed) + drawings_with_sights(seed)
}

// It may have begun before today, or even be over.
fn with_drawn_days(closure: Closure, edit rng: random.Rng) -> Closure {
  first_day = days_after(any_day, rng.below(12) - 4)
  last_day = if rng.below(3) == 0 { none } else { some(days_after(first_day, rng.below(9))) }
  Closure { ..closure, first_day, last_day }
}

fn utc() -> ServerZone {
  ServerZone(zone.parse_posix("UTC0") else panic("it is a zone"))
}

// A test's clock starts on `any_day`.
fn guide_for(
  db: State,
  day: Date,
  direction: Direction = :forward,
  prefer: Preference = :sights,
) -> Guide {
  guides.guide(none, db, Now(Clock.now()), utc(), "drawn", direction, day, prefer: prefer)
}

fn list_for(db: State, day: Date) -> Listing { guides.list(none, db, Now(Clock.now()), utc(), day) }

fn distance_of(guide: Guide) -> Int? { guide.itinerary?.totals.distance }

test "the outlook is the next 14 days, each as the list and the guide have it" (
  seed: u32,
  direction: Direction,
) {
  drawings = with_and_without_sights(seed)
  db = saved(drawings[Int(seed) % drawings.size], seed)

  // It begins today, whichever day's guide it's on.
  outlook = guide_for(db, days_after(any_day, 30), direction: direction).outlook
  expect outlook.map(it => it.day) == List.filled_by(14, i => days_after(any_day, i))
  for it in outlook {
    guide = guide_for(db, it.day, direction: direction)
    [card] = list_for(db, it.day).cards else panic("there's one route")
    expect it.standing == guide.standing and card.standing == guide.standing
    expect card.heading == guide.heading
    expect card.totals?.distance == distance_of(guide)
    totals = guide.itinerary?.totals
    expect card.totals?.climb == if direction is :forward { totals?.climb } else { totals?.descent }
    expect card.missed.sorted() == (guide.itinerary?.missed else []).sorted()
    expect card.missed_sight_names.sorted()
      == (guide.itinerary?.missed_sight_names else []).sorted()
  }
}

test "a guide's heading, notes, label and height line fit its steps" (
  seed: u32,
  direction: Direction,
  prefer: Preference,
) {
  for drawing in with_and_without_sights(seed) {
    guide =
      guide_for(saved(drawing, seed), days_after(any_day, 5), direction: direction, prefer: prefer)
    stops = drawing.stops
    expect (guide.heading.start, guide.heading.finish) == (stops[..1], stops[stops.size - 1..])
    sights = drawing.route.sights
    expect guide.heading.sight_names == sights
    sent = guide.itinerary else continue

    passed = sent.start + sent.steps.map(step => Text(step.to)).join("")
    unreached =
      Set.of(stops.chars.list().map(stop => "{stop}").filter(stop => not passed.contains(stop)))
    expect (sent.missed_sight_names + sent.missed).sorted() == unreached.keys().sorted()
    expect sent.missed_sight_names.all(it => sights.has(it))
      and not sent.missed.any(it => sights.has(it))

    usual = guide.usual.sum(leg => leg.distance)
    expect usual + sent.detours.sum(note => note.added) == sent.totals.distance
    expect sent.detours.sum(note => note.via.size) == sent.steps.count(step => step.leg.is_detour)
    for note in sent.detours {
      expect passed.contains(note.from) and passed.contains(note.to)
    }

    // On a route that doesn't cross itself, only the distance or a sight can make it "Cut short".
    is_short = sent.totals.distance * 4 <= usual * 3 or sights.any(it => unreached.has(it))
    if is_short
        or Set.of(stops.bytes[1..]).size == stops.size - 1
          and not stops[1..stops.size - 1].contains(stops[..1]) {
      expect (guide.standing is :cut_short) == is_short
    }

    expect sent.profile
        .filter(point => point.is_junction)
        .map(point => (point.distance, point.height))
      == [(0, sent.start_height)] + sent.steps.map(step => (step.so_far, step.to_height))

    are_sights = passed.chars.list().map(stop => sights.has("{stop}"))
    expect sent.profile.filter(point => point.is_junction).map(point => point.is_sight)
      == are_sights
    expect [sent.starts_at_a_sight] + sent.steps.map(step => step.arrival is not :junction)
      == are_sights
    for i, step in sent.steps {
      retraces = sent.steps.get(i + 1)?.leg.segment == step.leg.segment
      expect (step.arrival is :sight_to_turn_back_at) == (are_sights[i + 1] and retraces)
    }
  }
}

fn legs_of(guide: Guide) -> List<Leg> { (guide.itinerary?.steps else []).map(step => step.leg) }

test "the shorter way is the walk with no sights, on just the days when that's shorter" (
  seed: u32,
  direction: Direction,
) {
  day = days_after(any_day, 5)
  for drawing in drawings_with_sights(seed) {
    db = saved(drawing, seed)
    full = guide_for(db, day, direction: direction)
    chosen = guide_for(db, day, direction: direction, prefer: :shorter)
    plain = guide_for(saved(drawing.with_no_sights(), seed), day, direction: direction)
    expect chosen.outlook[5].standing == chosen.standing and plain.shorter_way is none

    if plain.itinerary is some(short)
        and distance_of(full) is some(meters)
        and short.totals.distance < meters {
      expect legs_of(chosen) == legs_of(plain) and chosen.standing is :cut_short
      for (guide, is_taken) in [(full, false), (chosen, true)] {
        way = guide.shorter_way else panic("it's shorter")
        expect way.totals == short.totals and way.is_taken == is_taken
        expect way.missed_sight_names.sorted()
          == short.missed.filter(it => drawing.route.sights.has(it)).sorted()
      }
    } else {
      expect full.shorter_way is none and chosen == Guide { ..full, outlook: chosen.outlook }
    }
  }
}

// Every drawn closure has begun within 17 days, and has ended if it's going to.
fn coming_days() -> List<Date> {
  any_day.through(days_after(any_day, 17)) + [days_after(any_day, 9_999)]
}

fn figures_on(day: Date, db: State) -> (Standing, Int?, List<Text>) {
  [card] = list_for(db, day).cards else panic("there's one route")
  (card.standing, card.totals?.distance, card.missed_sight_names)
}

fn walk_on(day: Date, db: State) -> List<Leg>? {
  route = db.routes.get("drawn") else panic("it's saved")
  network.ground_of(db).offer(route, :forward, day).map(plan => copy plan.legs)
}

// Wherever the forecast says nothing, the route is taken to stay as it is.
fn expect_as_told(routes: [RouteForecast], before: State, after: State) {
  expect routes.size <= 1 and routes.all(it => it.route == "Drawn" and not it.spans.is_empty())
  spans = routes.flat_map(it => copy it.spans)
  for day in coming_days() {
    told = spans.first_where(it => it.first_day <= day <= (it.last_day else day))?.outcome
    expect figures_on(day, after)
      == (told.map(it => (it.standing, it.distance, it.missed_sights)) else figures_on(day, before))
    expect (told is none) == (walk_on(day, after) == walk_on(day, before))
  }

  expect spans.all(it => any_day <= it.first_day <= (it.last_day else it.first_day))
  for i in 1..spans.size {
    next_day = days_after(spans[i - 1].last_day else panic("only the last span is endless"), 1)
    expect next_day < spans[i].first_day
      or (next_day == spans[i].first_day and spans[i - 1].outcome != spans[i].outcome)
  }
}

test "closing a segment does what the editor was told, and nothing that they weren't" (seed: u32) {
  drawings = with_and_without_sights(seed)
  drawing = drawings[Int(seed) % drawings.size]
  db = saved(drawing, seed)
  var rng = random.new(seed +% 1)
  for id, _ in drawing.ground.segments {
    closure = with_drawn_days(shut(id), edit rng)
    var later = copy db
    later.closures.insert("1 new", closure)
    expect_as_told(forecast.of_routes(db, closure, none, any_day), db, later)
  }
}

test "any edit of a closure does what the editor was told, and nothing that they weren't" (
  seed: u32,
) {
  drawings = with_and_without_sights(seed)
  drawing = drawings[Int(seed) % drawings.size]
  db = saved(drawing, seed)
  var rng = random.new(seed +% 1)
  for (edited, was) in db.closures.all().to_list() {
    expect forecast.of_routes(db, Closure { ..was, reason: "Reworded" }, edited, any_day) == []
    for id, _ in drawing.ground.segments {
      for _ in 0..3 {
        closure = with_drawn_days(shut(id), edit rng)
        var later = copy db
        later.closures.put(edited, closure)
        expect_as_told(forecast.of_routes(db, closure, edited, any_day), db, later)
      }
    }
  }
}

// ## Splits

// Returns the state after a segment has been split, with drawn figures for its first part.
fn after_split(db: State, id: Str, whole: Segment, edit rng: random.Rng) -> State {
  var later = copy db, tx = saved_state.fake_tx("ed", Clock.now(), Role.editor.rank())
  _ = splits.replace_by_parts(edit later, edit tx, id, Split {
    ..into("One", "Two"),
    distance: Distance(1 + rng.below(whole.distance - 1)),
    climb: Rise(rng.below(whole.climb + 1)),
    descent: Rise(rng.below(whole.descent + 1)),
  })

  saved_state.run_rules(db, later, edit tx)
  expect tx.broken_rule is none
  later
}

test "a split leaves a route's heading and usual totals, and sends nobody along a closed path" (
  seed: u32,
) {
  drawings = with_and_without_sights(seed)
  drawing = drawings[Int(seed) % drawings.size]
  (db, day) = (saved(drawing, seed), days_after(any_day, 5))
  was = guide_for(db, day)
  var rng = random.new(seed +% 1)
  for id, whole in drawing.ground.segments {
    if whole.distance == 1 { continue }
    now = guide_for(after_split(db, id, whole, edit rng), day)
    expect now.heading == was.heading and totals(now.usual) == totals(was.usual)
    if network.ground_of(db).closed_on(day).has(id) {
      expect legs_of(now).all(leg => db.segments.has(leg.segment))
    }

    // Where a route crosses itself or has sights, one more stop can tip the choice of detours.
    if (lines + circuits).has(drawing.stops) and drawing.route.sights.is_empty() {
      expect now.outlook == was.outlook and distance_of(now) == distance_of(was)
    }

    expect now.outlook.map(it => it.standing is :closed)
      == was.outlook.map(it => it.standing is :closed)
  }
}
