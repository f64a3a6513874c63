// What a card and a guide both say of a route.
part of guides

// What's the same on every day. `start` and `finish` are names, for walking it forward.
pub data Heading {
  id: Text,
  name: Text,
  summary: Text,
  grade: Grade,
  start: Text,
  finish: Text,
  sight_names: List<Text>,
}

pub Heading is Json { sight_names as "sights" }

// A walker goes by the grade that they're shown, so it has to be the one that limits the detours.
spec fn Heading.is_of(self, saved: Route) -> Bool { @name == saved.name and @grade == saved.grade }

fn heading(id: Str, route: Route, atlas: Atlas) -> Heading {
  legs = usual_legs(route, atlas)
  Heading {
    id,
    name: route.name,
    summary: route.summary,
    grade: route.grade,
    start: atlas.junction_name(route.start),
    finish: atlas.junction_name(legs[legs.size - 1].to),
    sight_names: atlas.junction_names(route.sights),
  }
}

fn usual_legs(saved: Route, atlas: Atlas) -> List<Leg> {
  route.follow(saved.start, saved.chain, atlas.segments) else panic("a saved route is unbroken")
}
