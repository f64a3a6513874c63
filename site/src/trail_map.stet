// The club's sketch map, with a walk and the closures marked on it.
import extra/zoomable { Zoomable }
import ../../share/atlas { Atlas }
import ../../share/trail { Grade, Junction }
import ../../share/walk { Leg }
import ./map_geometry { Curve, Frame, curves, frame_round, whole_map }

// `skipped` are the route's segments that the walk leaves out. `choices` can be clicked, and a
// screen that has them offers the same by buttons or a select, for a keyboard.
pub data Marks {
  walk: List<Leg> = [],
  skipped: List<Text> = [],
  closed: List<Text> = [],
  sights: List<Text> = [],
  choices: List<Text> = [],
  chosen: List<Text> = [],
}

pub view TrailMap(atlas: Atlas, marks: Marks, is_close_up: Bool = false, on.pick: Text) {
  live frame = if is_close_up { frame_round(of_interest(atlas, marks)) } else { whole_map }

  <figure>
    <Zoomable label="Sketch map" class="trail-map">
      <MapSheet atlas={atlas} marks={marks} frame={@frame} on.pick={on.pick(value)}/>
    </Zoomable>
    <MapKey marks={marks}/>
  </figure>
}

// A map with a route on it shows the other paths in gray, and not in their grades' colors.
fn Marks.has_route(self) -> Bool { not (@walk.is_empty() and @skipped.is_empty()) }

view MapKey(marks: Marks) {
  <figcaption>
    if not marks.has_route() {
      for grade in Grade.all key grade { <span class="key grade-{grade.name}">{grade.label}</span> }
    }
    if not marks.walk.is_empty() { <span class="key key-route">"Route"</span> }
    if marks.walk.any(leg => leg.is_detour) { <span class="key key-detour">"Detour"</span> }
    if not marks.skipped.is_empty() { <span class="key key-skipped">"Usual route"</span> }
    if not marks.closed.is_empty() { <span class="key key-closed">"Closed"</span> }
    if not marks.sights.is_empty() { <span class="key key-sight">"Sight"</span> }
    <span class="scale-note">"Not to scale"</span>
  </figcaption>
}

fn of_interest(atlas: Atlas, marks: Marks) -> List<Junction> {
  ids = marks.walk.map(leg => Text(leg.segment)) + marks.skipped
  ids
    .map(id => atlas.segment(id))
    .flat_map(segment => [atlas.junction(segment.from), atlas.junction(segment.to)])
}

// Sizes are in ems, so names and lines look the same however much of the map is shown. `children`
// are drawn on top.
pub view MapSheet(atlas: Atlas, marks: Marks, frame: Frame, on.pick: Text, children: view()) {
  live lines = curves(atlas)

  <svg
    class="sheet"
    class.has-route={marks.has_route()}
    viewBox="{frame.left} {frame.top} {frame.width} {frame.height}"
    font-size="{frame.width / 48}"
    role="img"
    aria-label="Sketch map of the paths, not to scale"
  >
    <Relief atlas={atlas}/>
    for line in @lines {
      <Trail line={line} atlas={atlas} marks={marks} on.pick={on.pick(line.id)}/>
    }
    for line in @lines if marks.closed.has(line.id) {
      <g
        class="closed-mark"
        data-segment={line.id}
        transform="translate({line.middle.x} {line.middle.y}) scale({F64(frame.width) / 480.0})"
      >
        <circle r="7"/>
        <path d="M-4 0H4"/>
      </g>
    }
    for id, junction in atlas.junctions key id {
      <Place
        junction={junction}
        number={number_of(id, marks.walk)}
        is_sight={marks.sights.has(id)}
      />
    }
    children()
  </svg>
}

// Higher junctions have a darker tint round them, which is enough to tell the hills from the
// valley.
view Relief(atlas: Atlas) {
  live heights = atlas.junctions.map((_, junction) => Int(junction.height))
  live lowest = @heights.min() else 0
  live span = max(300, (@heights.max() else 0) - @lowest)

  <radialGradient id="hill">
    <stop offset="0" class="hill"/>
    <stop offset="1" class="hill" stop-opacity="0"/>
  </radialGradient>
  for id, junction in atlas.junctions key id {
    <circle
      cx={junction.x}
      cy={junction.y}
      r="230"
      fill="url(#hill)"
      opacity={0.6 * F64(junction.height - @lowest) / F64(@span)}
    />
  }
}

view Trail(line: Curve, atlas: Atlas, marks: Marks, on.pick) {
  live segment = atlas.segments.get(line.id)
  live legs = marks.walk.filter(leg => leg.segment == line.id)

  <g
    class="trail grade-{(@segment?.grade else :easy).name}"
    class.walked={not @legs.is_empty()}
    class.detour={@legs.any(leg => leg.is_detour)}
    class.skipped={marks.skipped.has(line.id)}
    class.choice={marks.choices.has(line.id)}
    class.chosen={marks.chosen.has(line.id)}
    data-segment={line.id}
    role="presentation"
    on.click={if marks.choices.has(line.id) { on.pick() }}
  >
    <title>{@segment?.name else ""}</title>
    <path class="halo" d={line.path}/>
    <path class="line" d={line.path}/>
  </g>
}

// A junction that's passed twice has the number of the first time.
fn number_of(junction: Str, walk: [Leg]) -> Int? {
  if walk.first()?.from == junction { return 1 }
  walk.find_where(leg => leg.to == junction).map(position => position + 2)
}

view Place(junction: Junction, number: Int?, is_sight: Bool) {
  <g
    class="place"
    class.passed={number is not none}
    class.sight={is_sight}
    transform="translate({junction.x} {junction.y})"
  >
    if is_sight {
      <rect x="-0.72em" y="-0.72em" width="1.44em" height="1.44em" rx="0.25em"/>
    } else {
      <circle r={if number is none { "0.28em" } else { "0.72em" }}/>
    }
    if number is some(shown) { <text class="count" dy="0.35em">"{shown}"</text> }
    <text class="name" dy={if number is none and not is_sight { "1.4em" } else { "1.8em" }}>
      if is_sight { "★ " }
      {junction.name}
    </text>
  </g>
}
