// Height against distance. The lines stretch with the window, and the labels are HTML, so they
// don't.
import ../../share/profile { Point }
import ./wording

// The heights at the chart's foot and top, and the distance at its right edge.
data Scale { low: Int, high: Int, step: Int, distance: Int }

// At least `least_span` is shown, so that a level walk looks level.
fn scale_for(points: [Point], least_span: Int) -> Scale {
  heights = points.map(point => point.height)
  (lowest, highest) = (heights.min() else 0, heights.max() else 0)
  step = round_step(max(highest - lowest, least_span), 5)
  low = (lowest - 1).floor_div(step) * step
  high = max(highest + 1, low + least_span).ceil_div(step) * step
  Scale { low, high, step, distance: max(1, points.last()?.distance else 0) }
}

// The least of 1, 2, 5, 10, 20 and so on that covers `span` in `count` steps.
fn round_step(span: Int, count: Int) -> Int {
  var unit = 1
  loop {
    for step in [unit, unit * 2, unit * 5] {
      if step * count >= span { return step }
    }

    unit *= 10
  }
}

// Both are percentages, from the left and from the top.
fn Scale.x(self, distance: Int) -> F64 { percent(distance, @distance) }
fn Scale.y(self, height: Int) -> F64 { percent(@high - height, @high - @low) }

fn percent(part: Int, whole: Int) -> F64 { (F64(part) * 1_000.0 / F64(whole)).round() / 10.0 }

fn Scale.spot(self, point: Point) -> Text { "{@x(point.distance)},{@y(point.height)}" }

fn Scale.heights(self) -> List<Int> {
  List.filled_by((@high - @low) / @step + 1, i => @low + i * @step)
}

fn Scale.distances(self) -> List<Int> {
  step = round_step(@distance, 6)
  List.filled_by(@distance / step + 1, i => i * step)
}

// Each junction is numbered, as it is in the directions and on the map.
pub view HeightChart(points: List<Point>) {
  live scale = scale_for(points, 100)
  live heights = points.map(point => point.height)
  live range = "{wording.height(@heights.min() else 0)} to {wording.height(@heights.max() else 0)}"

  <div class="height-chart" role="img" aria-label="Height chart, from {@range}">
    for height in @scale.heights() {
      <span class="level" style.top="{@scale.y(height)}%">
        <span>{wording.height(height)}</span>
      </span>
    }
    for distance in @scale.distances() {
      <span class="milestone" style.left="{@scale.x(distance)}%">
        if distance == 0 { "0" } else { "{wording.distance(distance)}" }
      </span>
    }
    <Slopes points={points} scale={@scale}/>
    for i, point in points.filter(point => point.is_junction) key i {
      <span
        class="stop"
        class.sight={point.is_sight}
        style.left="{@scale.x(point.distance)}%"
        style.top="{@scale.y(point.height)}%"
      >
        "{i + 1}"
      </span>
    }
  </div>
}

// Just the outline, for a route's card. Cards share a scale, so that they can be compared.
pub view Skyline(points: List<Point>, span: Int) {
  live lowest = points.map(point => point.height).min() else 0
  live scale = Scale { ..scale_for(points, span), low: @lowest - span / 5, high: @lowest + span }

  <div class="skyline" aria-hidden="true"><Slopes points={points} scale={@scale}/></div>
}

// The most that any of these walks rises above its lowest point, unless they're all nearly level.
pub fn shared_span(lines: [List<Point>]) -> Int {
  heights = lines.map(points => points.map(point => point.height))
  max(200, heights.map(line => (line.max() else 0) - (line.min() else 0)).max() else 0)
}

view Slopes(points: List<Point>, scale: Scale) {
  <svg viewBox="0 0 100 100" preserveAspectRatio="none">
    for i, run in runs(points) key i {
      line = run.map(point => scale.spot(point)).join(" ")
      (first, last) = (run[0], run[run.size - 1])
      <g class.detour={last.is_detour}>
        <polygon points="{scale.x(first.distance)},100 {line} {scale.x(last.distance)},100"/>
        <polyline points={line}/>
      </g>
    }
  </svg>
}

// Cuts the line wherever a detour begins or ends. The point at a cut is in both runs.
fn runs(points: [Point]) -> List<List<Point>> {
  var found = List<List<Point>>()
  for i in 1..points.size {
    if i == 1 or points[i].is_detour != points[i - 1].is_detour { found.push([points[i - 1]]) }
    found[found.size - 1].push(points[i])
  }

  found
}
