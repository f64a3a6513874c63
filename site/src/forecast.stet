// What an editor is shown of a closure's forecast, before they save it.
import time { Date }
import ../../share/atlas { Atlas }
import ../../share/closure { SegmentId }
import ../../src/forecast { RouteForecast, Span }
import ./standing_badge { StandingBadge }
import ./wording

// The segment and days are none while their fields are blank or don't fit. `replacing` is the id of
// the closure that's being edited.
pub view Forecast(
  atlas: Atlas,
  segment: SegmentId?,
  first_day: Date?,
  last_day: Date?,
  replacing: Text? = none,
) {
  if segment is some(id) and first_day is some(first) and first <= (last_day else first) {
    <ForecastCard
      atlas={atlas}
      segment={id}
      first_day={first}
      last_day={last_day}
      replacing={replacing}
    />
  }
}

type Progress = waiting | done(routes: List<RouteForecast>) | failed(message: Text)

// A live query would be run again every 2 seconds, and a save would wait for it. So a task asks for
// the forecast, and starts over as soon as the one that's shown could be wrong.
view ForecastCard(
  atlas: Atlas,
  segment: SegmentId,
  first_day: Date,
  last_day: Date?,
  replacing: Text?,
) {
  live basis = Server.forecast.basis()
  var progress = Progress.waiting
  var retries = 0

  task ask {
    restart on segment, first_day, last_day, @basis, @retries

    @progress = :waiting
    await sleep(300ms)  // A year that's being typed passes through three others.
    routes = await Server.forecast.of_closing(segment, first_day, last_day, replacing) catch e {
      @progress = :failed(e.message)
      return
    }

    @progress = :done(routes)
  }

  <div class="card stack forecast">
    <h3>"What this does to the guides"</h3>
    match @progress {
      :waiting => <p class="muted" role="status">"Working out every day from today on…"</p>
      :done(routes) => <Changes atlas={atlas} routes={routes}/>
      :failed(message) => <p role="alert">
        "That couldn't be worked out. {message} "
        <button type="button" class="link" on.click={@retries += 1}>"Try again"</button>
      </p>
    }
  </div>
}

view Changes(atlas: Atlas, routes: List<RouteForecast>) {
  if routes.is_empty() {
    <p class="muted">"No walk changes, on any day from today on."</p>
    return
  }
  <p class="muted">"From today on. Days on which a route's walk wouldn't change are left out."</p>
  <ul>
    for changed in routes {
      <li>
        <h4>{changed.route}</h4>
        <ul>
          for span in changed.spans { <SpanRow atlas={atlas} span={span}/> }
        </ul>
      </li>
    }
  </ul>
}

view SpanRow(atlas: Atlas, span: Span) {
  <li class="span" class.closed={span.outcome.standing is :closed}>
    <div>{wording.span(span.first_day, span.last_day)}</div>
    <div class="outcome">
      if span.outcome.distance is some(meters) {
        <span class="muted">{wording.distance(meters)}</span>
      }
      <StandingBadge standing={span.outcome.standing}/>
    </div>
    if not span.outcome.missed_sights.is_empty() {
      <div class="missed-sights">
        "Misses {wording.sights(atlas.junction_names(span.outcome.missed_sights))}"
      </div>
    }
  </li>
}
