// What an editor is shown of a closure's effects, before they save it.
import editing { Draft }
import time { Date }
import ../../share/closure { Closure, SegmentId }
import ../../src/effects { Effect, Span }
import ./standing_badge { StandingBadge }
import ./wording

// `replacing` is the id of the closure that's being edited.
pub view Effects(closure: Draft<Closure?>, replacing: Text? = none) {
  last_day = closure.last_day.value()

  if closure.segment.value() is some(segment)
      and closure.first_day.value() is some(first_day)
      and first_day <= (last_day else first_day) {
    <Forecast segment={segment} first_day={first_day} last_day={last_day} replacing={replacing}/>
  }
}

view Forecast(segment: SegmentId, first_day: Date, last_day: Date?, replacing: Text?) {
  live forecast = Server.effects.of_closing(segment, first_day, last_day, replacing)

  if @forecast is some(effects) {
    <div class="card stack effects">
      <h3>"What this does to the guides"</h3>
      <Changes effects={effects}/>
    </div>
  }
}

view Changes(effects: List<Effect>) {
  if effects.is_empty() {
    <p class="muted">"No walk changes, on any day from today on."</p>
    return
  }
  <p class="muted">"From today on. Days on which a route's walk wouldn't change are left out."</p>
  <ul>
    for effect in effects {
      <li>
        <h4>{effect.route}</h4>
        <ul>
          for span in effect.spans { <SpanRow span={span}/> }
        </ul>
      </li>
    }
  </ul>
}

view SpanRow(span: Span) {
  <li class="span" class.closed={span.outcome.standing is :closed}>
    <div>{wording.span(span.first_day, span.last_day)}</div>
    <div class="outcome">
      if span.outcome.distance is some(meters) {
        <span class="muted">{wording.distance(meters)}</span>
      }
      <StandingBadge standing={span.outcome.standing}/>
    </div>
  </li>
}
