// The parts of a form for a closure, whether a member reports it or an editor enters it.
import editing { Draft }
import locale
import time
import ../../share/atlas { Atlas }
import ../../share/closure { Closure, SegmentId }
import ../../src/effects
import ./layout { Field }
import ./standing_badge { StandingBadge }
import ./trail_map { Marks, TrailMap }
import ./wording

pub view ClosureFields(atlas: Atlas, edit closure: Draft<Closure?>) {
  <div>
    <label>
      "Segment"
      <select value={edit @closure.segment} required>
        <option value="">"Choose here or on the map…"</option>
        for id in ids_by_name(atlas) {
          segment = atlas.segment(id)
          <option value={id}>
            "{segment.name} ({atlas.junction_name(segment.from)} to {atlas.junction_name(segment.to)})"
          </option>
        }
      </select>
    </label>
  </div>
  <div class="fields">
    <Field label="First day closed" type="date" value={edit @closure.first_day} required/>
    <Field label="Last day, if known" type="date" value={edit @closure.last_day}/>
  </div>
  <div>
    <label>"What's wrong" <textarea value={edit @closure.reason} required></textarea></label>
  </div>
}

fn ids_by_name(atlas: Atlas) -> List<Text> {
  var ids = atlas.segments.keys()
  locale.sort_by(edit ids, id => atlas.segment(id).name)
  ids
}

pub view SegmentPicker(atlas: Atlas, edit segment: Draft<SegmentId>) {
  <TrailMap
    atlas={atlas}
    marks={Marks { choices: atlas.segments.keys(), chosen: @segment.text() }}
    on.pick={if SegmentId.of(value) is some(id) { @segment.set(id) }}
  />
}

// Only for an editor. `replacing` is the id of the closure that's being edited.
pub view Effects(closure: Draft<Closure?>, replacing: Text? = none) {
  if closure.segment.value() is some(segment) and closure.first_day.value() is some(first_day) {
    <Forecast
      segment={segment}
      first_day={first_day}
      last_day={closure.last_day.value()}
      replacing={replacing}
    />
  }
}

view Forecast(segment: Text, first_day: time.Date, last_day: time.Date?, replacing: Text?) {
  live forecast = Server.effects.of_closing(segment, first_day, last_day, replacing)

  if @forecast is some(forecast) {
    <div class="card stack effects">
      <h3>"What this does to the guides on {locale.date(forecast.day)}"</h3>
      if forecast.effects.is_empty() {
        <p class="muted">"Nothing. No walk has to change that day."</p>
      }
      <ul class="list">
        for effect in forecast.effects {
          <li>
            <div>{effect.route}</div>
            if effect.distance is some(meters) {
              <span class="muted">{wording.distance(meters)}</span>
            }
            <StandingBadge standing={effect.standing}/>
          </li>
        }
      </ul>
    </div>
  }
}
