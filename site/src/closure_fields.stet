// The parts of a form for a closure, whether a member reports it or an editor enters it.
import editing { Draft }
import locale
import ../../share/atlas { Atlas }
import ../../share/closure { Closure, SegmentId }
import ../../src/reports { Listed }
import ./layout { Field }
import ./trail_map { Marks, TrailMap }

// `report` is the one that's being reviewed. If its segment has since been split, the whole is
// still a choice.
pub view ClosureFields(atlas: Atlas, edit closure: Draft<Closure?>, report: read Listed? = none) {
  <div>
    <label>
      "Segment"
      <select value={edit @closure.segment} required>
        <option value="">"Choose here or on the map…"</option>
        if report is some(it) and not it.parts.is_empty() {
          <option value={it.closure.segment}>"All of what was {it.segment_name}"</option>
        }
        for id in ids_by_name(atlas) {
          segment = atlas.segment(id)
          <option value={id}>
            "{segment.name} ({atlas.junction_name(segment.from)} to {atlas.junction_name(segment.to)})"
          </option>
        }
      </select>
    </label>
  </div>
  <div class="fields">
    <Field label="First day closed" type="date" value={edit @closure.first_day} required/>
    <Field label="Last day, if known" type="date" value={edit @closure.last_day}/>
  </div>
  <div>
    <label>"What's wrong" <textarea value={edit @closure.reason} required></textarea></label>
  </div>
}

fn ids_by_name(atlas: Atlas) -> List<Text> {
  var ids = atlas.segments.keys()
  locale.sort_by(edit ids, id => atlas.segment(id).name)
  ids
}

pub view SegmentPicker(atlas: Atlas, edit segment: Draft<SegmentId>, report: read Listed? = none) {
  live chosen = if report is some(it)
      and it.closure.segment == @segment.text()
      and not it.parts.is_empty() {
    it.parts.map(part => Text(part.id))
  } else {
    [Text(@segment.text())]
  }

  <TrailMap
    atlas={atlas}
    marks={Marks { choices: atlas.segments.keys(), chosen: @chosen }}
    on.pick={if SegmentId.of(value) is some(id) { @segment.set(id) }}
  />
}
