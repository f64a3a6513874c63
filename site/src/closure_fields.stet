// The parts of a form for a closure, whether a member reports it or an editor enters it.
import editing { Draft }
import ../../share/atlas { Atlas }
import ../../share/closure { Closure, SegmentId }
import ./layout { Field }
import ./sorting { ids_by_name }
import ./trail_map { Marks, TrailMap }

// Something that a closure can be on. `segments` are those that it would shut.
pub data Choice { key id: Text, label: Text, segments: List<Text> }

pub fn every_segment(atlas: Atlas) -> List<Choice> {
  ids_by_name(atlas.segments, it => Text(it.name)).map(id => {
    segment = atlas.segment(id)
    ends = "{atlas.junction_name(segment.from)} to {atlas.junction_name(segment.to)}"
    Choice { id, label: "{segment.name} ({ends})", segments: [id] }
  })
}

pub view ClosureFields(choices: List<Choice>, edit closure: Draft<Closure?>) {
  <div>
    <label>
      "Segment"
      <select value={edit @closure.segment} required>
        <option value="">"Choose here or on the map…"</option>
        for choice in choices { <option value={choice.id}>{choice.label}</option> }
      </select>
    </label>
  </div>
  <div class="fields">
    <Field label="First day closed" type="date" value={edit @closure.first_day} required/>
    <Field label="Last day, if known" type="date" value={edit @closure.last_day}/>
  </div>
  <div>
    <label>"What's wrong" <textarea value={edit @closure.reason} required></textarea></label>
  </div>
}

pub view SegmentPicker(atlas: Atlas, choices: List<Choice>, edit segment: Draft<SegmentId>) {
  live chosen = choices.first_where(choice => choice.id == @segment.text())?.segments else []

  <TrailMap
    atlas={atlas}
    marks={Marks { choices: atlas.segments.keys(), chosen: @chosen }}
    on.pick={if SegmentId.of(value) is some(id) { @segment.set(id) }}
  />
}
