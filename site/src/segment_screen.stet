// Where an editor enters a segment, with its figures and its directions each way.
import editing { Draft }
import router
import ../../share/atlas { Atlas }
import ../../share/trail { Segment }
import ../../src/network
import ../../src/segments
import ./grades { GradeField }
import ./junction_field { JunctionField }
import ./layout { Field, Narrow }
import ./wording

view NewSegmentScreen() at "/network/new-segment" in Narrow {
  live atlas = await Server.network.atlas_to_edit()

  <title>"Add a segment"</title>
  <h1>"Add a segment"</h1>
  if @atlas.junctions.size < 2 {
    <p class="empty">
      "A segment joins two junctions, so " <a href="/network">"add those first"</a> "."
    </p>
  } else {
    <SegmentForm atlas={@atlas} id={none}/>
  }
}

view EditSegmentScreen(id: Text) at "/network/segments/{id}" in Narrow {
  live atlas = await Server.network.atlas_to_edit()

  <title>"Edit a segment"</title>
  <h1>"Edit a segment"</h1>
  if @atlas.segments.has(id) {
    <SegmentForm atlas={@atlas} id={id}/>
  } else {
    <p class="empty">"That segment has been removed."</p>
  }
}

view SegmentForm(atlas: Atlas, id: Text?) {
  live saved: Segment? = if id is some(known) { atlas.segments.get(known) } else { none }
  var draft = Draft.of(@saved)
  live from = atlas.junctions.get(@draft.from.text())
  live to = atlas.junctions.get(@draft.to.text())

  <form
    class="card"
    edits={edit @draft}
    key={id else ""}
    on.submit={
      if id is some(known) {
        await Server.segments.update(known, form)
      } else {
        _ = await Server.segments.add(form)
      }
      router.push("/network")
    }
  >
    <Field label="Name" value={edit @draft.name} placeholder="Mill Bridge" required autofocus/>
    <div class="fields">
      <JunctionField label="From" atlas={atlas} value={edit @draft.from}/>
      <JunctionField label="To" atlas={atlas} value={edit @draft.to}/>
    </div>
    <div class="fields">
      <Field label="Distance in meters" inputmode="numeric" value={edit @draft.distance} required/>
      <Field label="Climb in meters" inputmode="numeric" value={edit @draft.climb} required/>
      <Field label="Descent in meters" inputmode="numeric" value={edit @draft.descent} required/>
    </div>
    if @from is some(start) and @to is some(end) {
      <HeightHint
        gain={end.height - start.height}
        climb={@draft.climb.value()}
        descent={@draft.descent.value()}
      />
    }
    <div class="fields">
      <GradeField label="Difficulty" value={edit @draft.grade}/>
      <label>
        "If it both climbs and descends"
        <select value={edit @draft.shape}>
          <option value="over_a_top">"It goes over a top"</option>
          <option value="through_a_dip">"It goes through a dip"</option>
        </select>
      </label>
    </div>
    <div>
      <label>
        "Directions to {@to?.name else "the end"}"
        <textarea value={edit @draft.directions} required></textarea>
      </label>
    </div>
    <div>
      <label>
        "Directions back to {@from?.name else "the start"}"
        <textarea value={edit @draft.directions_back} required></textarea>
      </label>
    </div>
    <footer>
      <button type="button" on.click={router.push("/network")}>"Cancel"</button>
      <button class="primary">"Save segment"</button>
    </footer>
  </form>
}

// Measured figures seldom agree to the meter, so one that's well out is only pointed at.
const allowed_height_error = 10

pub view HeightHint(gain: Int, climb: Int?, descent: Int?) {
  live is_out =
    climb is some(up) and descent is some(down) and (up - down - gain).abs() > allowed_height_error

  <p class={if @is_out { "alert warning" } else { "muted" }} role="status">
    if gain == 0 {
      "Both ends are at the same height, so the climb and the descent should be equal."
    } else if gain > 0 {
      "It ends {wording.height(gain)} higher, so the climb should be that much more than the descent."
    } else {
      "It ends {wording.height(-gain)} lower, so the descent should be that much more than the climb."
    }
  </p>
}
