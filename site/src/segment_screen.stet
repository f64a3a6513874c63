// Where an editor enters a segment, with its figures and its directions each way.
import editing { Draft }
import router
import ../../share/atlas { Atlas }
import ../../share/trail { Segment }
import ../../src/network
import ../../src/segments
import ./grades { GradeField }
import ./junction_field { JunctionField }
import ./layout { Field, Narrow }
import ./segment_fields { DirectionFields, FigureFields, HeightHint }

view NewSegmentScreen() at "/network/new-segment" in Narrow {
  live atlas = await Server.network.atlas_to_edit()

  <title>"Add a segment"</title>
  <h1>"Add a segment"</h1>
  if @atlas.junctions.size < 2 {
    <p class="empty">
      "A segment joins two junctions, so " <a href="/network">"add those first"</a> "."
    </p>
  } else {
    <SegmentForm atlas={@atlas} id={none}/>
  }
}

view EditSegmentScreen(id: Text) at "/network/segments/{id}" in Narrow {
  live atlas = await Server.network.atlas_to_edit()

  <title>"Edit a segment"</title>
  <h1>"Edit a segment"</h1>
  if @atlas.segments.has(id) {
    <SegmentForm atlas={@atlas} id={id}/>
  } else {
    <p class="empty">"That segment has been removed."</p>
  }
}

view SegmentForm(atlas: Atlas, id: Text?) {
  live saved: Segment? = if id is some(known) { atlas.segments.get(known) } else { none }
  var draft = Draft.of(@saved)
  live from = atlas.junctions.get(@draft.from.text())
  live to = atlas.junctions.get(@draft.to.text())

  <form
    class="card"
    edits={edit @draft}
    key={id else ""}
    on.submit={
      if id is some(known) {
        await Server.segments.update(known, form)
      } else {
        _ = await Server.segments.add(form)
      }
      router.push("/network")
    }
  >
    <Field label="Name" value={edit @draft.name} placeholder="Mill Bridge" required autofocus/>
    <div class="fields">
      <JunctionField label="From" atlas={atlas} value={edit @draft.from}/>
      <JunctionField label="To" atlas={atlas} value={edit @draft.to}/>
    </div>
    <FigureFields
      distance={edit @draft.distance}
      climb={edit @draft.climb}
      descent={edit @draft.descent}
    />
    if @from is some(start) and @to is some(end) {
      <HeightHint
        gain={end.height - start.height}
        climb={@draft.climb.value()}
        descent={@draft.descent.value()}
      />
    }
    <div class="fields">
      <GradeField label="Difficulty" value={edit @draft.grade}/>
      <label>
        "If it both climbs and descends"
        <select value={edit @draft.shape}>
          <option value="over_a_top">"It goes over a top"</option>
          <option value="through_a_dip">"It goes through a dip"</option>
        </select>
      </label>
    </div>
    <DirectionFields
      from={@from?.name else "the start"}
      to={@to?.name else "the end"}
      there={edit @draft.directions}
      back={edit @draft.directions_back}
    />
    <footer>
      <button type="button" on.click={router.push("/network")}>"Cancel"</button>
      <button class="primary">"Save segment"</button>
    </footer>
  </form>
}
