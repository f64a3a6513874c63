// Where an editor splits a segment at a new junction.
import calls { Seen }
import drafts
import editing { Draft }
import router
import ../../share/atlas { Atlas }
import ../../share/split { Part, Split }
import ../../share/trail { Junction, MapX, MapY, Segment }
import ../../src/network
import ../../src/splits
import ./cancel_button { CancelButton }
import ./layout { Field, Narrow }
import ./segment_fields { DirectionFields, FigureFields, HeightHint }
import ./spot_picker { SpotPicker }

view SplitScreen(id: Text) at "/network/segments/{id}/split" in Narrow {
  live atlas = await Server.network.atlas_to_edit()

  // This doesn't follow other editors' changes, so the server can refuse a split that's out of
  // date, and what was typed stays on the screen.
  var opened = @atlas.segments.get(id).map(whole => Opened.of(whole, @atlas))

  <title>"Split a segment"</title>
  if @opened is some(it) {
    <h1>"Split {it.whole.name}"</h1>
    <SplitForm atlas={@atlas} id={id} opened={it}/>
  } else {
    <h1>"Split a segment"</h1>
    <p class="empty">"That segment has been split or removed."</p>
  }
}

data Opened { whole: Segment, from: Junction, to: Junction }

fn Opened.of(whole: Segment, atlas: Atlas) -> Opened {
  Opened { whole, from: atlas.junction(whole.from), to: atlas.junction(whole.to) }
}

fn suggest(edit new: Draft<Split>, opened: Opened) {
  Opened { whole, from, to } = opened
  new.junction.x.set(MapX((from.x + to.x) / 2))
  new.junction.y.set(MapY((from.y + to.y) / 2))
  new.first.name.set(whole.name)
  new.first.directions.set(whole.directions)
  new.first.directions_back.set(whole.directions_back)
  new.second.directions.set(whole.directions)
  new.second.directions_back.set(whole.directions_back)
}

view SplitForm(atlas: Atlas, id: Text, opened: Opened) {
  var draft = Draft<Split>.blank().preset((edit new) => suggest(edit new, opened))
  live whole = opened.whole
  live middle = @draft.junction.name.value() else "the new junction"
  live height = @draft.junction.height.value()
  live distance_left = left_of(@whole.distance, @draft.distance.value(), least: 1)
  live climb_left = left_of(@whole.climb, @draft.climb.value())
  live descent_left = left_of(@whole.descent, @draft.descent.value())

  <form
    class="card"
    edits={edit @draft}
    key={id}
    on.submit={
      // allow(unchecked-edit): No refresh changes this value, which is from when the form was opened.
      await Server.splits.save(id, Seen.of(@whole), form)
      router.push("/network")
    }
  >
    <drafts.Autosave name="split"/>
    <p class="muted">
      "It's {meters(@whole.distance)} long, with {meters(@whole.climb)} of climb and {meters(@whole.descent)} of descent. Its routes will take both parts, and its closures will shut both."
    </p>
    <h2>"The new junction"</h2>
    <div class="fields">
      <Field label="Junction's name" value={edit @draft.junction.name} required autofocus/>
      <Field
        label="Height in meters"
        inputmode="numeric"
        value={edit @draft.junction.height}
        required
      />
    </div>
    <SpotPicker atlas={atlas} chosen={[id]} x={edit @draft.junction.x} y={edit @draft.junction.y}/>

    <h2>"First part, from {opened.from.name} to {@middle}"</h2>
    <FigureFields
      distance={edit @draft.distance}
      climb={edit @draft.climb}
      descent={edit @draft.descent}
    />
    if @height is some(known) {
      <HeightHint
        gain={known - opened.from.height}
        climb={@draft.climb.value()}
        descent={@draft.descent.value()}
      />
    }
    <PartFields which="First" from={opened.from.name} to={@middle} part={edit @draft.first}/>

    <h2>"Second part, from {@middle} to {opened.to.name}"</h2>
    <dl class="stats left-over" aria-live="polite">
      <div><dt>"Distance"</dt><dd>{meters(@distance_left)}</dd></div>
      <div><dt>"Climb"</dt><dd>{meters(@climb_left)}</dd></div>
      <div><dt>"Descent"</dt><dd>{meters(@descent_left)}</dd></div>
    </dl>
    if @height is some(known) {
      <HeightHint gain={opened.to.height - known} climb={@climb_left} descent={@descent_left}/>
    }
    <PartFields which="Second" from={@middle} to={opened.to.name} part={edit @draft.second}/>
    <footer>
      <CancelButton back_to="/network"/>
      <button class="primary">"Save split"</button>
    </footer>
  </form>
}

// It's none until the first part has a figure that fits.
fn left_of(whole: Int, first: Int?, least: Int = 0) -> Int? {
  left = whole - try first
  if left >= least { left } else { none }
}

// Figures are given to the meter here, since a part may be just 1 m long.
fn meters(count: Int?) -> Text { "{(count else return "–").with_commas()} m" }

view PartFields(which: Str, from: Str, to: Str, edit part: Draft<Part>) {
  <Field label="{which} part's name" value={edit @part.name} required/>
  <DirectionFields
    from={from}
    to={to}
    there={edit @part.directions}
    back={edit @part.directions_back}
  />
}
