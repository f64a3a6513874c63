// Where an editor names a route, grades it and chains its segments.
import calls
import drafts
import editing { Draft }
import router
import widgets/dialog
import ../../share/atlas { Atlas }
import ../../share/profile
import ../../share/route { possible_sights }
import ../../share/route_entry { RouteEntry }
import ../../share/walk { Leg }
import ../../src/club_routes
import ../../src/network
import ./cancel_button { CancelButton }
import ./chain_builder { ChosenLegs, WaysOn, legs_so_far, ways_on }
import ./grades { GradeField }
import ./height_chart { HeightChart }
import ./junction_field { JunctionField }
import ./layout { Field, Shell }
import ./totals_view { TotalsView }
import ./trail_map { Marks, TrailMap }

view NewRouteScreen() at "/new-route" in Shell {
  live atlas = await Server.network.atlas_to_edit()

  <title>"Add a route"</title>
  <main class="flow">
    <h1>"Add a route"</h1>
    if @atlas.segments.is_empty() {
      <p class="empty">
        "A route is a chain of segments, so " <a href="/network">"add those first"</a> "."
      </p>
    } else {
      <RouteForm atlas={@atlas} id={none} saved={none}/>
    }
  </main>
}

view EditRouteScreen(id: Text) at "/routes/{id}/edit" in Shell {
  live atlas = await Server.network.atlas_to_edit()
  live saved = await Server.club_routes.to_edit(id)
  live decision = calls.deciding_on(@saved)

  <title>"Edit {@saved.name}"</title>
  <main class="flow">
    <header>
      <h1>"Edit {@saved.name}"</h1>
      <button
        class="ghost danger"
        on.click={
          if await dialog.confirm(
            "Remove {@saved.name}?",
            detail: "Its segments stay in the network.",
            accept: "Remove",
            is_destructive: true,
          ) {
            await Server.club_routes.remove(id, @decision.seen)
            router.replace("/")
          }
        }
      >
        "Remove route"
      </button>
    </header>
    <RouteForm atlas={@atlas} id={id} saved={@saved}/>
  </main>
}

view RouteForm(atlas: Atlas, id: Text?, saved: RouteEntry?) {
  // A reload only keeps the draft, so everything else is worked out from that.
  var draft = Draft.of(saved)
  live start = @draft.start.text()
  live chain = @draft.chain.map(part => Text(part.text()))
  live legs = legs_so_far(atlas, @start, @chain)
  live end = @legs.last()?.to else @start
  live marked = @draft.sights.value() else []
  live sights = possible_sights(@legs).filter(junction => @marked.has(junction))
  live chosen = @draft.grade.value() else :easy
  live grade = if @draft.may_raise_grade.value() == true {
    route_entry.raised(@chosen, @chain, atlas.segments)
  } else {
    @chosen
  }

  fn cut(size: Size) {
    @draft.chain.truncate(size)
    @draft.may_raise_grade.set(true)
  }

  fn go_on(segment_id: Text) {
    cut(@legs.size)
    @draft.chain.push(Draft.of(segment_id))
  }

  <div class="beside">
    <form
      edits={edit @draft}
      key={id else ""}
      on.submit={
        if id is some(known) {
          await Server.club_routes.update(known, form)
          router.push("/routes/{known}")
        } else {
          added = await Server.club_routes.add(form)
          router.push("/routes/{added}")
        }
      }
    >
      // The page keeps what's in a field by itself, but not a chain.
      <drafts.Autosave name="route"/>
      <Field label="Name" value={edit @draft.name} required/>
      <div><label>"Description" <textarea value={edit @draft.summary}></textarea></label></div>
      <div class="fields">
        <JunctionField label="Start" atlas={atlas} value={edit @draft.start}/>
        <GradeField
          label="Grade, which also limits detours"
          value={@grade}
          form-part={edit @draft.grade}
          on.change={
            @draft.grade.set(value)
            @draft.may_raise_grade.set(false)
          }
        />
      </div>
      <div class="stack" tabindex="-1" form-part={edit @draft.chain}>
        <ChosenLegs atlas={atlas} legs={@legs} on.cut={cut(value)}/>
        if @draft.chain.size > @legs.size {
          <p class="alert warning" role="status">
            "The rest of the route doesn't join up from here. Put its start back if you changed that, or choose where to go next to replace it."
          </p>
        }
        if atlas.junctions.has(@end) {
          <WaysOn atlas={atlas} junction={@end} on.choose={go_on(value)}/>
        }
      </div>
      <SightsField atlas={atlas} legs={@legs} sights={edit @draft.sights}/>
      <footer>
        <CancelButton back_to={if id is some(known) { "/routes/{known}" } else { "/" }}/>
        <button class="primary">"Save route"</button>
      </footer>
    </form>
    <Preview atlas={atlas} legs={@legs} sights={@sights} end={@end} on.choose={go_on(value)}/>
  </div>
}

// A junction has one box, however often the route passes it.
view SightsField(atlas: Atlas, legs: List<Leg>, edit sights: Draft<List<Text>>) {
  if legs.is_empty() { return }

  <fieldset class="sights-field">
    <legend>"Sights"</legend>
    <small class="muted">"A detour still takes walkers to these, if they can be reached."</small>
    for id in possible_sights(legs) {
      <label>
        <input type="checkbox" value={id} checked={edit @sights}/>{atlas.junction_name(id)}
      </label>
    }
  </fieldset>
}

view Preview(atlas: Atlas, legs: List<Leg>, sights: List<Text>, end: Text, on.choose: Text) {
  live choices = ways_on(atlas, end).map(leg => Text(leg.segment))

  <div class="drawings">
    <TrailMap
      atlas={atlas}
      marks={Marks { walk: legs, sights, choices: @choices }}
      on.pick={on.choose(value)}
    />
    if not legs.is_empty() {
      <TotalsView totals={walk.totals(legs)}/>
      <figure class="card"><HeightChart points={profile.of(legs, sights, atlas)}/></figure>
    }
  </div>
}
