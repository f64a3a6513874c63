// The segments and junctions that routes are made from. Anyone can look, and an editor can change
// them.
import icons { Icon }
import widgets/tabs
import ../../src/account
import ../../src/network
import ./junction_dialog { JunctionDialog }
import ./junction_table { JunctionTable }
import ./layout { Shell }
import ./segment_table { SegmentTable }
import ./trail_map { Marks, TrailMap }

table Listing | label: Str {
  segments    | "Segments"
  junctions   | "Junctions"
}

type Editing = nothing | junction(id: Text?)

view NetworkScreen(edit show: Listing = :segments) at "/network" in Shell {
  live viewer = await Server.account.viewer()
  live atlas = await Server.network.atlas()
  var editing = Editing.nothing

  <title>"Network"</title>
  <main class="flow">
    <header>
      <hgroup>
        <h1>"Network"</h1>
        <p>
          "Every route is a chain of these segments, so a change here reaches all of its guides."
        </p>
      </hgroup>
      if @viewer.is_editor {
        <button
          on.click={
            @show = :junctions
            @editing = :junction(none)
          }
        >
          <Icon name={icons.map_pin_plus}/>
          "Add a junction"
        </button>
        <a class="button primary" href="/network/new-segment">
          <Icon name={icons.plus}/>"Add a segment"
        </a>
      }
    </header>
    if not @atlas.junctions.is_empty() {
      <div class="lone-map"><TrailMap atlas={@atlas} marks={Marks {}}/></div>
    }
    <tabs.Tabs
      id="listing"
      aria-label="Listing"
      items={Listing.all}
      selected={@show}
      on.select={@show = value}
    >
      view label(listing) { "{listing.label}" }
    </tabs.Tabs>
    <tabs.Panel id="listing">
      match @show {
        :segments => <SegmentTable atlas={@atlas} may_edit={@viewer.is_editor}/>
        :junctions => <JunctionTable
          atlas={@atlas}
          may_edit={@viewer.is_editor}
          on.edit={@editing = :junction(value)}
        />
      }
    </tabs.Panel>
    if @editing is :junction(id) {
      <JunctionDialog atlas={@atlas} id={id} on.close={@editing = :nothing}/>
    }
  </main>
}
