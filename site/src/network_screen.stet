// The junctions that routes are made from. Anyone can look, and an editor can change them.
import icons { Icon }
import ../../src/account
import ../../src/network
import ./junction_dialog { JunctionDialog }
import ./junction_table { JunctionTable }
import ./layout { Shell }

type Editing = nothing | junction(id: Text?)

view NetworkScreen() at "/network" in Shell {
  live viewer = await Server.account.viewer()
  live atlas = await Server.network.atlas()
  var editing = Editing.nothing

  <title>"Network"</title>
  <main class="flow">
    <header>
      <hgroup>
        <h1>"Network"</h1>
        <p>
          "Every route is a chain of these segments, so a change here reaches all of its guides."
        </p>
      </hgroup>
      if @viewer.is_editor {
        <button on.click={@editing = :junction(none)}>
          <Icon name={icons.map_pin_plus}/>
          "Add a junction"
        </button>
      }
    </header>
    <JunctionTable
      atlas={@atlas}
      may_edit={@viewer.is_editor}
      on.edit={@editing = :junction(value)}
    />
    if @editing is :junction(id) {
      <JunctionDialog atlas={@atlas} id={id} on.close={@editing = :nothing}/>
    }
  </main>
}
