import editing { Draft }
import widgets/dialog
import ../../share/atlas { Atlas }
import ../../share/trail { Junction }
import ../../src/junctions
import ./layout { Field }
import ./spot_picker { SpotPicker }

// Edits the junction that has this id, or adds one if there's no id.
pub view JunctionDialog(atlas: Atlas, id: Text?, on.close) {
  live saved: Junction? = if id is some(known) { atlas.junctions.get(known) } else { none }
  live title = if id is none { "Add a junction" } else { "Edit a junction" }
  var draft = Draft.of(@saved)

  <dialog.AlertDialog class="junction-dialog" aria-label={@title} on.close={on.close()}>
    <form
      edits={edit @draft}
      key={id else ""}
      on.submit={
        if id is some(known) {
          await Server.junctions.update(known, form)
        } else {
          _ = await Server.junctions.add(form)
        }
        on.close()
      }
    >
      <h2>{@title}</h2>
      <div class="fields">
        <Field label="Name" value={edit @draft.name} required autofocus/>
        <Field label="Height in meters" inputmode="numeric" value={edit @draft.height} required/>
      </div>
      <SpotPicker atlas={atlas} x={edit @draft.x} y={edit @draft.y}/>
      <footer>
        <button type="button" on.click={on.close()}>"Cancel"</button>
        <button class="primary">"Save junction"</button>
      </footer>
    </form>
  </dialog.AlertDialog>
}
