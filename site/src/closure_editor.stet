// Where an editor closes a segment without a report, or changes a closure.
import drafts
import editing { Draft }
import router
import time { Date }
import ../../share/atlas { Atlas }
import ../../share/closure { Closure }
import ../../src/closures
import ../../src/network
import ./cancel_button { CancelButton }
import ./closure_fields { ClosureFields, SegmentPicker, every_segment }
import ./forecast { Forecast }
import ./layout { Shell }

view NewClosureScreen() at "/closures/new" in Shell {
  live atlas = await Server.network.atlas_to_edit()
  live board = await Server.closures.board()

  <title>"Close a segment"</title>
  <main class="flow">
    <h1>"Close a segment"</h1>
    <ClosureForm atlas={@atlas} today={@board.today} id={none} saved={none}/>
  </main>
}

view EditClosureScreen(id: Text) at "/closures/{id}/edit" in Shell {
  live atlas = await Server.network.atlas_to_edit()
  live board = await Server.closures.board()
  live saved = await Server.closures.to_edit(id)

  <title>"Edit a closure"</title>
  <main class="flow">
    <h1>"Edit a closure"</h1>
    <ClosureForm atlas={@atlas} today={@board.today} id={id} saved={@saved}/>
  </main>
}

view ClosureForm(atlas: Atlas, today: Date, id: Text?, saved: Closure?) {
  var draft = Draft.of(saved).preset((edit new) => if saved is none { new.first_day.set(today) })
  live choices = every_segment(atlas)

  <div class="beside">
    <form
      edits={edit @draft}
      key={id else ""}
      on.submit={
        if id is some(known) {
          await Server.closures.update(known, form)
        } else {
          await Server.closures.add(form)
        }
        router.push("/closures")
      }
    >
      <drafts.Autosave name="closure"/>
      <ClosureFields choices={@choices} closure={edit @draft}/>
      <Forecast
        atlas={atlas}
        segment={@draft.segment.value()}
        first_day={@draft.first_day.value()}
        last_day={@draft.last_day.value()}
        replacing={id}
      />
      <footer>
        <CancelButton back_to="/closures"/>
        <button class="primary">"Save closure"</button>
      </footer>
    </form>
    <div class="drawings">
      <SegmentPicker atlas={atlas} choices={@choices} segment={edit @draft.segment}/>
    </div>
  </div>
}
