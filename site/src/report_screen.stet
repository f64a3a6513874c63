// Where a member reports a closure.
import drafts
import editing { Draft }
import router
import widgets/toasts
import ../../share/closure { Closure }
import ../../src/account
import ../../src/closures
import ../../src/network
import ../../src/reports
import ./cancel_button { CancelButton }
import ./closure_fields { ClosureFields, SegmentPicker, every_segment }
import ./layout { Shell }
import ./wording

view NewReportScreen() at "/reports/new" in Shell {
  // A visitor is refused this, and so is asked to sign in before they've typed anything.
  live name = await Server.account.my_name()
  live atlas = await Server.network.atlas()
  live board = await Server.closures.board()
  var draft = Draft<Closure?>.blank().preset((edit new) => new.first_day.set(@board.today))
  live choices = every_segment(@atlas)
  live known = @board.notices.filter(notice => notice.closure.segment == @draft.segment.text())

  <title>"Report a closure"</title>
  <main class="flow">
    <hgroup>
      <h1>"Report a closure"</h1>
      <p>
        "Thank you, {@name}. If an editor accepts this, the guides will change, and may quote you without your name."
      </p>
    </hgroup>
    <div class="beside">
      <form
        edits={edit @draft}
        key="new"
        on.submit={
          await Server.reports.send(form)
          form.reset()
          toasts.show("Your report is with the editors.", kind: :success)
          router.push("/reports")
        }
      >
        <drafts.Autosave name="report"/>
        <ClosureFields choices={@choices} closure={edit @draft}/>
        for notice in @known {
          <p class="alert warning" role="status">
            "The guides already have {notice.segment_name} as closed {wording.days(notice.closure)}."
          </p>
        }
        <footer>
          <CancelButton back_to="/reports"/>
          <button class="primary">"Send report"</button>
        </footer>
      </form>
      <div class="drawings">
        <SegmentPicker atlas={@atlas} choices={@choices} segment={edit @draft.segment}/>
      </div>
    </div>
  </main>
}
