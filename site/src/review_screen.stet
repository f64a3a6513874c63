// Where an editor accepts or declines a report.
import editing { Draft }
import router
import widgets/toasts
import ../../share/atlas { Atlas }
import ../../share/closure { Closure }
import ../../src/network
import ../../src/reports { Listed }
import ./closure_fields { ClosureFields, SegmentPicker }
import ./forecast { Effects }
import ./layout { Field, Shell }
import ./reports_screen { ReportSummary }

view ReviewScreen(id: Text) at "/reports/{id}/review" in Shell {
  live atlas = await Server.network.atlas_to_edit()
  live report = await Server.reports.one(id)

  <title>"Review a report"</title>
  <main class="flow">
    <h1>"Review a report"</h1>
    <ul class="cards"><li class="card"><ReportSummary report={@report}/></li></ul>
    if @report.status is :waiting {
      <DecisionForm atlas={@atlas} report={@report}/>
    } else {
      <p>"This report has been decided. " <a href="/reports">"See the others"</a></p>
    }
  </main>
}

// A report can't be reworded, so the one that's decided is always the one that was read.
view DecisionForm(atlas: Atlas, report: Listed) {
  var draft = Draft<Closure?>.blank().preset((edit new) => new.set(report.closure))
  var reply = ""

  fn finish(message: Str) {
    toasts.show(message, kind: :success)
    router.push("/reports")
  }

  <div class="beside">
    // Enter in a field submits a form, and a decision is final. So only the buttons decide.
    <form edits={edit @draft} key={report.id} on.submit={}>
      <p class="muted">"If you accept it, everyone will see what's below, so correct it first."</p>
      <ClosureFields atlas={atlas} closure={edit @draft} report={report}/>
      <Effects atlas={atlas} closure={@draft}/>
      <Field label="Reply to {report.reporter}, if you like" maxlength="500" value={edit @reply}/>
      <footer>
        <button
          type="button"
          on.click={
            await Server.reports.decline(report.id, @reply)
            finish("The report was declined, and no guide has changed.")
          }
        >
          "Decline"
        </button>
        <button
          type="button"
          class="primary"
          on.click={
            await Server.reports.accept(report.id, @reply, form)
            finish("The guides now allow for this closure.")
          }
        >
          "Accept"
        </button>
      </footer>
    </form>
    <div class="drawings">
      <SegmentPicker atlas={atlas} segment={edit @draft.segment} report={report}/>
    </div>
  </div>
}
