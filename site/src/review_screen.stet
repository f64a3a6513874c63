// Where an editor accepts or declines a report.
import drafts
import editing { Draft }
import router
import widgets/toasts
import ../../share/atlas { Atlas }
import ../../share/closure { Closure }
import ../../src/network
import ../../src/reports { Listed }
import ./closure_fields { Choice, ClosureFields, SegmentPicker, every_segment }
import ./forecast { Forecast }
import ./layout { Field, Shell }
import ./report_summary { ReportSummary }

view ReviewScreen(id: Text) at "/reports/{id}/review" in Shell {
  live atlas = await Server.network.atlas_to_edit()
  live report = await Server.reports.one(id)

  <title>"Review a report"</title>
  <main class="flow">
    <h1>"Review a report"</h1>
    <ul class="cards"><li class="card"><ReportSummary report={@report}/></li></ul>
    if @report.status is :waiting {
      <DecisionForm atlas={@atlas} report={@report}/>
    } else {
      <p>"This report has been decided. " <a href="/reports">"See the others"</a></p>
    }
  </main>
}

// Only a form's draft lasts through a reload, so the reply is part of that.
data Review { closure: Closure, reply: Text }

// A report can't be reworded, so the one that's decided is always the one that was read.
view DecisionForm(atlas: Atlas, report: Listed) {
  var draft = Draft<Review>.blank().preset((edit new) => new.closure.set(report.closure))
  live choices = whole_if_split(report, atlas) + every_segment(atlas)

  fn accept(review: Review) {
    await Server.reports.accept(report.id, review.reply, review.closure)
  }

  fn finish(message: Str) {
    toasts.show(message, kind: :success)
    router.push("/reports")
  }

  <div class="beside">
    // Enter in a field submits a form, and a decision is final. So only the buttons decide.
    <form edits={edit @draft} key={report.id} on.submit={}>
      <drafts.Autosave name="review"/>
      <p class="muted">"If you accept it, everyone will see what's below, so correct it first."</p>
      <ClosureFields choices={@choices} closure={edit @draft.closure}/>
      <Forecast
        atlas={atlas}
        segment={@draft.closure.segment.value()}
        first_day={@draft.closure.first_day.value()}
        last_day={@draft.closure.last_day.value()}
      />
      <Field
        label="Reply to {report.reporter}, if you like"
        maxlength="500"
        value={edit @draft.reply}
      />
      <footer>
        <button
          type="button"
          on.click={
            await Server.reports.decline(report.id, @draft.reply.text())
            form.reset()
            finish("The report was declined, and no guide has changed.")
          }
        >
          "Decline"
        </button>
        <button
          type="button"
          class="primary"
          on.click={
            await accept(form)
            form.reset()
            finish("The guides now allow for this closure.")
          }
        >
          "Accept"
        </button>
      </footer>
    </form>
    <div class="drawings">
      <SegmentPicker atlas={atlas} choices={@choices} segment={edit @draft.closure.segment}/>
    </div>
  </div>
}

// If the report's segment has since been split, the whole is still a choice. An atlas from just
// before the split has it already.
fn whole_if_split(report: Listed, atlas: Atlas) -> List<Choice> {
  if report.parts.is_empty() or atlas.segments.has(report.closure.segment) { return [] }
  segments = report.parts.map(part => Text(part.id))
  [Choice { id: report.closure.segment, label: "All of what was {report.segment_name}", segments }]
}
