// A member's own reports, or for an editor, everyone's.
import icons { Icon }
import widgets/dialog
import ../../src/account
import ../../src/reports { Listed }
import ./layout { Narrow }
import ./report_summary { ReportSummary }

view ReportsScreen() at "/reports" in Narrow {
  live viewer = await Server.account.viewer()
  live inbox = await Server.reports.inbox()

  <title>"Reports"</title>
  <header>
    <hgroup>
      <h1>
        if @viewer.is_editor { "Members' reports" } else { "Your reports" }
      </h1>
      <p>"A report changes no guide until an editor accepts it."</p>
    </hgroup>
    if not @viewer.is_editor {
      <a class="button primary" href="/reports/new"><Icon name={icons.flag}/>"Report a closure"</a>
    }
  </header>
  <h2>"Waiting"</h2>
  if @inbox.waiting.is_empty() { <p class="empty">"No reports are waiting."</p> }
  <ul class="cards" id="waiting">
    for report in @inbox.waiting {
      <li class="card">
        <ReportSummary report={report}/><Buttons report={report} may_decide={@viewer.is_editor}/>
      </li>
    }
  </ul>
  if not @inbox.decided.is_empty() {
    <h2>"Recently decided"</h2>
    <ul class="cards" id="decided">
      for report in @inbox.decided { <li class="card"><ReportSummary report={report}/></li> }
    </ul>
  }
}

view Buttons(report: Listed, may_decide: Bool) {
  live name = report.segment_name

  <div class="row">
    if may_decide {
      <a
        class="button"
        href="/reports/{report.id}/review"
        aria-label="Review the report on {@name}"
      >
        "Review"
      </a>
    }
    if report.may_withdraw {
      <button
        aria-label="Withdraw the report on {@name}"
        on.click={
          if await dialog.confirm("Withdraw your report on {@name}?", accept: "Withdraw") {
            await Server.reports.withdraw(report.id)
          }
        }
      >
        "Withdraw"
      </button>
    }
  </div>
}
