// A member's own reports, or for an editor, everyone's.
import icons { Icon }
import locale
import widgets/dialog
import ../../src/account
import ../../src/reports { Acceptance, Listed, Status }
import ./layout { Narrow }
import ./wording

view ReportsScreen() at "/reports" in Narrow {
  live viewer = await Server.account.viewer()
  live inbox = await Server.reports.inbox()

  <title>"Reports"</title>
  <header>
    <hgroup>
      <h1>
        if @viewer.is_editor { "Members' reports" } else { "Your reports" }
      </h1>
      <p>"A report changes no guide until an editor accepts it."</p>
    </hgroup>
    if not @viewer.is_editor {
      <a class="button primary" href="/reports/new"><Icon name={icons.flag}/>"Report a closure"</a>
    }
  </header>
  <h2>"Waiting"</h2>
  if @inbox.waiting.is_empty() { <p class="empty">"No reports are waiting."</p> }
  <ul class="cards" id="waiting">
    for report in @inbox.waiting {
      <li class="card">
        <ReportSummary report={report}/><Buttons report={report} may_decide={@viewer.is_editor}/>
      </li>
    }
  </ul>
  if not @inbox.decided.is_empty() {
    <h2>"Recently decided"</h2>
    <ul class="cards" id="decided">
      for report in @inbox.decided { <li class="card"><ReportSummary report={report}/></li> }
    </ul>
  }
}

pub view ReportSummary(report: Listed) {
  live badge = badge_for(report.status, report.correction is not none)

  <div class="row">
    <h3>{report.segment_name}</h3>
    <span class="badge end {@badge.tone}">{@badge.label}</span>
  </div>
  if not report.parts.is_empty() {
    <p class="muted parts">
      "It has been split, and is now {locale.list(report.parts.map(part => Text(part.name)))}."
    </p>
  }
  <p class="days">"Reported closed {wording.days(report.closure)}"</p>
  <p>{report.closure.reason}</p>

  // A name can be anything, so it mustn't be able to pass for the address, or to reorder it.
  <small class="muted">
    "Sent by "
    <bdi>{report.reporter}</bdi>
    if report.reporter_address is some(address) {
      " " <bdi class="reporter-address">{address}</bdi>
    }
    " on {locale.moment_date(report.sent_at)}"
  </small>
  if report.correction is some(correction) { <CorrectionNote correction={correction}/> }
  if not report.reply.is_blank() { <p class="reply">"The editor replied: {report.reply}"</p> }
}

view CorrectionNote(correction: Acceptance) {
  <div class="alert warning correction">
    <div class="stack">
      <p>"The editor corrected this report, and accepted:"</p>
      <h4>{locale.list(correction.segment_names)}</h4>
      <p class="days">"Closed {wording.days(correction.closure)}"</p>
      <p class="reason">{correction.closure.reason}</p>
    </div>
  </div>
}

data Badge { label: Literal, tone: Literal }

table badge_for(status: Status, is_corrected: Bool) -> Badge {
  :waiting  | _     => Badge { label: "Waiting", tone: "warning" }
  :accepted | false => Badge { label: "Accepted", tone: "success" }
  :accepted | true  => Badge { label: "Accepted as corrected", tone: "success" }
  :declined | _     => Badge { label: "Declined", tone: "danger" }
}

view Buttons(report: Listed, may_decide: Bool) {
  live name = report.segment_name

  <div class="row">
    if may_decide {
      <a
        class="button"
        href="/reports/{report.id}/review"
        aria-label="Review the report on {@name}"
      >
        "Review"
      </a>
    }
    if report.may_withdraw {
      <button
        aria-label="Withdraw the report on {@name}"
        on.click={
          if await dialog.confirm("Withdraw your report on {@name}?", accept: "Withdraw") {
            await Server.reports.withdraw(report.id)
          }
        }
      >
        "Withdraw"
      </button>
    }
  </div>
}
