// A report, and what became of it.
import locale
import ../../src/reports { Acceptance, Listed, Status }
import ./wording

pub view ReportSummary(report: Listed) {
  <div class="row">
    <h3>{report.segment_name}</h3>
    <span class="badge end {tone(report.status)}">
      {label(report.status, report.correction is not none)}
    </span>
  </div>
  if not report.parts.is_empty() {
    <p class="muted parts">
      "It has been split, and is now {locale.list(report.parts.map(part => Text(part.name)))}."
    </p>
  }
  <p class="days">"Reported closed {wording.days(report.closure)}"</p>
  <p>{report.closure.reason}</p>

  // A name can be anything, so it mustn't be able to pass for the address, or to reorder it.
  <small class="muted">
    "Sent by "
    <bdi>{report.reporter}</bdi>
    if report.reporter_address is some(address) {
      " " <bdi class="reporter-address">{address}</bdi>
    }
    " on {locale.moment_date(report.sent_at)}"
  </small>
  if report.correction is some(correction) { <CorrectionNote correction={correction}/> }
  if not report.reply.is_blank() { <p class="reply">"The editor replied: {report.reply}"</p> }
}

view CorrectionNote(correction: Acceptance) {
  <div class="alert warning correction">
    <div class="stack">
      <p>"The editor corrected this report, and accepted:"</p>
      <h4>{locale.list(correction.segment_names)}</h4>
      <p class="days">"Closed {wording.days(correction.closure)}"</p>
      <p class="reason">{correction.closure.reason}</p>
    </div>
  </div>
}

table label(status: Status, is_corrected: Bool) -> Str {
  :waiting  | _     => "Waiting"
  :accepted | false => "Accepted"
  :accepted | true  => "Accepted as corrected"
  :declined | _     => "Declined"
}

table tone(status: Status) -> Literal {
  :waiting  => "warning"
  :accepted => "success"
  :declined => "danger"
}
