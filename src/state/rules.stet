// Who may change what, by subject. `State.rules` runs all of these. Each `proved require` has
// `stet prove` show that no mutation can break that rule.
part of state

fn is_by_an_editor(tx: saved_state.Tx) -> Bool { tx.role >= Role.editor.rank() }

fn name_rules(before: State, after: State, edit tx: saved_state.Tx) {
  only_own_name =
    after.names.all_changes(before.names, (member_id, _, _) => member_id == tx.user_id)
  tx.guard_rule("only an editor can set someone else's name", only_own_name or is_by_an_editor(tx))
}

// What may change a guide.
fn guide_rules(before: State, after: State, edit tx: saved_state.Tx) {
  // A new table won't compile until it's listed here, so that it can't be left without a rule.
  State { junctions, segments, routes, closures, former_segments, reports, decisions, names: _ } =
    after
  guides_are_untouched = junctions.all_changes(before.junctions, (_, _, _) => false)
    and segments.all_changes(before.segments, (_, _, _) => false)
    and routes.all_changes(before.routes, (_, _, _) => false)
    and closures.all_changes(before.closures, (_, _, _) => false)
    and former_segments.all_changes(before.former_segments, (_, _, _) => false)

  kept_guides = tx.keeps_rule(
    "only an editor can change what guides are made from",
    is_by_an_editor(tx) or guides_are_untouched,
  )
  proved require kept_guides

  reports_are_untouched = reports.all_changes(before.reports, (_, _, _) => false)
  kept_apart = tx.keeps_rule(
    "sending or withdrawing a report changes no guide",
    reports_are_untouched or guides_are_untouched,
  )
  proved require kept_apart

  none_is_declined =
    decisions.all_changes(before.decisions, (_, _, now) => now?.is_accepted == true)
  kept_declined =
    tx.keeps_rule("declining a report changes no guide", none_is_declined or guides_are_untouched)
  proved require kept_declined
}

fn report_rules(before: State, after: State, edit tx: saved_state.Tx) {
  only_own_reports = after.reports.all_changes(before.reports, (id, was, now) => match (was, now) {
    (none, some(sent)) => sent.owner == tx.user_id
    (some(withdrawn), none) => withdrawn.owner == tx.user_id and not after.decisions.has(id)
    else => false
  })

  kept_reports = tx.keeps_rule(
    "a report is only sent by its reporter, or withdrawn by them while it's waiting",
    only_own_reports,
  )
  proved require kept_reports
}

fn decision_rules(before: State, after: State, edit tx: saved_state.Tx) {
  decided_once = after.decisions.all_changes(before.decisions, (id, was, _) => {
    is_by_an_editor(tx) and was is none and after.reports.has(id)
  })

  kept_decisions = tx.keeps_rule("a report is decided once, by an editor", decided_once)
  proved require kept_decisions

  is_recorded = after.decisions.all_changes(before.decisions, (_, _, now) => {
    now is some(it) and it.is_accepted == (it.acceptance is not none)
  })

  kept_record = tx.keeps_rule("a decision records what was accepted", is_recorded)
  proved require kept_record

  is_in_order = after.decisions.all_changes(before.decisions, (_, _, now) => {
    now?.number == before.decisions.size() + 1
  })

  kept_order = tx.keeps_rule("decisions are numbered as they're made", is_in_order)
  proved require kept_order
}
