// The conditions of `State.rules`. Each says what a change does, from the rows before and after it.
part of state

// ## Names

fn sets_only_own_name(before: State, after: State, user_id: Str) -> Bool {
  after.names.all_changes(before.names, (member_id, _, _) => member_id == user_id)
}

// ## Guides

fn leaves_the_guides(before: State, after: State) -> Bool {
  // A new table won't compile until it's listed here, so that it can't be left without a rule.
  State {
    junctions,
    segments,
    routes,
    closures,
    former_segments,
    names: _,
    reports: _,
    decisions: _,
  } = after

  junctions.all_changes(before.junctions, (_, _, _) => false)
    and segments.all_changes(before.segments, (_, _, _) => false)
    and routes.all_changes(before.routes, (_, _, _) => false)
    and closures.all_changes(before.closures, (_, _, _) => false)
    and former_segments.all_changes(before.former_segments, (_, _, _) => false)
}

fn leaves_the_reports(before: State, after: State) -> Bool {
  after.reports.all_changes(before.reports, (_, _, _) => false)
}

fn declines_nothing(before: State, after: State) -> Bool {
  after.decisions.all_changes(before.decisions, (_, _, now) => now?.is_accepted == true)
}

// ## Reports

fn only_sends_or_withdraws_own(before: State, after: State, user_id: Str) -> Bool {
  after.reports.all_changes(before.reports, (id, was, now) => match (was, now) {
    (none, some(sent)) => sent.owner == user_id
    (some(withdrawn), none) => withdrawn.owner == user_id and not after.decisions.has(id)
    else => false
  })
}

// ## Decisions

fn decides_only_waiting_reports(before: State, after: State, is_editor: Bool) -> Bool {
  after.decisions.all_changes(before.decisions, (id, was, _) => {
    is_editor and was is none and after.reports.has(id)
  })
}

fn records_acceptances(before: State, after: State) -> Bool {
  after.decisions.all_changes(before.decisions, (_, _, now) => {
    now is some(it) and it.is_accepted == (it.acceptance is not none)
  })
}

fn numbers_decisions(before: State, after: State) -> Bool {
  after.decisions.all_changes(before.decisions, (_, _, now) => {
    now?.number == before.decisions.size() + 1
  })
}
