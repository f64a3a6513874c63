// What the server saves, and the rules that it follows. Rows are held in memory, and each change is
// synced to a log on disk before the reply is sent.
import json { Json }
import server/members
import server/private_rows { Private }
import server/saved_state
import server/store
import ../share/closure { Closure }
import ../share/route { Flaw, Route }
import ../share/trail { Junction, Name, Segment }
import ./roles { Role }

part state/decision, state/rules

// A form shows the message that follows each `where`.
pub type UserName = Text
  where not it.is_blank() and it.char_count() <= 100, "Enter a name of up to 100 characters."

// The closure that a member proposes. It's owned by them.
pub data Report { closure: Closure, sent_at: Moment }

// A segment that has been split. `parts` are what it became, through any later splits too.
pub data FormerSegment { name: Name, parts: List<Text> }

pub type State {
  // By user id. Only an editor is shown an email address beside one.
  pub names: store.Table<Text, UserName> = store.Table(),

  // Guides are made from these four.
  pub junctions: store.Table<Text, Junction> = store.Table(),
  pub segments: store.Table<Text, Segment, store.InMemory, SegmentIndexes> = store.Table(),
  pub routes: store.Table<Text, Route, store.InMemory, RouteIndexes> = store.Table(),
  pub closures: store.Table<Text, Closure, store.InMemory, ClosureIndexes> = store.Table(),

  // By the id that each had. A report never changes, so it may still have such an id.
  pub former_segments: store.Table<Text, FormerSegment> = store.Table(),

  // A report is waiting until there's a decision under its id.
  pub reports: store.Table<Text, Private<Report>, store.InMemory, ReportIndexes> = store.Table(),
  pub decisions: store.Table<Text, Decision> = store.Table(),
}

pub data SegmentIndexes { junction: store.Index<Text> }

pub SegmentIndexes is store.Indexes<Text, Segment> {
  fn add_keys(edit self, _id: Text, segment: Segment) {
    @junction.add(segment.from)
    @junction.add(segment.to)
  }
}

pub data RouteIndexes { segment: store.Index<Text> }

pub RouteIndexes is store.Indexes<Text, Route> {
  fn add_keys(edit self, _id: Text, route: Route) {
    claim every id: Text {
      @segment.has(id) == ((old @segment).has(id) or route.chain.has(id))
    }

    for segment in route.chain { @segment.add(segment) }
  }
}

pub data ClosureIndexes { segment: store.Index<Text> }

pub ClosureIndexes is store.Indexes<Text, Closure> {
  fn add_keys(edit self, _id: Text, closure: Closure) { @segment.add(closure.segment) }
}

pub data ReportIndexes { reporter: store.Index<Text> }

pub ReportIndexes is store.Indexes<Text, Private<Report>> {
  fn add_keys(edit self, _id: Text, report: Private<Report>) { @reporter.add(report.owner) }
}

pub State is store.Tables

pub fn State.routes_along(self, segment: Str) -> List<Route> {
  // When a segment changes, these are the routes that are checked again, so none may be left out.
  claim every id: Text {
    if @routes.row(id) is some(route) and route.chain.has(segment) { result.has(route) }
  }

  @routes.all_with_key(it => it.segment, segment).values()
}

pub fn State.flaw_in(self, route: Route) -> Flaw? {
  claim if result is none {
    every id in route.chain {
      @segments.row(id) is some(segment) and Int(segment.grade) <= Int(route.grade)
    }
  }

  route.flaw(@segments_in(route.chain))
}

pub fn State.segments_in(self, chain: [Text]) -> Map<Text, Segment> {
  Map.of(@segments.get_all(chain), row => row)
}

// The segments that a closure of this id has to shut: the segment itself, or else its parts. One
// that has been removed is left out.
pub fn State.standing_for(self, id: Str) -> List<Text> {
  if @segments.has(id) { return [id] }
  (@former_segments.get(id)?.parts else []).filter(part => @segments.has(part))
}

pub const database = saved_state.Database<State>.new()

// Users sign in with an email address that they've shown is theirs. Their session is in a cookie.
pub const store_options: saved_state.Options = saved_state.Options {
  members: members.Options {
    token_transport: :cookie,
    names: :confirmed_emails,
    top_role: Role.admin.rank(),  // so that an admin who leaves can be removed by another
  },
}

pub State is saved_state.Stored {
  keeps_members = true
  keeps_jobs = true
  staff_role = Role.editor.rank()  // The lowest rank for an export that takes `Staff`.

  // This runs after every change, and if a rule is broken, nothing is saved. Each `proved require`
  // has `stet prove` show that no mutation can break that rule. state/rules.stet has the
  // conditions.
  fn rules(before: State, after: State, edit tx: saved_state.Tx) {
    is_editor = tx.role >= Role.editor.rank()

    // Names
    is_own = sets_only_own_name(before, after, tx.user_id)
    tx.guard_rule("only an editor can set someone else's name", is_own or is_editor)

    // Guides
    is_untouched = leaves_the_guides(before, after)
    kept_guides = tx.keeps_rule(
      "only an editor can change what guides are made from",
      is_editor or is_untouched,
    )
    proved require kept_guides

    kept_apart = tx.keeps_rule(
      "sending or withdrawing a report changes no guide",
      leaves_the_reports(before, after) or is_untouched,
    )
    proved require kept_apart

    kept_declined = tx.keeps_rule(
      "declining a report changes no guide",
      declines_nothing(before, after) or is_untouched,
    )
    proved require kept_declined

    // Reports
    kept_reports = tx.keeps_rule(
      "a report is only sent by its reporter, or withdrawn by them while it's waiting",
      only_sends_or_withdraws_own(before, after, tx.user_id),
    )
    proved require kept_reports

    // Decisions
    kept_decisions = tx.keeps_rule(
      "a report is decided once, by an editor",
      decides_only_waiting_reports(before, after, is_editor),
    )
    proved require kept_decisions

    kept_record =
      tx.keeps_rule("a decision records what was accepted", records_acceptances(before, after))
    proved require kept_record

    kept_order =
      tx.keeps_rule("decisions are numbered as they're made", numbers_decisions(before, after))
    proved require kept_order
  }

  // These are true of all the rows. They're checked after every change, and when a new release
  // starts.
  fn invariants(before: State, after: State, edit checks: saved_state.Checks) {
    State { junctions, segments, routes, closures, .. } = after

    ends_exist = segments.all_new_values(
      before.segments,
      segment => (segment.from, segment.to),
      ((from, to)) => junctions.has(from) and junctions.has(to),
    )
    ends_stay = junctions.all_changes(before.junctions, (id, _, _) => {
      junctions.has(id) or segments.count_by(it => it.junction, id) == 0
    })

    checks.guard_rule("a segment's junctions exist", ends_exist and ends_stay)

    on_a_segment =
      closures.all_new_values(before.closures, closure => closure.segment, id => segments.has(id))
    none_left = segments.all_changes(before.segments, (id, _, _) => {
      segments.has(id) or closures.count_by(it => it.segment, id) == 0
    })

    checks.guard_rule("a closure's segment exists", on_a_segment and none_left)

    starts_sound =
      routes.all_new_values(before.routes, route => route, route => after.flaw_in(route) is none)
    stays_sound = segments.all_changes(before.segments, (id, _, _) => {
      after.routes_along(id).all(route => after.flaw_in(route) is none)
    })

    checks.guard_rule(
      "a route is an unbroken chain, within its grade, that passes its sights",
      starts_sound and stays_sound,
    )
  }
}
