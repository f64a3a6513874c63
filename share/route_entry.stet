// A route as its form has it. The form never writes a raised grade over the editor's own, but works
// it out from the chain, so there's nothing to put back.
import ./route { Chain, Route, Summary }
import ./trail { Grade, JunctionId, Name, Segment }

// `grade` is the editor's choice. Once they've taken or removed a segment it may be raised to fit
// the chain, until they choose again. `sights` keeps a mark whose stop has been removed, in case
// that's put back before the form is saved.
pub data RouteEntry {
  name: Name,
  summary: Summary = "",
  grade: Grade = :easy,
  start: JunctionId,
  chain: Chain,
  sights: List<Text> = [],
  may_raise_grade: Bool = false,
}

pub fn RouteEntry.of(saved: Route) -> RouteEntry {
  Route { name, summary, grade, start, chain, sights } = saved
  RouteEntry { name, summary, grade, start, chain, sights }
}

pub fn RouteEntry.to_route(self, segments: Map<Text, Segment>) -> Route {
  grade = if @may_raise_grade { raised(@grade, @chain, segments) } else { @grade }
  Route {
    name: @name,
    summary: @summary,
    grade,
    start: @start,
    chain: @chain,
    sights: @sights,
  }.without_stray_sights(segments)
}

// The grade also limits detours, so it's raised no further than a segment needs.
pub fn raised(chosen: Grade, chain: [Text], segments: Map<Text, Segment>) -> Grade {
  claim chosen.is_within(result)
  claim result == chosen or any id in chain { segments.get(id)?.grade == result }
  claim every id in chain {
    if segments.get(id) is some(segment) { segment.grade.is_within(result) }
  }

  Grade.all.last_where(grade => {
    not grade.is_within(chosen) and chain.any(id => segments.get(id)?.grade == grade)
  }) else chosen
}
