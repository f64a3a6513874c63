// Makes a route's detours take in its sights. NOTES.md has the rules in words.
import ../../share/walk { Plan, passes }
import ./bypasses { Course }
import ./detours
import ./shortest { Fence, Paths }

// `course` is the route with no sights. The result is none if it's closed.
pub fn days_walk(course: Course, marked: [Text]) -> Plan? {
  plain = detours.avoiding(course)

  // Most walks pass all of their sights, and then there's no need to search for those in reach.
  if passes_all(plain, marked) { return plain }
  reached = within_reach(course, marked)
  if passes_all(plain, reached) { return plain }
  detours.avoiding(Course { ..course, sights: Set.of(reached) })
}

fn passes_all(offer: Plan?, sights: [Text]) -> Bool {
  sights.all(sight => offer is some(plan) and passes(plan.legs, sight))
}

fn within_reach(course: Course, marked: [Text]) -> List<Text> {
  ways = Paths.of(course.usable).shortest_from(course.junction_at(0), Fence {})
  marked.filter(sight => ways.has(sight))
}
