// Makes a route's detours take in its sights. NOTES.md has the rules in words.
import ../../share/route { Preference }
import ../../share/walk { Plan, passes, totals }
import ./bypasses { Course }
import ./detours
import ./shortest { Fence, Paths }

// `course` is the route with no sights. The result is none if it's closed.
pub fn taking_in(course: Course, marked: [Text], prefer: Preference) -> Plan? {
  plain = detours.avoiding(course)

  // Most walks pass all of their sights, and then there's no need to search for those in reach.
  if passes_all(plain, marked) { return plain }
  reached = within_reach(course, marked)
  if passes_all(plain, reached) { return plain }
  scenic = try detours.avoiding(Course { ..course, sights: Set.of(reached) })
  if prefer is :shorter and plain is some(plan) and is_shorter(plan, scenic) {
    plain
  } else {
    scenic
  }
}

pub fn is_shorter(one: Plan, other: Plan) -> Bool {
  totals(one.legs).distance < totals(other.legs).distance
}

fn passes_all(offer: Plan?, sights: [Text]) -> Bool {
  sights.all(sight => offer is some(plan) and passes(plan.legs, sight))
}

fn within_reach(course: Course, marked: [Text]) -> List<Text> {
  ways = Paths.of(course.usable).shortest_from(course.junction_at(0), Fence {})
  marked.filter(sight => ways.has(sight))
}
