// An editor's changes, made by the calls that the page would make.
import calls { Edit, Seen }
import server/scenarios { TestClient }
import ../../share/closure { Closure }
import ../../share/route_entry { RouteEntry }
import ../../share/trail { Junction, Segment }
import ../account { signed_in }
import ../closures
import ../club_routes
import ../junctions
import ../sample
import ../segments
import ./dates { shut }
import ./reads { atlas, noticeboard }

// ## Networks to begin with

// Loads the sample, and returns the editor who did. Mill Bridge is then closed until further
// notice, Beech Wood from March 3 to 5, and Eagle Edge from March 8.
pub fn editor_of_sample() -> TestClient {
  editor = signed_in("admin")
  editor.send(Server.sample.load())
  editor
}

pub fn editor_with_nothing_closed() -> TestClient {
  editor = editor_of_sample()
  lift_all(editor)
  editor
}

// Adds two junctions, and returns a segment that would join them.
pub fn unsaved_lane(editor: TestClient) -> Segment {
  ford = editor.send(Server.junctions.add(Junction { name: "Ford", height: 100 }))
  mill = editor.send(Server.junctions.add(Junction { name: "Mill", height: 160 }))
  Segment {
    name: "Lane",
    from: ford,
    to: mill,
    distance: 900,
    climb: 70,
    descent: 10,
    directions: "Go east.",
    directions_back: "Go west.",
  }
}

// ## Closures

pub fn close(editor: TestClient, segment: Str, first: Int = 1, last: Int? = none) {
  editor.send(Server.closures.add(shut(segment, first: first, last: last)))
}

// Each of the sample's closures has its segment's id.
pub fn lift(editor: TestClient, id: Str) {
  editor.send(Server.closures.lift(id, Seen.of(editor.send(Server.closures.to_edit(id)))))
}

pub fn lift_all(editor: TestClient) {
  for notice in noticeboard() { lift(editor, notice.id) }
}

// ## Rows that are saved
// Each reads the row first, as a form that has just been opened would.

pub fn edit_junction(editor: TestClient, id: Str, change: fn(Junction) -> Junction) {
  was: Junction = atlas().junction(id)
  _ = editor.send(Server.junctions.update(id, Edit.of(was, change(was))))
}

pub fn edit_segment(editor: TestClient, id: Str, change: fn(Segment) -> Segment) {
  was: Segment = atlas().segment(id)
  _ = editor.send(Server.segments.update(id, Edit.of(was, change(was))))
}

pub fn edit_route(editor: TestClient, id: Str, change: fn(RouteEntry) -> RouteEntry) {
  was = editor.send(Server.club_routes.to_edit(id))
  _ = editor.send(Server.club_routes.update(id, Edit.of(was, change(was))))
}

pub fn edit_closure(editor: TestClient, id: Str, change: fn(Closure) -> Closure) {
  was = editor.send(Server.closures.to_edit(id))
  _ = editor.send(Server.closures.update(id, Edit.of(was, change(was))))
}

pub fn mark(editor: TestClient, route_id: Str, sights: List<Text>) {
  edit_route(editor, route_id, it => RouteEntry { ..it, sights })
}

pub fn remove_segment(editor: TestClient, id: Str) {
  editor.send(Server.segments.remove(id, Seen.of(atlas().segment(id))))
}
