// An editor's changes, made by the calls that the page would make.
import calls { Edit, Seen }
import server/scenarios { TestClient }
import ../../share/route_entry { RouteEntry }
import ../../share/trail { Junction, Segment }
import ../account { signed_in }
import ../closures { Notice }
import ../club_routes
import ../junctions
import ../sample
import ./dates { shut }
import ./reads { noticeboard }

// ## Networks to begin with

// Loads the sample, and returns the editor who did. Mill Bridge is then closed until further
// notice, Beech Wood from March 3 to 5, and Eagle Edge from March 8.
pub fn editor_of_sample() -> TestClient {
  editor = signed_in("admin")
  editor.send(Server.sample.load())
  editor
}

pub fn editor_with_nothing_closed() -> TestClient {
  editor = editor_of_sample()
  for notice in noticeboard() { lift(editor, notice) }
  editor
}

// Adds two junctions, and returns a segment that would join them.
pub fn unsaved_lane(editor: TestClient) -> Segment {
  ford = editor.send(Server.junctions.add(Junction { name: "Ford", height: 100 }))
  mill = editor.send(Server.junctions.add(Junction { name: "Mill", height: 160 }))
  Segment {
    name: "Lane",
    from: ford,
    to: mill,
    distance: 900,
    climb: 70,
    descent: 10,
    directions: "Go east.",
    directions_back: "Go west.",
  }
}

// ## Closures

pub fn close(editor: TestClient, segment: Str, first: Int = 1, last: Int? = none) {
  editor.send(Server.closures.add(shut(segment, first: first, last: last)))
}

pub fn lift(editor: TestClient, notice: Notice) {
  editor.send(Server.closures.lift(notice.id, Seen.of(notice.closure)))
}

// ## Rows that are saved

pub fn mark(editor: TestClient, route_id: Str, sights: List<Text>) {
  saved = editor.send(Server.club_routes.to_edit(route_id))
  marked = RouteEntry { ..saved, sights }
  _ = editor.send(Server.club_routes.update(route_id, Edit.of(saved, marked)))
}
