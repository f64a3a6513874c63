// What a visitor is sent. A route is given by its id, and a day is one in March.
import server/scenarios { anonymous }
import ../../share/atlas { Atlas }
import ../../share/route { Direction }
import ../../share/trail { JunctionId }
import ../../share/walk { Standing }
import ../closures { Notice }
import ../guides { Guide }
import ../itinerary { Itinerary }
import ../network
import ./dates { march }

// ## The network

pub fn atlas() -> Atlas { anonymous().send(Server.network.atlas()) }

pub fn segment_id(name: Str) -> Text {
  atlas().segments.keys().first_where(id => atlas().segment(id).name == name)
    else panic("there's no {name}")
}

pub fn junction_id(name: Str) -> JunctionId {
  JunctionId(
    atlas().junctions.keys().first_where(id => atlas().junction(id).name == name)
      else panic("there's no {name}")
  )
}

// ## Closures

pub fn noticeboard() -> List<Notice> { anonymous().send(Server.closures.board()).notices }

pub fn notices_for(reason: Str) -> List<Notice> {
  noticeboard().filter(it => it.closure.reason == reason)
}

pub fn names_in(listed: [Notice]) -> List<Text> { listed.map(it => Text(it.segment_name)) }

// ## Guides

pub fn guide_to(id: Str, day: Int = 1, direction: Direction = :forward) -> Guide {
  anonymous().send(Server.guides.guide(id, direction, march(day)))
}

pub fn walked(id: Str, day: Int = 1, direction: Direction = :forward) -> Itinerary {
  guide_to(id, day: day, direction: direction).itinerary else panic("{id} isn't offered")
}

pub fn segments_of(id: Str, day: Int = 1) -> List<Text> {
  walked(id, day: day).steps.map(step => Text(step.name))
}

pub fn stops_of(id: Str, day: Int = 1) -> List<Text> {
  itinerary = walked(id, day: day)
  [Text(itinerary.start)] + itinerary.steps.map(step => Text(step.to))
}

pub fn figures_of(id: Str, day: Int = 1) -> (Standing, Int) {
  (guide_to(id, day: day).standing, walked(id, day: day).totals.distance)
}
