// A made-up dale, for an editor to try the app with before they enter their own paths.
import calls
import json
import time { Date }
import server/backend { Now, ServerZone, Staff }
import ../share/closure { Closure }
import ../share/route { Route }
import ../share/trail { Junction, Segment }
import ./calendar
import ./state { State }

data Sample {
  junctions: Map<Text, Junction>,
  segments: Map<Text, Segment>,
  routes: Map<Text, Route>,
}

Sample is json.Json

const sample_text: [u8] = embed "sample.json"

export mutation load(_: Staff, edit db: State, now: Now, zone: ServerZone) {
  if db.junctions.size() > 0 {
    fail calls.invalid("The sample can only be loaded while the network is empty.")
  }

  // allow(mass-assignment): The file is part of the program.
  sample = json.decode<Sample>(sample_text) catch _ { panic("the tests load this file") }
  for id, junction in sample.junctions { db.junctions.insert(id, junction) }
  for id, segment in sample.segments { db.segments.insert(id, segment) }
  for id, route in sample.routes { db.routes.insert(id, route) }
  for closure in closures(calendar.today(now, zone)) {
    db.closures.insert(closure.segment, closure)
  }
}

// These are dated from the day that they're loaded, so that there's always a detour to see.
fn closures(today: Date) -> List<Closure> {
  [
    Closure {
      segment: "mill-bridge",
      first_day: calendar.days_after(today, -3),
      reason: "The footbridge was washed out in the storm.",
    },
    Closure {
      segment: "beech-wood",
      first_day: calendar.days_after(today, 2),
      last_day: calendar.days_after(today, 4),
      reason: "Foresters are felling diseased trees beside the path.",
    },
    Closure {
      segment: "eagle-edge",
      first_day: calendar.days_after(today, 7),
      last_day: calendar.days_after(today, 60),
      reason: "Peregrines are nesting on the ridge.",
    },
  ]
}
