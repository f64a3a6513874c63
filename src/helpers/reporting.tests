// Members' reports on the sample.
import server/scenarios { TestClient }
import ../../share/closure { Closure }
import ../reports
import ./dates { march }

// This shuts the last stretch but one of Riverside Way, which has no easy way round.
pub fn landslip() -> Closure {
  Closure { segment: "monks-trod", first_day: march(2), last_day: march(4), reason: "Landslip" }
}

pub fn bog() -> Closure {
  Closure { segment: "peat-track", first_day: march(1), last_day: march(31), reason: "Bog" }
}

// Returns the report's id.
pub fn sent_by(member: TestClient, closure: Closure = landslip()) -> Text {
  member.send(Server.reports.send(closure))
  waiting = member.send(Server.reports.inbox()).waiting
  waiting[waiting.size - 1].id
}
