// The forecast's old addresses. An export's address has its file's name, and a page that has been
// open since an earlier release still calls these. Nothing else should.
import time { Date }
import server/backend { Now, ServerZone, Staff }
import ../share/closure { SegmentId }
import ./forecast { RouteForecast }
import ./state { State }

export query basis(staff: Staff, db: State, now: Now, zone: ServerZone) -> Text {
  forecast.basis(staff, db, now, zone)
}

export query of_closing(
  staff: Staff,
  now: Now,
  zone: ServerZone,
  segment: SegmentId,
  first_day: Date,
  last_day: Date?,
  replacing: Text?,
) -> List<RouteForecast> {
  forecast.of_closing(staff, now, zone, segment, first_day, last_day, replacing)
}
