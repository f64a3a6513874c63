// A closure's days are the club's, so "today" goes by the server's time zone and not a walker's.
import time { Date }
import server/backend { ServerZone }

pub fn today(now: Moment, zone: ServerZone) -> Date { zone.to_local(now).date }

// For a day near today, which is far from either end of the calendar.
pub fn days_after(day: Date, count: Int) -> Date {
  day.plus_days(count) else panic("the clock is thousands of years out")
}
