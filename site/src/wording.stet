// How figures are written, so that every screen writes them alike.
import locale
import time { Date }
import ../../share/closure { Closure }
import ../../share/walk { Leg }

pub fn distance(meters: Int) -> Text {
  if meters < 1_000 { return "{meters} m" }
  "{locale.number(F64(meters) / 1_000.0, max_decimals: 2)} km"
}

pub fn height(meters: Int) -> Text { "{meters.with_commas()} m" }

pub fn minutes(count: Int) -> Text {
  match (count / 60, count % 60) {
    (0, rest) => "{rest} min"
    (hours, 0) => "{hours} h"
    (hours, rest) => "{hours} h {rest} min"
  }
}

pub fn ends(start: Str, finish: Str) -> Text {
  if start == finish { "From {start} and back" } else { "{start} to {finish}" }
}

// As in "the sight Grey Pike".
pub fn sights(names: [Text]) -> Text {
  "the {if names.size == 1 { "sight" } else { "sights" }} {locale.list(names)}"
}

pub fn figures(leg: Leg) -> Text {
  "{distance(leg.distance)} · {height(leg.climb)} up · {height(leg.descent)} down"
}

// This follows the word "closed".
pub fn days(closure: Closure) -> Text {
  first = locale.date(closure.first_day)
  last = closure.last_day else return "from {first} until further notice"
  if last == closure.first_day { "on {first}" } else { "from {first} through {locale.date(last)}" }
}

pub fn span(first_day: Date, last_day: Date?) -> Text {
  first = locale.date(first_day)
  last = last_day else return "From {first}, with no end"
  if last == first_day { first } else { "{first} to {locale.date(last)}" }
}
