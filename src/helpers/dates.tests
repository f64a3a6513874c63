// Days and closures in March 2027. Every test's clock starts on the 1st.
import time { Date }
import ../../share/closure { Closure, SegmentId }

pub fn march(day: Int) -> Date { Date.of(2027, 3, day) else panic("no such day") }

pub fn shut(id: Str, first: Int = 1, last: Int? = none) -> Closure {
  Closure {
    segment: SegmentId(id),
    first_day: march(first),
    last_day: last.map(march),
    reason: "Flood",
  }
}
