import json { Json }
import time { Date }

pub type SegmentId = Text where not it.is_empty(), "Choose a segment."

pub type Reason = Text
  where not it.is_blank() and it.char_count() <= 500, "Say what's wrong, in up to 500 characters."

// With no last day, it lasts until an editor lifts it.
pub data Closure { segment: SegmentId, first_day: Date, last_day: Date? = none, reason: Reason }
  where first_day <= (last_day else first_day), "The last day can't be before the first."

pub Closure is Json

pub fn Closure.is_over_by(self, day: Date) -> Bool { @last_day is some(last) and last < day }

pub fn Closure.covers(self, day: Date) -> Bool { @first_day <= day and not @is_over_by(day) }
