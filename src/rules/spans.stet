// Runs of days. The rules count days by number, and calendar.stet has the same for dates.
import time { DayNumber }

// The days from `first` to `last`, including both. There are none if `last` is the earlier.
pub data Span { first: DayNumber, last: DayNumber }

pub spec fn Span.covers(self, day: Int) -> Bool { @first <= day <= @last }

pub spec fn Span.days(self) -> List<Int> { range_list(@first, @last + 1) }
