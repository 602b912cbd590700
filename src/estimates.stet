// What's estimated of the gaps between a booking's counts. Only a gap's open days go into that.
import sql { Row }
import time { Date }
import ./rules/opening { Closed }
import ./rules/pickup { Estimate, SomeDays }

// The pocket had no copies from `days_back` days before the visit. Its empty days are the open ones
// among those, so this reads the same for a count that was saved before closures were allowed for.
pub data Saved { days_back: Size, stocked_days: SomeDays? }
pub Saved is Row { days_back as "empty_days" }

pub fn Saved.of(estimate: Estimate, closed: Closed, visited_on: Date) -> Saved {
  claim result.empty_days(closed, visited_on) == estimate.empty_days

  days_back = closed.days_back(visited_on.day_number(), estimate.empty_days)
  Saved { days_back, stocked_days: estimate.stocked_days }
}

pub fn Saved.empty_days(self, closed: Closed, visited_on: Date) -> Size {
  closed.open_days(visited_on.day_number() - @days_back, visited_on.day_number())
}
