// The network's dates, which are those of the time zone in TIME_ZONE.
import error
import settings
import time { Date }
import zone { Zone }
import ./rules/spans { Span }

pub const earliest = Date { year: 2000, month: 1, day: 1 }

// A date from a request. An earlier year is a slip, and would earn centuries of credit.
pub type GivenDate = Date where it.year >= earliest.year

// Both days are included.
pub data Period { from: Date, to: Date }

pub fn Period.span(self) -> Span { Span { first: @from.day_number(), last: @to.day_number() } }

pub fn today() -> Date { settings.Given<Zone>.get().to_local(Clock.now()).date }

// The day on which something happened, which is today unless the request says otherwise.
pub fn day_of_event(given: GivenDate?) -> Date {
  day = given else return today()
  if day > today() {
    fail error.bad_request("that day hasn't come yet", code: "future_day")
  }

  day
}
