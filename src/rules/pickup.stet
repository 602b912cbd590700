// What a route worker's count says about a pocket since the last visit: how many copies the public
// took, how fast, and how long the pocket stood empty.
import json { Json }
import sql { Row }

pub type Copies = Int where 0 <= it <= 100_000

// What a worker found and did with one edition in one pocket. Copies that are `returned` go back
// into stock, as when their edition is withdrawn or their booking has ended.
pub data Line {
  edition_id: Int,
  found: Copies,
  thrown_away: Copies = 0,
  returned: Copies = 0,
  added: Copies = 0,
} where thrown_away + returned <= found, "can't remove more copies than were found"

pub Line is Json
pub Line is Row

pub fn Line.left_behind(self) -> Size { @found - @thrown_away - @returned + @added }

pub type SomeDays = Size where it >= 1

// The public took this many copies in this many days. Days without stock aren't among them.
pub data Rate { copies: Size, days: SomeDays }

// There's no rate until some days have been measured.
pub fn Rate.over(copies: Size, days: Size) -> Rate? { Rate { copies, days: try SomeDays.of(days) } }

fn Rate.uses_up(self, copies: Size, days: Size) -> Bool { @copies * days >= copies * @days }

pub data Count {
  found: Size,
  thrown_away: Size,
  returned: Size,
  added: Size,
  left_behind: Size,
  taken: Size,
}

pub Count is Row

// The pocket had been left with copies, and was found with none.
fn ran_out(found: Size, taken: Size) -> Bool { found == 0 and taken > 0 }

// Adds up a visit's count. The last visit left `opening` copies.
pub fn count(opening: Size, lines: [Line]) -> Count {
  claim result.found == lines.sum(line => line.found)
  claim result.thrown_away == lines.sum(line => line.thrown_away)
  claim result.returned == lines.sum(line => line.returned)
  claim result.added == lines.sum(line => line.added)
  claim result.left_behind == result.found - result.thrown_away - result.returned + result.added
  claim result.left_behind == lines.sum(line => line.left_behind())
  claim result.taken == max(opening - result.found, 0)
  claim ran_out(result.found, result.taken) == (opening > 0 and result.found == 0)

  // No copy is counted twice. One that's removed isn't taken now, and isn't left for the next visit
  // to count as taken. The only copies from nowhere are those that the worker really found.
  claim result.taken + result.thrown_away + result.returned + result.left_behind
    == max(opening, result.found) + result.added

  var found = 0, thrown_away = 0, returned = 0, added = 0
  for line in lines {
    found += line.found
    thrown_away += line.thrown_away
    returned += line.returned
    added += line.added
  }

  Count {
    found,
    thrown_away,
    returned,
    added,
    left_behind: found - thrown_away - returned + added,
    taken: max(opening - found, 0),
  }
}

pub data Estimate {
  empty_days: Size,         // These are the last of the gap's open days.
  stocked_days: SomeDays?,  // None if the gap says nothing about the rate.
}

pub Estimate is Row

// A pocket's rate comes from this many of its latest measured gaps, so that it follows the seasons.
pub const gaps_in_rate = 6

// What one count hands to the next. A booking begins with an empty pocket and no rate.
pub data Carryover { left_behind: Size = 0, ran_out: Bool = false, rate: Rate? = none }

// After a count with these figures. `rate` is that of the latest measured gaps, taken together.
pub fn Carryover.after(found: Size, taken: Size, left_behind: Size, rate: Rate?) -> Carryover {
  Carryover { left_behind, ran_out: ran_out(found, taken), rate }
}

// The open days between two of a booking's counts, and what the first of them handed on.
pub data Gap { start: Carryover, days: Size }

pub fn Gap.estimate(self, found: Size) -> Estimate {
  estimate(@start.left_behind, found, @days, @start.rate, @start.ran_out)
}

// What happened in a gap of so many open `days`, which began with `opening` copies and ended with
// those that were `found`. `usual` is the pocket's rate until then. `had_run_out` says whether the
// gap before this one began with copies and ended with none.
pub fn estimate(
  opening: Size,
  found: Size,
  days: Size,
  usual: Rate?,
  had_run_out: Bool = false,
) -> Estimate {
  // A pocket that still has copies never counts as empty, and one that never had any always does.
  claim result.empty_days <= days
  claim if found > 0 { result.empty_days == 0 }
  claim if found == 0 and opening == 0 { result.empty_days == days }

  // A gap that was closed throughout says nothing.
  claim if days == 0 { result.empty_days == 0 and result.stocked_days is none }

  // One that runs out twice running is empty for at least a third of the gap, whatever its rate.
  // That's the only change to the estimate, and a gap whose estimate it raises is measured.
  spec by_rate = days - days_until_empty(opening, days, usual)
  claim if found == 0 {
    result.empty_days == if had_run_out { max(by_rate, days / 3) } else { by_rate }
  }

  claim if found == 0 and result.empty_days > by_rate { result.stocked_days is not none }

  // A pocket that was left with copies is never empty for the whole gap.
  claim if opening > 0 and days > 0 { result.empty_days < days }

  // Empty days aren't part of a rate, and a pocket that has only lost copies always gives one.
  claim if result.stocked_days is some(stocked) { stocked + result.empty_days == days }
  claim if 0 < found <= opening and days > 0 { result.stocked_days is not none }

  // An empty pocket is no sign that the public has slowed down.
  claim if found == 0 and result.stocked_days is some(stocked) and usual is some(rate) {
    opening * rate.days >= rate.copies * stocked
  }

  estimated = if found > 0 { days } else { days_until_empty(opening, days, usual) }

  // Counts can't say when a pocket ran out, but one that keeps doing so is busier than its rate.
  stocked = if found == 0 and had_run_out { min(estimated, days - days / 3) } else { estimated }

  // If the usual rate explains an empty pocket, `estimated` is just that rate's own answer, rounded
  // up. More copies than were left means a miscount, or that someone else has filled the pocket.
  was_expected =
    found == 0 and stocked == estimated and usual is some(rate) and rate.uses_up(opening, days)
  shows_rate = opening > 0 and found <= opening and not was_expected
  Estimate {
    empty_days: days - stocked,
    stocked_days: if shows_rate { SomeDays.of(stocked) } else { none },
  }
}

// Estimates how many of its `days` a pocket that was found empty had copies on. The day on which
// the last copy went is one of them.
fn days_until_empty(opening: Size, days: Size, usual: Rate?) -> Size {
  claim result <= days
  claim (result == 0) == (opening == 0 or days == 0)

  // If the usual rate explains the empty pocket, it ran out just when that rate says.
  claim if opening > 0 and usual is some(rate) and rate.copies * days >= opening * rate.days {
    (result - 1) * rate.copies < opening * rate.days <= result * rate.copies
  }

  // Otherwise it's a guess, and at most half of the days count as empty.
  claim if opening > 0 and not (usual is some(rate) and rate.copies * days >= opening * rate.days) {
    2 * result >= days
  }

  if opening == 0 { return 0 }
  rate = usual else return days.ceil_div(2)

  // These are both in copies times `rate.days`, to keep them whole.
  (supply, demand) = (opening * rate.days, rate.copies * days)
  if rate.uses_up(opening, days) { return supply.ceil_div(rate.copies) }

  // Demand has risen. The less of it the old rate explains, the less that tells us, so the estimate
  // slides from the day of the visit back to the halfway point.
  (days * (supply + demand)).ceil_div(2 * supply)
}
