// What's estimated of the gaps between a booking's counts. Only a gap's open days go into that.
import sql { Row }
import time { Date }
import server/db { Tx }
import ./access { Manager }
import ./closed_days
import ./pockets
import ./rules/opening { Closed }
import ./rules/pickup { Count, Estimate, Rate, SomeDays }

// The pocket had no copies from `days_back` days before the visit. Its empty days are the open ones
// among those, so this reads the same for a count that was saved before closures were allowed for.
pub data Saved { days_back: Size, stocked_days: SomeDays? }
pub Saved is Row { days_back as "empty_days" }

pub fn Saved.of(estimate: Estimate, closed: Closed, visited_on: Date) -> Saved {
  claim result.empty_days(closed, visited_on) == estimate.empty_days

  days_back = closed.days_back(visited_on.day_number(), estimate.empty_days)
  Saved { days_back, stocked_days: estimate.stocked_days }
}

pub fn Saved.empty_days(self, closed: Closed, visited_on: Date) -> Size {
  closed.open_days(visited_on.day_number() - @days_back, visited_on.day_number())
}

pub data SavedCount { booking_id: Int, day: Date, visit_id: Int, count: Count, estimate: Saved }
pub SavedCount is Row

// ## When a rack's closures change

// Few enough that their counts take a moment, however long the bookings have run.
const bookings_at_once = 50

data Counted is Row { id: Int, starts_on: Date, last_day: Date }
data Early is Row { booking_id: Int, visit_id: Int, estimate: Estimate }

// Each estimate feeds the rate for the next, so every count in the rack is gone through again.
pub fn redo(edit tx: Tx, manager: Manager, rack_id: Int) {
  (reach, counts) = (access.reach_of_manager(manager), access.managed_pocket_counts(manager))
  counted = tx.all<Counted>("""
    select id, starts_on, latest.day as last_day from {reach.bookings()}
    cross join lateral (
      select day from {counts} where booking_id = booking.id order by day desc limit 1
    ) latest
    where rack_id = {rack_id} order by id
    """)

  last_day = counted.map(booking => booking.last_day).max() else return
  closed = closed_days.of_rack(edit tx, reach, rack_id, last_day)
  for batch in counted.chunks(bookings_at_once) {
    ids = batch.map(booking => booking.id)
    saved = tx.all<SavedCount>("select * from {counts} where booking_id = any({ids}) order by day")
      .group_by(each => each.booking_id)
    early = tx.all<Early>(
      "select * from {access.early_estimates(manager)} where booking_id = any({ids})"
    ).group_by(each => each.booking_id)

    var changed = List<SavedCount>()
    for booking in batch {
      own = saved[booking.id]
      by_visit = Map.of(early.get(booking.id) else [], each => (each.visit_id, each.estimate))
      for at, estimate in estimate_all(booking.starts_on, own, by_visit, closed) {
        if estimate != own[at].estimate { changed.push(SavedCount { ..own[at], estimate }) }
      }
    }

    _ = tx.insert_all(counts, changed, on_conflict: """
      (booking_id, day) do update
      set empty_days = excluded.empty_days, stocked_days = excluded.stocked_days
      """)
  }
}

// What each of a booking's counts would have got, had these closures been recorded before them all.
// An `early` estimate, by its visit's id, may have been made under rules that have since changed.
// So it's only replaced for as long as the closures reach its gap or its rate.
fn estimate_all(
  starts_on: Date,
  counts: [SavedCount],
  early: Map<Int, Estimate>,
  closed: Closed,
) -> List<Saved> {
  var estimates = List<Saved>(), measured = List<Rate>(), measured_if_open = List<Rate>()
  var since = starts_on, left = 0, had_run_out = false
  for SavedCount { day, visit_id, count, .. } in counts {
    days = time.days_between(since, day)
    open_days = closed.open_days(since.day_number(), day.day_number())
    (rate, rate_if_open) = (rate_of(measured), rate_of(measured_if_open))
    if_open =
      early.get(visit_id) else pickup.estimate(left, count.found, days, rate_if_open, had_run_out)
    estimate = if open_days == days and rate == rate_if_open {
      if_open
    } else {
      pickup.estimate(left, count.found, open_days, rate, had_run_out)
    }

    estimates.push(Saved.of(estimate, closed, day))
    measure(edit measured, count, estimate)
    measure(edit measured_if_open, count, if_open)
    had_run_out = left > 0 and count.found == 0
    since = day
    left = count.left_behind
  }

  estimates
}

fn measure(edit measured: List<Rate>, count: Count, estimate: Estimate) {
  if estimate.stocked_days is some(days) { measured.push(Rate { copies: count.taken, days }) }
}

// This is the rate that `pockets.load` has the database add up.
fn rate_of(measured: [Rate]) -> Rate? {
  recent = measured.last_items(pockets.counts_in_rate)
  days = try SomeDays.of(recent.sum(gap => gap.days))
  Rate { copies: recent.sum(gap => gap.copies), days }
}
