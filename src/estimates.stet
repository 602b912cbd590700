// What's estimated of the gaps between a booking's counts. Only a gap's open days go into that.
import sql { Row }
import time { Date }
import server/db { Tx }
import ./access { Bookings, Manager, Reach }
import ./calendar { Period }
import ./closed_days
import ./rules/opening { Closed }
import ./rules/pickup { Carryover, Count, Estimate, Gap, Rate, SomeDays }
import ./rules/spans { Span }

// ## As they're saved

// The pocket had no copies from `days_back` days before the visit. Its empty days are the open ones
// among those, so this reads the same for a count that was saved before closures were allowed for.
pub data Saved { days_back: Size, stocked_days: SomeDays? }

// Its column keeps the name that it had then, when the two were the same, so that an earlier
// release can still run on the database. Only this module uses that name.
pub Saved is Row { days_back as "empty_days" }
const days_back_column: Sql = "empty_days"

pub fn Saved.of(estimate: Estimate, closed: Closed, visited_on: Date) -> Saved {
  claim result.empty_days(closed, visited_on) == estimate.empty_days

  days_back = closed.days_back(visited_on.day_number(), estimate.empty_days)
  Saved { days_back, stocked_days: estimate.stocked_days }
}

pub fn Saved.empty_days(self, closed: Closed, visited_on: Date) -> Size {
  closed.open_days(visited_on.day_number() - @days_back, visited_on.day_number())
}

pub data SavedCount { booking_id: Int, day: Date, visit_id: Int, count: Count, estimate: Saved }
pub SavedCount is Row

// The pocket had no copies from `days_back` days before a visit found it empty.
pub data EmptySpell { booking_id: Int, found_on: Date, days_back: Int }
EmptySpell is Row

// Each booking's empty spells that reach into the period, even if a later visit found them.
// They're in order.
pub fn load_spells(
  edit tx: Tx,
  reach: Reach,
  wanted: sql.Rows<Bookings>,
  period: Period,
) -> Map<Int, List<EmptySpell>> {
  spells = tx.all<EmptySpell>("""
    select booking_id, day as found_on, {days_back_column} as days_back
    from {reach.pocket_counts()} join {wanted} on booking.id = booking_id
    where {days_back_column} > 0 and day > {period.from}
      and day - {days_back_column}::int <= {period.to}
    order by booking.id, day
    """)
  spells.group_by(spell => spell.booking_id)
}

// Those of a booking's spells that reach into these days.
pub fn spells_in(spells: [EmptySpell], days: Span) -> [EmptySpell] {
  later = spells[spells.partition_point(each => each.found_on.day_number() <= days.first)..]
  later[..later.partition_point(each => each.found_on.day_number() - each.days_back <= days.last)]
}

// ## When a rack's closures change

// Few enough that their counts take a moment, however long the bookings have run.
const bookings_at_once = 50

data Counted is Row { id: Int, starts_on: Date, last_day: Date }

// Each estimate feeds the rate for the next, so every count in the rack is gone through again.
pub fn redo(edit tx: Tx, manager: Manager, rack_id: Int) {
  (reach, counts) = (access.reach_of_manager(manager), access.managed_pocket_counts(manager))
  counted = tx.all<Counted>("""
    select id, starts_on, latest.day as last_day from {reach.bookings()}
    cross join lateral (
      select day from {counts} where booking_id = booking.id order by day desc limit 1
    ) latest
    where rack_id = {rack_id} order by id
    """)

  last_day = counted.map(booking => booking.last_day).max() else return
  closed = closed_days.of_rack(edit tx, reach, rack_id, last_day)
  for batch in counted.chunks(bookings_at_once) {
    ids = batch.map(booking => booking.id)
    saved = tx.all<SavedCount>("select * from {counts} where booking_id = any({ids}) order by day")
      .group_by(each => each.booking_id)
    early = tx.all<Early>(
      "select * from {access.early_estimates(manager)} where booking_id = any({ids})"
    ).group_by(each => each.booking_id)

    var changed = List<SavedCount>()
    for booking in batch {
      own = saved[booking.id]
      kept = keep_early(early.get(booking.id) else [], booking.starts_on, own)
      for at, estimate in estimate_all(booking.starts_on, own, closed, kept) {
        if estimate != own[at].estimate { changed.push(SavedCount { ..own[at], estimate }) }
      }
    }

    _ = tx.insert_all(counts, changed, on_conflict: """
      (booking_id, day) do update
      set {days_back_column} = excluded.{days_back_column}, stocked_days = excluded.stocked_days
      """)
  }
}

// What each of a booking's counts would have got, had these closures been recorded before them all.
fn estimate_all(starts_on: Date, counts: [SavedCount], closed: Closed, kept: Kept) -> List<Saved> {
  var estimates = List<Saved>(), replay = Replay { since: starts_on }
  for saved in counts {
    gap = replay.gap_until(saved.day, closed)
    estimate = kept.get((saved.visit_id, gap)) else gap.estimate(saved.count.found)
    estimates.push(Saved.of(estimate, closed, saved.day))
    replay.pass(saved, estimate)
  }

  estimates
}

// A booking's pocket, as its counts are gone through in order.
type Replay { since: Date, carryover: Carryover = Carryover {}, measured: List<Rate> = [] }

fn Replay.gap_until(self, day: Date, closed: Closed) -> Gap {
  Gap { start: @carryover, days: closed.open_days(@since.day_number(), day.day_number()) }
}

fn Replay.pass(edit self, saved: SavedCount, estimate: Estimate) {
  Count { found, taken, left_behind, .. } = saved.count
  if estimate.stocked_days is some(days) { @measured.push(Rate { copies: taken, days }) }
  recent = @measured.last_items(pickup.gaps_in_rate)
  rate = Rate.over(recent.sum(gap => gap.copies), recent.sum(gap => gap.days))
  @carryover = Carryover.after(found, taken, left_behind, rate)
  @since = saved.day
}

// ## Early estimates
// The rules for a pocket that ran out have changed over time, so a migration kept a copy of the
// estimates that earlier releases had made. None of those allowed for closures.

data Early is Row { booking_id: Int, visit_id: Int, estimate: Estimate }

// A booking's early estimates, each by its visit's id and the gap that it was made for. So one
// stands unless a closure changes its gap's open days, or the rate that the gap starts from.
type Kept = Map<(Int, Gap), Estimate>

// Finds those gaps, by going through the counts as if the rack had never been closed.
fn keep_early(early: [Early], starts_on: Date, counts: [SavedCount]) -> Kept {
  if early.is_empty() { return Map() }
  by_visit = Map.of(early, each => (each.visit_id, each.estimate))
  var kept: Kept = Map(), replay = Replay { since: starts_on }
  for saved in counts {
    gap = replay.gap_until(saved.day, opening.always_open)
    estimate = by_visit.get(saved.visit_id)
    if estimate is some(made) { kept[(saved.visit_id, gap)] = made }
    replay.pass(saved, estimate else gap.estimate(saved.count.found))
  }

  kept
}
