// Each booked pocket as its last visit left it.
import json { Json }
import sql { Row }
import time { Date }
import server/db { Tx }
import ./access { Bookings, Reach }
import ./bookings { Booking }
import ./rules/opening { Closed }
import ./rules/packing
import ./rules/pickup { Carryover, Gap, Line, Rate }

// The copies of one edition that were left in a pocket.
pub data Held is Json { edition_id: Int, copies: Size, is_withdrawn: Bool }

pub data Pocket {
  booking: Booking,
  route_id: Int,
  location: Text,
  counted_on: Date?,
  counted_by: Int?,  // The visit that made its latest count.
  carryover: Carryover,
  contents: List<Held>,
}

// The day since which nobody has looked. A booking begins with an empty pocket.
pub fn Pocket.unseen_since(self) -> Date { @counted_on else @booking.starts_on }

// The gap that a count on this day would end.
pub fn Pocket.gap_until(self, day: Date, closed: Closed) -> Gap {
  Gap { start: @carryover, days: closed.open_days(@unseen_since().day_number(), day.day_number()) }
}

pub type PerDay = Decimal(2)

pub fn Pocket.copies_per_day(self) -> PerDay? {
  @carryover.rate.map(rate => PerDay.units(rate.copies * 100).div(rate.days, :half_up))
}

// What it'll take to fill the pocket on a day from today on. Withdrawn copies will be pulled out.
pub fn Pocket.copies_needed(self, day: Date, closed: Closed) -> Size {
  if not @booking.runs_on(day) { return 0 }
  usable = @contents.sum(held => if held.is_withdrawn { 0 } else { held.copies })
  packing.room_after(@booking.capacity, usable, @gap_until(day, closed).days, @carryover.rate)
}

data PocketRow is Row {
  booking: Booking,
  route_id: Int,
  location: Text,
  counted_on: Date?,
  counted_by: Int?,
  found: Size,  // These three are its latest count's, or else 0.
  taken: Size,
  left_behind: Size,
  rate_copies: Size,
  rate_days: Size,
}

fn PocketRow.carryover(self) -> Carryover {
  Carryover.after(@found, @taken, @left_behind, Rate.over(@rate_copies, @rate_days))
}

data LatestLine is Row { booking_id: Int, line: Line, is_withdrawn: Bool }

// Returns the pockets of these bookings, in order of rack and pocket. The database adds up their
// rates, since reading each gap would slow the packing lists.
pub fn load(edit tx: Tx, reach: Reach, wanted: sql.Rows<Bookings>) -> List<Pocket> {
  counts = reach.pocket_counts()
  rows = tx.all<PocketRow>("""
    select booking.*, rack.route_id, rack.location, latest.day as counted_on,
      latest.visit_id as counted_by, coalesce(found, 0) as found, coalesce(taken, 0) as taken,
      coalesce(left_behind, 0) as left_behind,
      coalesce(rate.copies, 0)::bigint as rate_copies, coalesce(rate.days, 0)::bigint as rate_days
    from {wanted}
    join {reach.racks()} on rack.id = booking.rack_id
    left join lateral (
      select day, visit_id, found, taken, left_behind from {counts} where booking_id = booking.id
      order by day desc limit 1
    ) latest on true
    cross join lateral (
      select sum(taken) as copies, sum(stocked_days) as days from (
        select taken, stocked_days from {counts}
        where booking_id = booking.id and stocked_days is not null
        order by day desc limit {pickup.gaps_in_rate}
      ) recent
    ) rate
    order by booking.rack_id, booking.pocket, booking.starts_on
    """)

  contents = load_contents(edit tx, reach, wanted)
  rows.map(row => Pocket {
    booking: row.booking,
    route_id: row.route_id,
    location: row.location,
    counted_on: row.counted_on,
    counted_by: row.counted_by,
    carryover: row.carryover(),
    contents: contents.get(row.booking.id) else [],
  })
}

fn load_contents(edit tx: Tx, reach: Reach, wanted: sql.Rows<Bookings>) -> Map<Int, List<Held>> {
  rows = tx.all<LatestLine>("""
    select line.*, edition.withdrawn_on is not null as is_withdrawn
    from {wanted}
    cross join lateral (
      select day from {reach.pocket_counts()} where booking_id = booking.id
      order by day desc limit 1
    ) latest
    cross join lateral (
      select * from {reach.edition_counts()} where booking_id = booking.id and day = latest.day
      order by edition_id
    ) line
    join {reach.editions()} on edition.id = line.edition_id
    order by line.edition_id
    """)

  var contents = Map<Int, List<Held>>()
  for row in rows {
    copies = row.line.left_behind()
    if copies == 0 { continue }
    held = Held { edition_id: row.line.edition_id, copies, is_withdrawn: row.is_withdrawn }
    contents.get_or_insert(row.booking_id, []).push(held)
  }

  contents
}
