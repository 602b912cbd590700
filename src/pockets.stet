// Each booked pocket as its last visit left it.
import json { Json }
import sql { Row }
import time { Date }
import server/db { Tx }
import ./access { Bookings, Reach }
import ./bookings { Booking }
import ./rules/packing
import ./rules/pickup { Rate, SomeDays }

// A pocket's rate comes from this many of its latest counts, so that it follows the seasons.
const counts_in_rate = 6

// The copies of one edition that were left in a pocket.
pub data Held is Json { edition_id: Int, copies: Size, is_withdrawn: Bool }

pub data Pocket {
  booking: Booking,
  route_id: Int,
  location: Text,
  counted_on: Date?,
  contents: List<Held>,
  rate: Rate?,
}

pub fn Pocket.left_behind(self) -> Size { @contents.sum(held => held.copies) }

// The day since which nobody has looked. A booking begins with an empty pocket.
pub fn Pocket.unseen_since(self) -> Date { @counted_on else @booking.starts_on }

pub type PerDay = Decimal(2)

pub fn Pocket.copies_per_day(self) -> PerDay? {
  @rate.map(rate => PerDay.units(rate.copies * 100).div(rate.days, :half_up))
}

// What it'll take to fill the pocket on a day from today on. Withdrawn copies will be pulled out.
pub fn Pocket.copies_needed(self, day: Date) -> Size {
  if not @booking.runs_on(day) { return 0 }
  usable = @contents.sum(held => if held.is_withdrawn { 0 } else { held.copies })

  // The latest count can be tomorrow's, if TIME_ZONE has been moved west.
  days = max(time.days_between(@unseen_since(), day), 0)
  packing.room_after(@booking.capacity, usable, days, @rate)
}

data PocketRow is Row {
  booking: Booking,
  route_id: Int,
  location: Text,
  counted_on: Date?,
  rate_copies: Size,
  rate_days: Size,
}

data HeldRow is Row { booking_id: Int, edition_id: Int, copies: Size, is_withdrawn: Bool }

// Returns the pockets of these bookings, in order of rack and pocket.
pub fn load(edit tx: Tx, reach: Reach, wanted: sql.Rows<Bookings>) -> List<Pocket> {
  counts = reach.pocket_counts()
  rows = tx.all<PocketRow>("""
    select booking.*, rack.route_id, rack.location, latest.day as counted_on,
      coalesce(rate.copies, 0)::bigint as rate_copies, coalesce(rate.days, 0)::bigint as rate_days
    from {wanted}
    join {reach.racks()} on rack.id = booking.rack_id
    left join lateral (
      select day from {counts} where booking_id = booking.id order by day desc limit 1
    ) latest on true
    cross join lateral (
      select sum(taken) as copies, sum(stocked_days) as days from (
        select taken, stocked_days from {counts}
        where booking_id = booking.id and stocked_days is not null
        order by day desc limit {counts_in_rate}
      ) recent
    ) rate
    order by booking.rack_id, booking.pocket, booking.starts_on
    """)

  contents = load_contents(edit tx, reach, wanted)
  rows.map(row => Pocket {
    booking: row.booking,
    route_id: row.route_id,
    location: row.location,
    counted_on: row.counted_on,
    contents: contents.get(row.booking.id) else [],
    rate: SomeDays.of(row.rate_days).map(days => Rate { copies: row.rate_copies, days }),
  })
}

fn load_contents(edit tx: Tx, reach: Reach, wanted: sql.Rows<Bookings>) -> Map<Int, List<Held>> {
  rows = tx.all<HeldRow>("""
    select booking.id as booking_id, held.edition_id, held.copies,
      edition.withdrawn_on is not null as is_withdrawn
    from {wanted}
    cross join lateral (
      select day from {reach.pocket_counts()} where booking_id = booking.id
      order by day desc limit 1
    ) latest
    cross join lateral (
      select edition_id, found - thrown_away - returned + added as copies
      from {reach.edition_counts()} where booking_id = booking.id and day = latest.day
      order by edition_id
    ) held
    join {reach.editions()} on edition.id = held.edition_id
    where held.copies > 0 order by held.edition_id
    """)

  var contents = Map<Int, List<Held>>()
  for row in rows {
    held = Held { edition_id: row.edition_id, copies: row.copies, is_withdrawn: row.is_withdrawn }
    contents.get_or_insert(row.booking_id, []).push(held)
  }

  contents
}
