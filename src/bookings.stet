// A booking puts one brochure in one pocket of a rack, for a daily fee. The database refuses two
// that share a pocket on any day, and the reply is then a 409.
import error
import format { Flat }
import json { Json }
import sql { Row }
import time { Date }
import server/db { Page, Tx }
import server/http { Created }
import server/verbs { Verbs }
import ./access { Bookings, Changeable, ClientReader, Manager, Reach }
import ./api { Added, Paging }
import ./calendar { GivenDate, Period }

pub fn add_routes(edit router: http.Router<Text>) {
  router.query("GET /clients/:client_id/bookings", list_bookings)
  router.change("POST /bookings", book)
  router.change("PUT /bookings/:id/end", set_end)
  router.change("POST /bookings/:id/fees", change_fee)
  router.change("PUT /bookings/:id/capacity", set_capacity)
  router.change("DELETE /bookings/:id", cancel)
}

type PocketNumber = Int where 1 <= it <= 1000
pub type Capacity = Int where 1 <= it <= 100_000
pub type Fee = Int where 0 <= it <= 100_000_000

// Its first and last days are both paid for. `daily_fee_cents` holds until its first FeeChange.
pub data Booking {
  id: Int,
  brochure_id: Int,
  rack_id: Int,
  pocket: Int,
  capacity: Capacity,
  daily_fee_cents: Fee,
  starts_on: Date,
  ends_on: Date?,
}

pub Booking is Json
pub Booking is Row

pub fn Booking.runs_on(self, day: Date) -> Bool { @starts_on <= day <= (@ends_on else day) }

pub fn Booking.runs_in(self, period: Period) -> Bool {
  @starts_on <= period.to and not @ended_before(period.from)
}

pub fn Booking.ended_before(self, day: Date) -> Bool { (@ends_on else day) < day }

// The fee holds from that day until the booking's next change.
pub data FeeChange { from: GivenDate, daily_fee_cents: Fee }
FeeChange is Json
FeeChange is Row { from as "starts_on" }

data SavedFee is Row { booking_id: Int, change: FeeChange }

// Each booking's changes, by date.
pub fn fee_changes_of(edit tx: Tx, reach: Reach, booking_ids: [Int]) -> Map<Int, List<FeeChange>> {
  rows = tx.all<SavedFee>("""
    select * from {reach.fee_changes()} where booking_id = any({booking_ids}) order by starts_on
    """)

  var changes = Map<Int, List<FeeChange>>()
  for row in rows { changes.get_or_insert(row.booking_id, []).push(row.change) }
  changes
}

data BookingView is Json { booking: Flat<Booking>, fee_changes: List<FeeChange> }

fn list_bookings(reader: ClientReader, edit tx: Tx, paging: Paging) -> Page<BookingView> {
  page = tx.page<Booking>(reader.reach.bookings(), "id", paging.page())
  changes = fee_changes_of(edit tx, reader.reach, page.items.map(booking => booking.id))
  items = page.items.map(booking => {
    BookingView { booking: Flat(booking), fee_changes: changes.get(booking.id) else [] }
  })

  Page { items, next: page.next }
}

data NewBooking is Json {
  brochure_id: Int,
  rack_id: Int,
  pocket: PocketNumber,
  capacity: Capacity,
  daily_fee_cents: Fee,
  starts_on: GivenDate,
  ends_on: GivenDate? = none,
}

fn check_order(starts_on: Date, ends_on: Date) {
  error.check(starts_on <= ends_on, "a booking can't end before it starts")
}

// A booking begins with an empty pocket and no rate. So if it carried straight on from another of
// the same brochure, it would earn credit for a pocket that's full.
fn refuse_renewal(edit tx: Tx, adjoining: Changeable<Bookings>) {
  id = tx.one<Int>("select id from {adjoining} order by starts_on limit 1") else return
  fail error.conflict(
    "booking {id} has this brochure in this pocket, with no day between. To renew, keep one booking: move its end with PUT /bookings/:id/end, and change its terms with POST /bookings/:id/fees or PUT /bookings/:id/capacity",
    code: "renewal",
  )
}

fn book(manager: Manager, edit tx: Tx, new: NewBooking) -> Created<Added> {
  if new.ends_on is some(ends_on) { check_order(new.starts_on, ends_on) }
  api.must_exist(edit tx, access.managed_brochures(manager), new.brochure_id)
  api.must_exist(edit tx, access.managed_racks(manager), new.rack_id)
  refuse_renewal(edit tx, access.managed_bookings(manager).where("""
    brochure_id = {new.brochure_id} and rack_id = {new.rack_id} and pocket = {new.pocket}
      and (ends_on + 1 = {new.starts_on} or starts_on - 1 = {new.ends_on})
    """))

  api.created(tx.execute_one<Added>("""
    insert into {access.managed_bookings(manager)}
      (brochure_id, rack_id, pocket, capacity, daily_fee_cents, starts_on, ends_on)
    values ({new.brochure_id}, {new.rack_id}, {new.pocket}, {new.capacity}, {new.daily_fee_cents},
      {new.starts_on}, {new.ends_on})
    returning id
    """))
}

data End is Json { ends_on: GivenDate }

fn set_end(manager: Manager, edit tx: Tx, id: Int, end: End) {
  bookings = access.managed_bookings(manager)
  booking = error.found(tx.find<Booking>(bookings, id))
  check_order(booking.starts_on, end.ends_on)

  // This moves nothing, so it isn't refused even in a saved pair with no day between.
  if booking.ends_on == end.ends_on { return }
  refuse_renewal(edit tx, bookings.where("""
    brochure_id = {booking.brochure_id} and rack_id = {booking.rack_id}
      and pocket = {booking.pocket} and starts_on - 1 = {end.ends_on}
    """))

  tx.must_change("update {bookings} set ends_on = {end.ends_on} where id = {id}")
}

// A change after the booking's end is kept, in case the end moves.
fn change_fee(manager: Manager, edit tx: Tx, id: Int, change: FeeChange) {
  booking = error.found(tx.find<Booking>(access.managed_bookings(manager), id))
  error.check(booking.starts_on <= change.from, "a fee can't change before its booking starts")
  tx.execute("""
    insert into {access.managed_fee_changes(manager)} (booking_id, starts_on, daily_fee_cents)
    values ({id}, {change.from}, {change.daily_fee_cents})
    on conflict (booking_id, starts_on) do update set daily_fee_cents = excluded.daily_fee_cents
    """)
}

data NewCapacity is Json { capacity: Capacity }

fn set_capacity(manager: Manager, edit tx: Tx, id: Int, new: NewCapacity) {
  bookings = access.managed_bookings(manager)
  tx.must_change("update {bookings} set capacity = {new.capacity} where id = {id}")
}

// For a booking that was a mistake. Once it has been counted, a foreign key refuses this with 409.
fn cancel(manager: Manager, edit tx: Tx, id: Int) {
  tx.must_change("delete from {access.managed_bookings(manager)} where id = {id}")
}
