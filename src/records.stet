// Loads what bookings' charges and credits are worked out from, for both reports and statements.
import sql
import time { Date }
import server/db { Tx }
import ./access { Bookings, Reach }
import ./bookings { Booking, FeeChange }
import ./brochures
import ./calendar { Period }
import ./closed_days
import ./credits { Display }
import ./estimates { EmptySpell }
import ./pockets { Pocket }
import ./rules/credit { Availability, EditionHistory, Fees, NewFee }
import ./rules/opening { ClosedRacks }
import ./rules/spans { Span }
import ./stock

// What's known of some bookings for a period.
pub type Records {
  histories: Map<Int, List<EditionHistory>>,  // By brochure.
  closed: ClosedRacks,
  spells: Map<Int, List<EmptySpell>>,  // By booking, and so are the fees.
  fees: Map<Int, Fees>,
}

// `booked` has the pockets of the `wanted` bookings. The records are right for any day of the
// period from the first of those bookings' starts on.
pub fn load(
  edit tx: Tx,
  reach: Reach,
  wanted: sql.Rows<Bookings>,
  booked: [Pocket],
  period: Period,
) -> Records {
  all = booked.map(pocket => pocket.booking)
  brochure_ids = Set.of(all.map(booking => booking.brochure_id)).keys()
  first = max(period.from, first_start(booked) else period.from)
  fee_changes = bookings.fee_changes_of(edit tx, reach, all.map(booking => booking.id))
  Records {
    histories: load_histories(edit tx, reach, brochure_ids, first),
    closed: closed_days.load(edit tx, reach, all.map(booking => booking.rack_id), period),
    spells: estimates.load_spells(edit tx, reach, wanted, period),
    fees: Map.of(all, each => (each.id, fees_of(each, fee_changes.get(each.id) else []))),
  }
}

// A period may begin years before any of these bookings, and those days needn't be gone through.
pub fn first_start(booked: [Pocket]) -> Date? {
  booked.map(pocket => pocket.booking.starts_on).min()
}

pub fn Records.availability(self, brochure_id: Int, days: Span) -> Availability {
  Availability(days, @histories.get(brochure_id) else [])
}

// A booking's share, which is right for these days.
pub fn Records.display(self, pocket: Pocket, days: Span) -> Display {
  booking = pocket.booking
  Display {
    pocket,
    closed: @closed.of(booking.rack_id),
    fees: @fees[booking.id],
    spells: estimates.spells_in(@spells.get(booking.id) else [], days),
  }
}

fn fees_of(booking: Booking, changes: [FeeChange]) -> Fees {
  Fees {
    booked: booking.daily_fee_cents,
    changes: changes.map(each => NewFee {
      from: each.from.day_number(),
      cents: each.daily_fee_cents,
    }),
  }
}

// The stock of each brochure's editions, which is right for any day from `first` on.
fn load_histories(
  edit tx: Tx,
  reach: Reach,
  brochure_ids: [Int],
  first: Date,
) -> Map<Int, List<EditionHistory>> {
  editions = brochures.editions_of(edit tx, reach, brochure_ids)
  ids = editions.values().flat_map(own => own.map(edition => edition.id))
  moves = stock.moves_from(edit tx, reach.stock_days(), ids, first)

  var histories = Map<Int, List<EditionHistory>>()
  for brochure_id, own in editions {
    histories[brochure_id] = own.map(edition => EditionHistory {
      bundle_size: edition.bundle_size,
      withdrawn_on: edition.withdrawn_on.map(day => day.day_number()),
      moves: moves.get(edition.id) else [],
    })
  }

  histories
}
