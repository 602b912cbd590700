// What a booking is charged and credited, and the records that this is worked out from.
import time { Date }
import server/db { Tx }
import ./access { Bookings, Reach }
import ./bookings { Booking, FeeChange }
import ./brochures
import ./estimates { EmptySpell }
import ./pockets { Pocket }
import ./rules/billing { Figures }
import ./rules/credit { Availability, Credit, EditionHistory, Fees, NewFee }
import ./rules/opening { Closed }
import ./rules/spans { Span }
import ./stock

pub fn fees_of(booking: Booking, changes: [FeeChange]) -> Fees {
  Fees {
    booked: booking.daily_fee_cents,
    changes: changes.map(each => NewFee {
      from: each.from.day_number(),
      cents: each.daily_fee_cents,
    }),
  }
}

spec fn was_booked(day: Int, booking: Booking) -> Bool {
  booking.starts_on.day_number() <= day
    and not (booking.ends_on is some(ends_on) and ends_on.day_number() < day)
}

// A visit has found that the pocket was empty that day, or it was left empty and not visited since.
spec fn stood_empty(day: Int, pocket: Pocket, spells: [EmptySpell]) -> Bool {
  (pocket.carryover.left_behind == 0
      and (pocket.counted_on else pocket.booking.starts_on).day_number() <= day)
    or any spell in spells { 1 <= spell.found_on.day_number() - day <= spell.days_back }
}

spec fn is_empty_day(
  day: Int,
  pocket: Pocket,
  closed: Closed,
  spells: [EmptySpell],
  today: Date,
) -> Bool {
  is_billable(day, pocket.booking, closed, today) and stood_empty(day, pocket, spells)
}

pub fn credit_for(
  pocket: Pocket,
  closed: Closed,
  fees: Fees,
  spells: [EmptySpell],
  availability: Availability,
  today: Date,
) -> Credit {
  spec days = availability.days()
  claim result.empty_days == days.count(day => is_empty_day(day, pocket, closed, spells, today))
  claim result.credited_days == days.count(day => {
    is_empty_day(day, pocket, closed, spells, today) and availability.could_deliver_on(day)
  })

  claim result.cents == days.sum(day => {
    is_credited =
      is_empty_day(day, pocket, closed, spells, today) and availability.could_deliver_on(day)
    if is_credited { fees.held_on(day) } else { 0 }
  })

  (booked, empty) = (booked_so_far(pocket.booking, today), empty_spans(pocket, spells, today))
  availability.credit(booked, closed, fees, empty)
}

spec fn is_billable(day: Int, booking: Booking, closed: Closed, today: Date) -> Bool {
  day < today.day_number() and was_booked(day, booking) and closed.was_open(day)
}

// An open day costs its fee, unless the pocket was empty and the network could have filled it.
spec fn owed_for(
  day: Int,
  pocket: Pocket,
  closed: Closed,
  fees: Fees,
  spells: [EmptySpell],
  availability: Availability,
  today: Date,
) -> Int {
  was_let_down = stood_empty(day, pocket, spells) and availability.could_deliver_on(day)
  if is_billable(day, pocket.booking, closed, today) and not was_let_down {
    fees.held_on(day)
  } else {
    0
  }
}

// What the records give for a booking in the period of `availability`. Its credit is the report's.
pub fn figures_for(
  pocket: Pocket,
  closed: Closed,
  fees: Fees,
  spells: [EmptySpell],
  availability: Availability,
  today: Date,
) -> Figures {
  spec days = availability.days()
  claim result.booked_days == days.count(day => is_billable(day, pocket.booking, closed, today))
  claim result.fee_cents == days.sum(day => {
    if is_billable(day, pocket.booking, closed, today) { fees.held_on(day) } else { 0 }
  })

  claim result.credited_days
    == credit_for(pocket, closed, fees, spells, availability, today).credited_days
  claim result.credit_cents == credit_for(pocket, closed, fees, spells, availability, today).cents
  claim result.fee_cents - result.credit_cents
    == days.sum(day => owed_for(day, pocket, closed, fees, spells, availability, today))

  // No period's credit is more than its own fee.
  claim 0 <= result.credit_cents <= result.fee_cents
  claim result.credited_days <= result.booked_days

  // A rack that was closed throughout neither costs nor earns anything.
  claim if days.all(day => not closed.was_open(day)) { result == Figures {} }

  charge = availability.charge(booked_so_far(pocket.booking, today), closed, fees)
  earned = credit_for(pocket, closed, fees, spells, availability, today)
  Figures {
    booked_days: charge.booked_days,
    fee_cents: charge.cents,
    credited_days: earned.credited_days,
    credit_cents: earned.cents,
  }
}

// For the same empty spells, closing a rack on more days never costs the client more. It can change
// those spells too, and that can go either way. These sums are what `figures_for` is proved to
// come to.
pub proof fn closing_never_costs_more(
  pocket: Pocket,
  before: Closed,
  after: Closed,
  fees: Fees,
  spells: [EmptySpell],
  availability: Availability,
  today: Date,
) {
  require every day: Int {
    if not before.was_open(day) { not after.was_open(day) }
  }

  spec days = availability.days()
  claim days.sum(day => owed_for(day, pocket, after, fees, spells, availability, today))
    <= days.sum(day => owed_for(day, pocket, before, fees, spells, availability, today))
}

// Today isn't over, even if TIME_ZONE has been moved west and the latest count is tomorrow's.
fn booked_so_far(booking: Booking, today: Date) -> Span {
  claim every day: Int {
    result.covers(day) == (day < today.day_number() and was_booked(day, booking))
  }

  last = min((booking.ends_on else today).day_number(), today.day_number() - 1)
  Span { first: booking.starts_on.day_number(), last }
}

fn empty_spans(pocket: Pocket, spells: [EmptySpell], today: Date) -> List<Span> {
  claim every day: Int {
    if day < today.day_number() {
      (any span in result { span.covers(day) }) == stood_empty(day, pocket, spells)
    }
  }

  var empty = spells.map(spell => days_before(spell.found_on, spell.days_back))

  // A pocket that was left empty is known to be empty still, so its credit needn't wait for a
  // visit.
  if pocket.carryover.left_behind == 0 {
    empty.push(days_before(today, time.days_between(pocket.unseen_since(), today)))
  }

  empty
}

fn days_before(day: Date, count: Int) -> Span {
  Span { first: day.day_number() - count, last: day.day_number() - 1 }
}

// The stock of each brochure's editions, which is right for any day from `first` on.
pub fn load_histories(
  edit tx: Tx,
  reach: Reach,
  brochure_ids: [Int],
  first: Date,
) -> Map<Int, List<EditionHistory>> {
  editions = brochures.editions_of(edit tx, reach, brochure_ids)
  ids = editions.values().flat_map(own => own.map(edition => edition.id))
  moves = stock.moves_from(edit tx, reach.stock_days(), ids, first)

  var histories = Map<Int, List<EditionHistory>>()
  for brochure_id, own in editions {
    histories[brochure_id] = own.map(edition => EditionHistory {
      bundle_size: edition.bundle_size,
      withdrawn_on: edition.withdrawn_on.map(day => day.day_number()),
      moves: moves.get(edition.id) else [],
    })
  }

  histories
}
