// What a booking is charged and credited. records.stet loads what this is worked out from.
import time { Date }
import ./bookings { Booking }
import ./estimates { EmptySpell }
import ./pockets { Pocket }
import ./rules/billing { Figures }
import ./rules/credit { Availability, Credit, Fees }
import ./rules/opening { Closed }
import ./rules/spans { Span }

// One booking's share of the records.
pub data Display { pocket: read Pocket, closed: read Closed, fees: read Fees, spells: [EmptySpell] }

spec fn was_booked(day: Int, booking: Booking) -> Bool {
  booking.starts_on.day_number() <= day
    and not (booking.ends_on is some(ends_on) and ends_on.day_number() < day)
}

spec fn Display.is_billable(self, day: Int, today: Date) -> Bool {
  day < today.day_number() and was_booked(day, @pocket.booking) and @closed.was_open(day)
}

// A visit has found that the pocket was empty that day, or it was left empty and not visited since.
spec fn Display.stood_empty(self, day: Int) -> Bool {
  (@pocket.carryover.left_behind == 0
      and (@pocket.counted_on else @pocket.booking.starts_on).day_number() <= day)
    or any spell in @spells { 1 <= spell.found_on.day_number() - day <= spell.days_back }
}

spec fn Display.is_empty_day(self, day: Int, today: Date) -> Bool {
  @is_billable(day, today) and @stood_empty(day)
}

// What the booking earns in the period of `availability`.
pub fn Display.credit(self, availability: Availability, today: Date) -> Credit {
  spec days = availability.days()
  claim result.empty_days == days.count(day => @is_empty_day(day, today))
  claim result.credited_days == days.count(day => {
    @is_empty_day(day, today) and availability.could_deliver_on(day)
  })

  claim result.cents == days.sum(day => {
    is_credited = @is_empty_day(day, today) and availability.could_deliver_on(day)
    if is_credited { @fees.held_on(day) } else { 0 }
  })

  availability.credit(booked_so_far(@pocket.booking, today), @closed, @fees, @empty_spans(today))
}

// An open day costs its fee, unless the pocket was empty and the network could have filled it.
spec fn Display.owed_for(self, day: Int, availability: Availability, today: Date) -> Int {
  was_let_down = @stood_empty(day) and availability.could_deliver_on(day)
  if @is_billable(day, today) and not was_let_down { @fees.held_on(day) } else { 0 }
}

// What the records give for the booking in the period of `availability`. Its credit is the
// report's.
pub fn Display.figures(self, availability: Availability, today: Date) -> Figures {
  spec days = availability.days()
  claim result.booked_days == days.count(day => @is_billable(day, today))
  claim result.fee_cents == days.sum(day => {
    if @is_billable(day, today) { @fees.held_on(day) } else { 0 }
  })

  claim result.credited_days == @credit(availability, today).credited_days
  claim result.credit_cents == @credit(availability, today).cents
  claim result.fee_cents - result.credit_cents
    == days.sum(day => @owed_for(day, availability, today))

  // No period's credit is more than its own fee.
  claim 0 <= result.credit_cents <= result.fee_cents
  claim result.credited_days <= result.booked_days

  // A rack that was closed throughout neither costs nor earns anything.
  claim if days.all(day => not @closed.was_open(day)) { result == Figures {} }

  charge = availability.charge(booked_so_far(@pocket.booking, today), @closed, @fees)
  earned = @credit(availability, today)
  Figures {
    booked_days: charge.booked_days,
    fee_cents: charge.cents,
    credited_days: earned.credited_days,
    credit_cents: earned.cents,
  }
}

// For the same empty spells, closing a rack on more days never costs the client more. It can change
// those spells too, and that can go either way. These sums are what `figures` is proved to come to.
pub proof fn closing_never_costs_more(
  before: Display,
  closed: Closed,
  availability: Availability,
  today: Date,
) {
  require every day: Int {
    if not before.closed.was_open(day) { not closed.was_open(day) }
  }

  spec days = availability.days()
  spec after = Display { ..before, closed }
  claim days.sum(day => after.owed_for(day, availability, today))
    <= days.sum(day => before.owed_for(day, availability, today))
}

// Today isn't over, even if TIME_ZONE has been moved west and the latest count is tomorrow's.
fn booked_so_far(booking: Booking, today: Date) -> Span {
  claim every day: Int {
    result.covers(day) == (day < today.day_number() and was_booked(day, booking))
  }

  last = min((booking.ends_on else today).day_number(), today.day_number() - 1)
  Span { first: booking.starts_on.day_number(), last }
}

fn Display.empty_spans(self, today: Date) -> List<Span> {
  claim every day: Int {
    if day < today.day_number() {
      (any span in result { span.covers(day) }) == @stood_empty(day)
    }
  }

  var empty = @spells.map(spell => days_before(spell.found_on, spell.days_back))

  // A pocket that was left empty is known to be empty still, so its credit needn't wait for a
  // visit.
  if @pocket.carryover.left_behind == 0 {
    empty.push(days_before(today, time.days_between(@pocket.unseen_since(), today)))
  }

  empty
}

fn days_before(day: Date, count: Int) -> Span {
  Span { first: day.day_number() - count, last: day.day_number() - 1 }
}
