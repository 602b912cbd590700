// What an advertiser sees: the copies taken at each location, the credit for empty days, and when
// to reprint.
import error
import json { Json }
import sql { Row }
import time { Date }
import server/db { Tx }
import server/http
import server/verbs { Verbs }
import ./access { ClientReader, Reach }
import ./api
import ./bookings { Booking, FeeChange }
import ./brochures { Brochure }
import ./calendar { GivenDate }
import ./pockets { Pocket }
import ./reprints { Outlook }
import ./rules/credit { Availability, Credit, EditionHistory, Fees, NewFee, Span }
import ./stock { Stocked }

pub fn add_routes(edit router: http.Router<Text>) {
  router.with(api.heavy_read, group => group.query("GET /clients/:client_id/report", show_report))
}

data Figures {
  taken: Int = 0,
  thrown_away: Int = 0,
  returned: Int = 0,
  empty_days: Int = 0,
  credited_days: Int = 0,
  credit_cents: Int = 0,
}

fn total(parts: [Figures]) -> Figures {
  Figures {
    taken: parts.sum(part => part.taken),
    thrown_away: parts.sum(part => part.thrown_away),
    returned: parts.sum(part => part.returned),
    empty_days: parts.sum(part => part.empty_days),
    credited_days: parts.sum(part => part.credited_days),
    credit_cents: parts.sum(part => part.credit_cents),
  }
}

data Location { rack_id: Int, location: Text, figures: Figures }

data BrochureReport {
  brochure_id: Int,
  title: Text,
  stock: Outlook,
  total: Figures,
  locations: List<Location>,
}

data Report is Json { from: Date?, to: Date, total: Figures, brochures: List<BrochureReport> }

data Wanted is http.Query { from: GivenDate? = none, to: GivenDate? = none }

// Both days are included.
data Period { from: Date, to: Date }

fn show_report(reader: ClientReader, edit tx: Tx, wanted: Wanted) -> Report {
  today = calendar.today()
  to: Date = wanted.to else today
  period = Period { from: wanted.from else calendar.earliest, to }
  error.check(period.from <= period.to, "the period ends before it begins")

  editions = stock.by_brochure(edit tx, reader.reach)
  reports = tx.all<Brochure>("select * from {reader.reach.brochures()} order by id")
    .map(brochure => {
      report_on(edit tx, reader.reach, brochure, editions.get(brochure.id) else [], period, today)
    })

  Report {
    from: wanted.from,
    to,
    total: total(reports.map(each => each.total)),
    brochures: reports,
  }
}

fn report_on(
  edit tx: Tx,
  reach: Reach,
  brochure: Brochure,
  editions: [Stocked],
  period: Period,
  today: Date,
) -> BrochureReport {
  booked = pockets.load(edit tx, reach, reach.bookings().where("brochure_id = {brochure.id}"))
  locations = by_location(edit tx, reach, brochure.id, booked, period, today)
  supplies = editions.map(edition => edition.supply)
  BrochureReport {
    brochure_id: brochure.id,
    title: brochure.title,
    stock: reprints.outlook(supplies, booked, brochure.reprint_lead_days, today),
    total: total(locations.map(each => each.figures)),
    locations,
  }
}

fn by_location(
  edit tx: Tx,
  reach: Reach,
  brochure_id: Int,
  booked: [Pocket],
  period: Period,
  today: Date,
) -> List<Location> {
  // No pocket can have been empty outside these days.
  first_start = booked.map(pocket => pocket.booking.starts_on).min() else return []
  possible = Period { from: max(period.from, first_start), to: min(period.to, today) }
  availability = load_availability(edit tx, reach, brochure_id, possible)
  counted = load_counted(edit tx, reach, brochure_id, period)
  gaps = load_gaps(edit tx, reach, brochure_id, period)
  fee_changes = bookings.fee_changes_of(edit tx, reach, booked.map(pocket => pocket.booking.id))

  var locations = Map<Int, Location>()
  for pocket in booked {
    booking = pocket.booking
    was_booked = booking.starts_on <= period.to and period.from <= (booking.ends_on else period.to)
    if not was_booked and not counted.has(booking.id) { continue }

    fees = fees_of(booking, fee_changes.get(booking.id) else [])
    earned = credit_for(pocket, fees, gaps.get(booking.id) else [], availability, today)
    figures = Figures {
      ..(counted.get(booking.id) else Figures {}),
      empty_days: earned.empty_days,
      credited_days: earned.credited_days,
      credit_cents: earned.cents,
    }

    edit location = locations.get_or_insert(booking.rack_id, Location {
      rack_id: booking.rack_id,
      location: pocket.location,
      figures: Figures {},
    })

    location.figures = total([location.figures, figures])
  }

  locations.values()
}

fn fees_of(booking: Booking, changes: [FeeChange]) -> Fees {
  Fees {
    booked: booking.daily_fee_cents,
    changes: changes.map(each => NewFee {
      from: each.from.day_number(),
      cents: each.daily_fee_cents,
    }),
  }
}

spec fn was_paid_for(day: Int, booking: Booking) -> Bool {
  booking.starts_on.day_number() <= day
    and not (booking.ends_on is some(ends_on) and ends_on.day_number() < day)
}

// A visit has found that the pocket was empty that day, or it was left empty and not visited since.
spec fn stood_empty(day: Int, pocket: Pocket, gaps: [Gap]) -> Bool {
  (pocket.left_behind == 0
      and (pocket.counted_on else pocket.booking.starts_on).day_number() <= day)
    or any gap in gaps { 1 <= gap.found_on.day_number() - day <= gap.empty_days }
}

spec fn is_empty_day(day: Int, pocket: Pocket, gaps: [Gap], today: Date) -> Bool {
  day < today.day_number() and was_paid_for(day, pocket.booking) and stood_empty(day, pocket, gaps)
}

fn credit_for(
  pocket: Pocket,
  fees: Fees,
  gaps: [Gap],
  availability: Availability,
  today: Date,
) -> Credit {
  spec days = availability.days()
  claim result.empty_days == days.count(day => is_empty_day(day, pocket, gaps, today))
  claim result.credited_days == days.count(day => {
    is_empty_day(day, pocket, gaps, today) and availability.could_deliver_on(day)
  })

  claim result.cents == days.sum(day => {
    is_credited = is_empty_day(day, pocket, gaps, today) and availability.could_deliver_on(day)
    if is_credited { fees.held_on(day) } else { 0 }
  })

  (paid, empty) = (paid_so_far(pocket.booking, today), empty_spells(pocket, gaps, today))
  availability.credit(paid, fees, empty)
}

// Today isn't over, even if TIME_ZONE has been moved west and the latest count is tomorrow's.
fn paid_so_far(booking: Booking, today: Date) -> Span {
  claim every day: Int {
    result.covers(day) == (day < today.day_number() and was_paid_for(day, booking))
  }

  last = min((booking.ends_on else today).day_number(), today.day_number() - 1)
  Span { first: booking.starts_on.day_number(), last }
}

fn empty_spells(pocket: Pocket, gaps: [Gap], today: Date) -> List<Span> {
  claim every day: Int {
    if day < today.day_number() {
      (any spell in result { spell.covers(day) }) == stood_empty(day, pocket, gaps)
    }
  }

  var spells = gaps.map(gap => days_before(gap.found_on, gap.empty_days))

  // A pocket that was left empty is known to be empty still, so its credit needn't wait for a
  // visit.
  if pocket.left_behind == 0 {
    spells.push(days_before(today, time.days_between(pocket.unseen_since(), today)))
  }

  spells
}

fn days_before(day: Date, count: Int) -> Span {
  Span { first: day.day_number() - count, last: day.day_number() - 1 }
}

fn span_of(period: Period) -> Span {
  Span { first: period.from.day_number(), last: period.to.day_number() }
}

fn load_availability(edit tx: Tx, reach: Reach, brochure_id: Int, period: Period) -> Availability {
  editions = brochures.editions_of(edit tx, reach, [brochure_id]).get(brochure_id) else []
  ids = editions.map(edition => edition.id)
  moves = stock.moves_from(edit tx, reach.stock_days(), ids, period.from)
  histories = editions.map(edition => EditionHistory {
    bundle_size: edition.bundle_size,
    withdrawn_on: edition.withdrawn_on.map(day => day.day_number()),
    moves: moves.get(edition.id) else [],
  })

  Availability(span_of(period), histories)
}

data Counted is Row { booking_id: Int, taken: Int, thrown_away: Int, returned: Int }

// The copies of each booking that visits in the period counted.
fn load_counted(edit tx: Tx, reach: Reach, brochure_id: Int, period: Period) -> Map<Int, Figures> {
  sums = tx.all<Counted>("""
    select booking_id, sum(taken)::bigint as taken, sum(thrown_away)::bigint as thrown_away,
      sum(returned)::bigint as returned
    from {reach.pocket_counts()} join {reach.bookings()} on booking.id = booking_id
    where brochure_id = {brochure_id} and day between {period.from} and {period.to}
    group by booking_id
    """)
  Map.of(sums, sum => {
    (
      sum.booking_id,
      Figures { taken: sum.taken, thrown_away: sum.thrown_away, returned: sum.returned },
    )
  })
}

data Gap is Row { booking_id: Int, found_on: Date, empty_days: Int }

// Each booking's empty spells that reach into the period, even if a later visit found them.
fn load_gaps(edit tx: Tx, reach: Reach, brochure_id: Int, period: Period) -> Map<Int, List<Gap>> {
  gaps = tx.all<Gap>("""
    select booking_id, day as found_on, empty_days
    from {reach.pocket_counts()} join {reach.bookings()} on booking.id = booking_id
    where brochure_id = {brochure_id} and empty_days > 0
      and day > {period.from} and day - empty_days::int <= {period.to}
    """)
  gaps.group_by(gap => gap.booking_id)
}
