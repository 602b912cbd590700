// What an advertiser sees: the copies taken at each location, the credit for empty days, and when
// to reprint.
import error
import json { Json }
import sql { Row }
import time { Date }
import server/db { Tx }
import server/http
import server/verbs { Verbs }
import ./access { Bookings, ClientReader, Reach }
import ./api
import ./brochures { Brochure }
import ./calendar { GivenDate, Period }
import ./closed_days
import ./pockets { Pocket }
import ./records
import ./reprints { Outlook }
import ./stock { Stocked }

pub fn add_routes(edit router: http.Router<Text>) {
  router.with(api.heavy_read, group => group.query("GET /clients/:client_id/report", show_report))
}

data Figures {
  taken: Int = 0,
  thrown_away: Int = 0,
  returned: Int = 0,
  empty_days: Int = 0,
  credited_days: Int = 0,
  credit_cents: Int = 0,
}

fn total(parts: [Figures]) -> Figures {
  Figures {
    taken: parts.sum(part => part.taken),
    thrown_away: parts.sum(part => part.thrown_away),
    returned: parts.sum(part => part.returned),
    empty_days: parts.sum(part => part.empty_days),
    credited_days: parts.sum(part => part.credited_days),
    credit_cents: parts.sum(part => part.credit_cents),
  }
}

data Location { rack_id: Int, location: Text, figures: Figures }

data BrochureReport {
  brochure_id: Int,
  title: Text,
  stock: Outlook,
  total: Figures,
  locations: List<Location>,
}

data Report is Json { from: Date?, to: Date, total: Figures, brochures: List<BrochureReport> }

data Wanted is http.Query { from: GivenDate? = none, to: GivenDate? = none }

fn show_report(reader: ClientReader, edit tx: Tx, wanted: Wanted) -> Report {
  today = calendar.today()
  to: Date = wanted.to else today
  period = Period { from: wanted.from else calendar.earliest, to }
  error.check(period.from <= period.to, "the period ends before it begins")

  editions = stock.by_brochure(edit tx, reader.reach)
  reports = tx.all<Brochure>("select * from {reader.reach.brochures()} order by id")
    .map(brochure => {
      report_on(edit tx, reader.reach, brochure, editions.get(brochure.id) else [], period, today)
    })

  Report {
    from: wanted.from,
    to,
    total: total(reports.map(each => each.total)),
    brochures: reports,
  }
}

fn report_on(
  edit tx: Tx,
  reach: Reach,
  brochure: Brochure,
  editions: [Stocked],
  period: Period,
  today: Date,
) -> BrochureReport {
  booked = pockets.load(edit tx, reach, bookings_of(reach, brochure.id))
  locations = by_location(edit tx, reach, brochure.id, booked, period, today)
  supplies = editions.map(edition => edition.supply)
  closed_by_rack = closed_days.since_counted(edit tx, reach, booked, today)
  BrochureReport {
    brochure_id: brochure.id,
    title: brochure.title,
    stock: reprints.outlook(supplies, booked, closed_by_rack, brochure.reprint_lead_days, today),
    total: total(locations.map(each => each.figures)),
    locations,
  }
}

fn bookings_of(reach: Reach, brochure_id: Int) -> sql.Rows<Bookings> {
  reach.bookings().where("brochure_id = {brochure_id}")
}

fn by_location(
  edit tx: Tx,
  reach: Reach,
  brochure_id: Int,
  booked: [Pocket],
  period: Period,
  today: Date,
) -> List<Location> {
  first_start = records.first_start(booked) else return []
  known = records.load(edit tx, reach, bookings_of(reach, brochure_id), booked, period)
  counted = load_counted(edit tx, reach, brochure_id, period)

  // No pocket can have been empty outside these days.
  days = Period { from: max(period.from, first_start), to: min(period.to, today) }.span()
  availability = known.availability(brochure_id, days)

  var locations = Map<Int, Location>()
  for pocket in booked {
    booking = pocket.booking
    if not booking.runs_in(period) and not counted.has(booking.id) { continue }

    earned = known.display(pocket, days).credit(availability, today)
    figures = Figures {
      ..(counted.get(booking.id) else Figures {}),
      empty_days: earned.empty_days,
      credited_days: earned.credited_days,
      credit_cents: earned.cents,
    }

    edit location = locations.get_or_insert(booking.rack_id, Location {
      rack_id: booking.rack_id,
      location: pocket.location,
      figures: Figures {},
    })

    location.figures = total([location.figures, figures])
  }

  locations.values()
}

data Counted is Row { booking_id: Int, taken: Int, thrown_away: Int, returned: Int }

// The copies of each booking that visits in the period counted.
fn load_counted(edit tx: Tx, reach: Reach, brochure_id: Int, period: Period) -> Map<Int, Figures> {
  sums = tx.all<Counted>("""
    select booking_id, sum(taken)::bigint as taken, sum(thrown_away)::bigint as thrown_away,
      sum(returned)::bigint as returned
    from {reach.pocket_counts()} join {reach.bookings()} on booking.id = booking_id
    where brochure_id = {brochure_id} and day between {period.from} and {period.to}
    group by booking_id
    """)
  Map.of(sums, sum => {
    (
      sum.booking_id,
      Figures { taken: sum.taken, thrown_away: sum.thrown_away, returned: sum.returned },
    )
  })
}
