// Works out what clients' next statements would say. Nothing here saves anything.
import json { Json }
import sql { Row }
import time { Date }
import server/db { Tx }
import ./access { Manager }
import ./bookings { FeeChange }
import ./brochures { Brochure }
import ./closures
import ./credits { Gap, Period }
import ./pockets { Pocket }
import ./rules/billing { Entry, Figures }
import ./rules/credit { Availability, EditionHistory, Span }

pub data Summary {
  client_id: Int,
  number: Int,
  issued_on: Date,
  from: Date,
  through: Date,
  total_cents: Int,
}

pub Summary is Json

pub Summary is Row {
  from as "starts_on"
  through as "ends_on"
}

// What a statement calls a booking.
pub data Label { title: Text, location: Text, pocket: Int }
pub Label is Json
pub Label is Row

pub data Line { entry: Entry, label: Label }
pub Line is Row

// `lines` is in order of period and then booking, so it begins with the corrections.
pub data Statement { summary: Summary, lines: List<Line> }

// The periods of a client's statements in order, and the period of the next.
pub data Plan { client_id: Int, billed: List<Period>, next: Period }

fn Plan.periods(self) -> List<Period> { @billed + [@next] }

// Returns a statement for each plan. It takes the same few queries however many there are.
pub fn work_out(edit tx: Tx, manager: Manager, plans: [Plan], today: Date) -> List<Statement> {
  records = load(edit tx, manager, plans)
  plans.map(plan => {
    stated = records.stated.get(plan.client_id) else []
    entries = billing.outstanding(records.due(plan, today), stated.map(each => each.entry))
    summary = Summary {
      client_id: plan.client_id,
      number: plan.billed.size + 1,
      issued_on: today,
      from: plan.next.from,
      through: plan.next.to,
      total_cents: billing.total_cents(entries),
    }

    lines = entries.map(entry => Line { entry, label: records.labels[entry.booking_id] })
    Statement { summary, lines }
  })
}

data Stated is Row { client_id: Int, entry: Entry }
data LastLabel is Row { booking_id: Int, label: Label }

// Each of these is kept by the id of the client, brochure, rack or booking that it belongs to.
type Records {
  brochures: Map<Int, List<Brochure>>,
  pockets: Map<Int, List<Pocket>>,
  histories: Map<Int, List<EditionHistory>>,
  closed: Map<Int, List<Span>>,
  gaps: Map<Int, List<Gap>>,
  fee_changes: Map<Int, List<FeeChange>>,
  labels: Map<Int, Label>,
  stated: Map<Int, List<Stated>>,
}

fn load(edit tx: Tx, manager: Manager, plans: [Plan]) -> Records {
  reach = access.reach_of_manager(manager)
  client_ids = plans.map(plan => plan.client_id)
  whole = Period {
    from: plans.map(plan => plan.periods()[0].from).min() else panic("there's a plan"),
    to: plans.map(plan => plan.next.to).max() else panic("there's a plan"),
  }

  own = tx.all<Brochure>("select * from {reach.brochures()} where client_id = any({client_ids})")
  titles = Map.of(own, brochure => (brochure.id, copy brochure.title))
  wanted = reach.bookings().where("brochure_id = any({titles.keys()})")
  booked = pockets.load(edit tx, reach, wanted)
  var labels = Map.of(booked, pocket => {
    (booking, location) = (pocket.booking, pocket.location)
    (booking.id, Label { title: titles[booking.brochure_id], location, pocket: booking.pocket })
  })

  lines = access.managed_statement_lines(manager).where("client_id = any({client_ids})")
  deleted = tx.all<LastLabel>("""
    select distinct on (booking_id) booking_id, title, location, pocket from {lines}
    where not exists (select 1 from {reach.bookings()} where booking.id = statement_line.booking_id)
    order by booking_id, number desc
    """)
  for each in deleted { labels[each.booking_id] = each.label }

  stated = tx.all<Stated>("""
    select client_id, period, booking_id, booked_days, fee_cents, credited_days, credit_cents
    from {lines}
    """)

  Records {
    brochures: own.group_by(brochure => brochure.client_id),
    pockets: booked.group_by(pocket => pocket.booking.brochure_id),
    histories: credits.load_histories(edit tx, reach, titles.keys(), whole.from),
    closed: closures.load(edit tx, reach, booked.map(pocket => pocket.booking.rack_id), whole),
    gaps: credits.load_gaps(edit tx, reach, wanted, whole),
    fee_changes: bookings.fee_changes_of(edit tx, reach, labels.keys()),
    labels,
    stated: stated.group_by(each => each.client_id),
  }
}

// What the records now give for each period, for each booking with a day to pay for in it.
fn Records.due(self, plan: Plan, today: Date) -> List<Entry> {
  var due = List<Entry>()
  for brochure in @brochures.get(plan.client_id) else [] {
    booked = @pockets.get(brochure.id) else []
    editions = @histories.get(brochure.id) else []

    // A first statement may begin years before any booking.
    first_start = booked.map(pocket => pocket.booking.starts_on).min() else continue
    by_period = plan.periods().map(period => {
      Availability(Period { ..period, from: max(period.from, first_start) }.span(), editions)
    })

    for pocket in booked {
      id = pocket.booking.id
      fees = credits.fees_of(pocket.booking, @fee_changes.get(id) else [])
      closed = @closed.get(pocket.booking.rack_id) else []
      gaps = @gaps.get(id) else []
      for at, availability in by_period {
        figures = credits.figures_for(pocket, closed, fees, gaps, availability, today)
        if figures.booked_days > 0 { due.push(Entry { period: at + 1, booking_id: id, figures }) }
      }
    }
  }

  due
}
