// Works out what clients' next statements would say. Nothing here saves anything.
import json { Json }
import sql { Row }
import time { Date }
import server/db { Tx }
import ./access { Manager }
import ./api
import ./brochures { Brochure }
import ./calendar { Period }
import ./pockets { Pocket }
import ./records { Records }
import ./rules/billing { Entry }

pub data Summary {
  client_id: Int,
  number: Int,
  issued_on: Date,
  from: Date,
  through: Date,
  total_cents: Int,
}

pub Summary is Json

pub Summary is Row {
  from as "starts_on"
  through as "ends_on"
}

// What a statement calls a booking.
pub data Label { title: Text, location: Text, pocket: Int }
pub Label is Json
pub Label is Row

pub data Line { entry: Entry, label: Label }
pub Line is Row

// `lines` is in order of period and then booking, so it begins with the corrections.
pub data Statement { summary: Summary, lines: List<Line> }

// The periods of a client's statements in order, and the period of the next.
pub data Plan { client_id: Int, billed: List<Period>, next: Period }

fn Plan.periods(self) -> List<Period> { @billed + [@next] }

// A transaction that goes 3 s without a statement is rolled back, and so is any other that's kept
// waiting on the same core. So however long the history, it's read and worked out a little at a
// time.
const bookings_at_once = 250

// Returns a statement for each plan.
pub fn work_out(edit tx: Tx, manager: Manager, plans: [Plan], today: Date) -> List<Statement> {
  var lines = Map.of(plans, plan => (plan.client_id, List<Line>()))
  for booking_ids in bookings_of(edit tx, manager, lines.keys()).chunks(bookings_at_once) {
    batch = load_batch(edit tx, manager, booking_ids, covering(plans))
    for plan in plans { lines[plan.client_id].append(batch.outstanding(plan, today)) }
  }

  plans.map(plan => {
    own = lines[plan.client_id].sorted_by(line => (line.entry.period, line.entry.booking_id))
    summary = Summary {
      client_id: plan.client_id,
      number: plan.billed.size + 1,
      issued_on: today,
      from: plan.next.from,
      through: plan.next.to,
      total_cents: billing.total_cents(own.map(line => line.entry)),
    }

    Statement { summary, lines: own }
  })
}

// The ids of these clients' bookings, a brochure at a time, and then of any that were billed and
// have been deleted.
fn bookings_of(edit tx: Tx, manager: Manager, client_ids: [Int]) -> List<Int> {
  reach = access.reach_of_manager(manager)
  kept = tx.all<List<Int>>("""
    select array_agg(booking.id order by booking.id)
    from {reach.bookings()} join {reach.brochures()} on brochure.id = brochure_id
    where client_id = any({client_ids}) group by client_id, brochure_id
    order by client_id, brochure_id
    """)

  deleted = tx.all<Int>("""
    select distinct booking_id from {access.managed_statement_lines(manager)}
    where client_id = any({client_ids})
      and not exists (select 1 from {reach.bookings()} where booking.id = statement_line.booking_id)
    """)
  kept.flat_map(ids => ids) + deleted
}

// The days from the start of the earliest of these plans' periods to the end of the latest.
fn covering(plans: [Plan]) -> Period {
  Period {
    from: plans.map(plan => (plan.billed.first() else plan.next).from).min()
      else panic("there's a plan"),
    to: plans.map(plan => plan.next.to).max() else panic("there's a plan"),
  }
}

// ## A batch of bookings

type Batch {
  brochures: Map<Int, List<Brochure>>,  // By client.
  pockets: Map<Int, List<Pocket>>,      // By brochure.
  known: Records,
  labels: Map<Int, Label>,         // By booking.
  stated: Map<Int, List<Stated>>,  // By client.
}

fn load_batch(edit tx: Tx, manager: Manager, booking_ids: [Int], period: Period) -> Batch {
  reach = access.reach_of_manager(manager)
  wanted = reach.bookings().where("id = {api.any_of(booking_ids)}")
  booked = pockets.load(edit tx, reach, wanted)
  own = tx.all<Brochure>(
    "select * from {reach.brochures()} where id in (select booking.brochure_id from {wanted})"
  )

  Batch {
    known: records.load(edit tx, reach, wanted, booked, period),
    labels: load_labels(edit tx, manager, booking_ids, booked, own),
    stated: load_stated(edit tx, manager, booking_ids),
    brochures: own.group_by(brochure => brochure.client_id),
    pockets: booked.group_by(pocket => pocket.booking.brochure_id),
  }
}

data LastLabel is Row { booking_id: Int, label: Label }

// A booking that isn't among those `booked` has been deleted, and keeps its latest line's label.
fn load_labels(
  edit tx: Tx,
  manager: Manager,
  booking_ids: [Int],
  booked: [Pocket],
  own: [Brochure],
) -> Map<Int, Label> {
  titles = Map.of(own, brochure => (brochure.id, copy brochure.title))
  var labels = Map.of(booked, pocket => {
    (booking, location) = (pocket.booking, pocket.location)
    (booking.id, Label { title: titles[booking.brochure_id], location, pocket: booking.pocket })
  })

  deleted = tx.all<LastLabel>("""
    select distinct on (booking_id) booking_id, title, location, pocket
    from {access.managed_statement_lines(manager)}
    where booking_id = any({booking_ids.filter(id => not labels.has(id))})
    order by booking_id, number desc
    """)
  for each in deleted { labels[each.booking_id] = each.label }
  labels
}

data Stated is Row { client_id: Int, entry: Entry }

// All that each client's statements have said of these bookings.
fn load_stated(edit tx: Tx, manager: Manager, booking_ids: [Int]) -> Map<Int, List<Stated>> {
  stated = tx.all<Stated>("""
    select client_id, period, booking_id, booked_days, fee_cents, credited_days, credit_cents
    from {access.managed_statement_lines(manager)}
    where booking_id = {api.any_of(booking_ids)}
    """)
  stated.group_by(each => each.client_id)
}

// What the client's next statement has to say about these bookings.
fn Batch.outstanding(self, plan: Plan, today: Date) -> List<Line> {
  stated = (@stated.get(plan.client_id) else []).map(each => each.entry)
  billing.outstanding(@due(plan, today), stated)
    .map(entry => Line { entry, label: @labels[entry.booking_id] })
}

// What the records now give for each period, for each booking with a day to pay for in it. The work
// for a booking is in proportion to its own days, and not to the length of its client's history.
fn Batch.due(self, plan: Plan, today: Date) -> List<Entry> {
  var due = List<Entry>()
  for brochure in @brochures.get(plan.client_id) else [] {
    booked = @pockets[brochure.id]
    first_start = records.first_start(booked) else continue
    for at, period in plan.periods() {
      if not booked.any(pocket => pocket.booking.runs_in(period)) { continue }
      days = Period { ..period, from: max(period.from, first_start) }.span()
      availability = @known.availability(brochure.id, days)
      for pocket in booked {
        if not pocket.booking.runs_in(period) { continue }
        figures = @known.display(pocket, days).figures(availability, today)
        if figures.booked_days == 0 { continue }
        due.push(Entry { period: at + 1, booking_id: pocket.booking.id, figures })
      }
    }
  }

  due
}
