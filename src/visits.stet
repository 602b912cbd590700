// Route workers record what they find, add and remove at a rack.
import error
import json { Json }
import sql { Row }
import time { Date }
import server/db { Page, Tx }
import server/http { Created }
import server/row
import server/verbs { Verbs }
import ./access { Bookings, Employee, Reach, RouteWorker }
import ./api { Paging }
import ./brochures { Edition }
import ./calendar { GivenDate }
import ./closed_days
import ./estimates { SavedCount }
import ./pockets { Pocket }
import ./rules/opening { Closed }
import ./rules/pickup { Line }
import ./stock

pub fn add_routes(edit router: http.Router<Text>) {
  router.query("GET /racks/:id/visits", list_visits)

  // These are enough for the largest visit that NewVisit allows.
  router.with(http.Options { max_body: 4_000_000, cpu: 5s }, group => {
    group.change("POST /racks/:id/visits", record_visit)
    group.query("GET /visits/:id", show_visit)
    group.change("DELETE /visits/:id", undo_visit)
  })
}

// ## Recording a visit

type Lines = List<Line> where it.size <= 20

// `editions` is empty for a pocket that was last left empty, is still empty and gets nothing.
data NewCount is Json { booking_id: Int, editions: Lines }

type NewCounts = List<NewCount> where 1 <= it.size <= 1000

data NewVisit is Json { day: GivenDate? = none, pockets: NewCounts }

data SavedLine is Row { booking_id: Int, day: Date, line: Line }

data Finding is Json { booking_id: Int, taken: Int, empty_days: Int, left_behind: Int }
data Recorded is Json { id: Int, pockets: List<Finding> }

fn record_visit(worker: RouteWorker, edit tx: Tx, id: Int, visit: NewVisit) -> Created<Recorded> {
  day = calendar.day_of_event(visit.day)
  booking_ids = visit.pockets.map(new => new.booking_id)
  error.check(are_distinct(booking_ids), "a booking is listed twice")
  api.must_exist(edit tx, worker.reach.racks(), id)
  known = load_known(edit tx, worker.reach, id, booking_ids, day)

  // This comes before the checks, so a visit that they refuse has still used up an id.
  visit_id = row.required(tx.execute_one<Int>("""
    insert into {worker.visits()} (rack_id, day, account_id)
    values ({id}, {day}, {worker.account_id}) returning id
    """))

  listed = check_counts(visit.pockets, day, known)
  counts = listed.map(each => each.estimated(visit_id, day, known.closed))
  save(edit tx, worker, day, counts, visit.pockets)
  findings = counts.map(saved => finding_of(saved, known.closed))
  Created(Recorded { id: visit_id, pockets: findings })
}

fn are_distinct(ids: [Int]) -> Bool { Set.of(ids).size == ids.size }

// What a visit is checked against, and estimated from.
type Known {
  pockets: List<Pocket>,              // Those of `sharing_pockets`, and not the whole rack's.
  editions: Map<Int, List<Edition>>,  // By brochure.
  closed: Closed,
}

fn load_known(edit tx: Tx, reach: Reach, rack_id: Int, booking_ids: [Int], day: Date) -> Known {
  sharing = pockets.load(edit tx, reach, sharing_pockets(reach, rack_id, booking_ids))
  brochure_ids = sharing.map(pocket => pocket.booking.brochure_id)
  Known {
    pockets: sharing,
    editions: brochures.editions_of(edit tx, reach, brochure_ids),
    closed: closed_days.of_rack(edit tx, reach, rack_id, day),
  }
}

// These bookings of a rack, and any others that were last left with copies in the same pockets.
fn sharing_pockets(reach: Reach, rack_id: Int, booking_ids: [Int]) -> sql.Rows<Bookings> {
  reach.bookings().where("""
    rack_id = {rack_id} and pocket in (
      select listed.pocket from {reach.bookings()} listed where listed.id = any({booking_ids}))
      and (id = any({booking_ids}) or 0 < (
        select left_behind from {reach.pocket_counts()} latest where latest.booking_id = booking.id
        order by latest.day desc limit 1))
    """)
}

// One of a visit's counts, with its pocket as the last one left it.
data Listed { pocket: read Pocket, lines: [Line] }

fn Listed.estimated(self, visit_id: Int, day: Date, closed: Closed) -> SavedCount {
  count = pickup.count(@pocket.carryover.left_behind, @lines)
  estimate = estimates.Saved.of(@pocket.gap_until(day, closed).estimate(count.found), closed, day)
  SavedCount { booking_id: @pocket.booking.id, day, visit_id, count, estimate }
}

// This fails if there wasn't the stock for what the visit delivered.
fn save(edit tx: Tx, worker: RouteWorker, day: Date, counts: [SavedCount], sent: [NewCount]) {
  lines = sent.flat_map(new => {
    new.editions.map(line => SavedLine { booking_id: new.booking_id, day, line })
  })

  _ = tx.insert_all(worker.pocket_counts(), counts)
  _ = tx.insert_all(worker.edition_counts(), lines)
  stock.record(edit tx, worker.stock_days(), stock_entries(day, lines.map(saved => saved.line)))
}

// There's one for each edition that moved, so copies can go from one pocket to another.
fn stock_entries(day: Date, lines: [Line]) -> List<stock.Entry> {
  var entries = Map<Int, stock.Entry>()
  for line in lines {
    if line.added == 0 and line.returned == 0 { continue }
    edition_id = line.edition_id
    edit entry = entries.get_or_insert(edition_id, stock.Entry { edition_id, day })
    entry.delivered += line.added
    entry.returned += line.returned
  }

  // Visits that change the same rows in the same order can't deadlock.
  entries.values().sorted_by(entry => entry.edition_id)
}

fn finding_of(saved: SavedCount, closed: Closed) -> Finding {
  Finding {
    booking_id: saved.booking_id,
    taken: saved.count.taken,
    empty_days: saved.estimate.empty_days(closed, saved.day),
    left_behind: saved.count.left_behind,
  }
}

// ## Checking a visit's counts

// A visit that's wrong in several ways gets the first refusal here, so this order is part of the
// API. `copies_left` asks the worker to undo another visit, and waits until every count has passed
// the other checks. `not_enough_stock` comes after all of these, as the visit is saved.
fn check_counts(sent: [NewCount], day: Date, known: Known) -> List<Listed> {
  booking_ids = sent.map(new => new.booking_id)
  var listed = List<Listed>()
  for new in sent {
    pocket = known.pockets.first_where(each => each.booking.id == new.booking_id)
      else fail error.not_found("booking {new.booking_id} isn't in this rack")
    check_day(pocket, day)
    check_lines(pocket, day, known.editions.get(pocket.booking.brochure_id) else [], new.editions)
    check_other_bookings(pocket, day, known, booking_ids)
    listed.push(Listed { pocket, lines: new.editions })
  }

  for Listed { pocket, lines } in listed {
    if lines.any(line => line.added > 0) { check_nothing_left(pocket, day, known) }
  }

  listed
}

// Each count is worked out from the one before it, so they have to come in order.
fn check_day(pocket: Pocket, day: Date) {
  id = pocket.booking.id
  if day < pocket.booking.starts_on {
    fail error.conflict("booking {id} hadn't started", code: "not_started")
  }

  if pocket.counted_on is some(latest) and day <= latest {
    fail error.conflict("booking {id} has a count on that day or later", code: "already_counted")
  }
}

fn check_lines(pocket: Pocket, day: Date, editions: [Edition], lines: [Line]) {
  claim if succeeds {
    every held in pocket.contents {
      any line in lines { line.edition_id == held.edition_id }
    }
  }

  id = pocket.booking.id
  error.check(are_distinct(lines.map(line => line.edition_id)), "booking {id} repeats an edition")

  // If a worker could pull an edition out and not mention it, it would count as taken.
  for held in pocket.contents {
    if not lines.any(line => line.edition_id == held.edition_id) {
      fail error.conflict(
        "say how many copies of edition {held.edition_id} were found for booking {id}",
        code: "uncounted_edition",
      )
    }
  }

  for line in lines {
    edition = editions.first_where(each => each.id == line.edition_id)
      else fail error.not_found("booking {id}'s brochure has no edition {line.edition_id}")
    if line.added == 0 { continue }

    // On the day itself, the visit may have come first.
    if edition.withdrawn_on is some(withdrawn_on) and day > withdrawn_on {
      fail error.conflict("edition {edition.id} had been withdrawn", code: "withdrawn")
    }

    if pocket.booking.ends_on is some(ends_on) and day > ends_on {
      fail error.conflict("booking {id} had ended, so nothing can be added", code: "ended")
    }
  }
}

// Likewise when a pocket changes hands: the last booking's copies can't be pulled out unmentioned.
fn check_other_bookings(pocket: Pocket, day: Date, known: Known, listed_ids: [Int]) {
  other = known.with_copies_in(pocket, each => {
    each.unseen_since() < day and not listed_ids.has(each.booking.id)
  }) else return

  fail error.conflict(
    "booking {other.booking.id} was left with copies in pocket {other.booking.pocket}, so count it too",
    code: "uncounted_booking",
  )
}

// A booking can't be counted twice in a day. So if an earlier visit that day left its copies, and
// they were pulled out to make room for this booking's, they'd count as taken.
fn check_nothing_left(pocket: Pocket, day: Date, known: Known) {
  other = known.with_copies_in(pocket, each => each.counted_on == day) else return
  if other.counted_by is some(visit_id) {
    fail error.conflict(
      "visit {visit_id} left another booking's copies in this pocket that day, so undo it and record it again with both bookings, {other.booking.id} and {pocket.booking.id}",
      code: "copies_left",
    )
  }
}

// The first booking that was last left with copies in the same pocket, and passes the test.
fn Known.with_copies_in(self, pocket: Pocket, is_wanted: fn(Pocket) -> Bool) -> read Pocket? {
  @pockets.first_where(each => {
    each.booking.pocket == pocket.booking.pocket
      and each.carryover.left_behind > 0
      and is_wanted(each)
  })
}

// ## Reviewing and undoing visits

data Visit is Json, Row { id: Int, rack_id: Int, day: Date, account_id: Int }

// The latest comes first.
fn list_visits(employee: Employee, edit tx: Tx, id: Int, paging: Paging) -> Page<Visit> {
  api.must_exist(edit tx, employee.reach.racks(), id)
  tx.page<Visit>(employee.visits().where("rack_id = {id}"), "day desc, id desc", paging.page())
}

data CountView is Json { booking_id: Int, taken: Int, empty_days: Int, editions: List<Line> }
data VisitView is Json { visit: Visit, pockets: List<CountView> }

fn show_visit(employee: Employee, edit tx: Tx, id: Int) -> VisitView {
  visit = error.found(tx.find<Visit>(employee.visits(), id))
  lines = lines_of(edit tx, employee.reach, id)
  closed = closed_days.of_rack(edit tx, employee.reach, visit.rack_id, visit.day)
  counts = tx.all<SavedCount>(
    "select * from {employee.reach.pocket_counts()} where visit_id = {id} order by booking_id"
  )

  VisitView {
    visit,
    pockets: counts.map(saved => CountView {
      booking_id: saved.booking_id,
      taken: saved.count.taken,
      empty_days: saved.estimate.empty_days(closed, saved.day),
      editions: lines.filter(each => each.booking_id == saved.booking_id).map(each => each.line),
    }),
  }
}

fn lines_of(edit tx: Tx, reach: Reach, visit_id: Int) -> List<SavedLine> {
  tx.all<SavedLine>("""
    select edition_count.* from {reach.edition_counts()}
    join {reach.pocket_counts()} using (booking_id, day)
    where visit_id = {visit_id} order by edition_id
    """)
}

// This is how a mistake is corrected. Later counts were worked out from this visit's, so they have
// to be undone first.
fn undo_visit(worker: RouteWorker, edit tx: Tx, id: Int) {
  visit = error.found(tx.find<Visit>(worker.visits(), id))
  counts = worker.pocket_counts()
  later_visit = tx.one<Int>("""
    select later.visit_id from {counts} own
    join {counts} later on later.booking_id = own.booking_id and later.day > own.day
    where own.visit_id = {id} order by later.day desc limit 1
    """)
  if later_visit is some(later) {
    fail error.conflict("visit {later} has to be undone first", code: "visited_since")
  }

  lines = lines_of(edit tx, worker.reach, id).map(saved => saved.line)
  reversed = stock_entries(visit.day, lines).map(entry => {
    stock.Entry { ..entry, delivered: -entry.delivered, returned: -entry.returned }
  })

  stock.record(edit tx, worker.stock_days(), reversed)
  tx.delete(worker.visits(), visit)
}
