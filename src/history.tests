// Records drawn histories in both the server and the model. The server has to accept exactly the
// steps that the model does, and then give the same answers.
import json { Json }
import keys
import random
import sim
import time { Date }
import server/scenarios { Reply }
import ./model { Batch, Booking, Count, Edition, Figures, Line, Network, Visit, today }
import ./scenes { admin, with_server }

with scenarios, Keys, KeyChecks = scenes.test_keys()

// The model numbers its days from the start of its history, and not from today.
fn date(day: Int) -> Date { scenes.in_days(day - today) }

// ## The network

// Brochures 1 and 2 are the first client's, and 3 is the second's. Each rack has its own route.
const owners = [1, 1, 2]
const racks = [1, 2]

const editions: List<Edition> = [
  Edition { id: 1, brochure: 1, bundle_size: 10 },
  Edition { id: 2, brochure: 1, bundle_size: 4 },
  Edition { id: 3, brochure: 2, bundle_size: 15 },
  Edition { id: 4, brochure: 3, bundle_size: 6 },
]

const bookings: List<Booking> = [
  Booking { id: 1, brochure: 1, rack: 1, pocket: 1, capacity: 20, fee: 30, starts_on: 0 },
  Booking {
    id: 2,
    brochure: 1,
    rack: 1,
    pocket: 2,
    capacity: 9,
    fee: 7,
    starts_on: 12,
    ends_on: 70,
  },
  Booking { id: 3, brochure: 3, rack: 1, pocket: 3, capacity: 15, fee: 1000, starts_on: 2 },
  Booking { id: 4, brochure: 1, rack: 2, pocket: 4, capacity: 30, fee: 11, starts_on: 3 },
  Booking {
    id: 5,
    brochure: 2,
    rack: 2,
    pocket: 5,
    capacity: 12,
    fee: 100,
    starts_on: 0,
    ends_on: 110,
  },
  Booking { id: 6, brochure: 1, rack: 2, pocket: 6, capacity: 8, fee: 5, starts_on: 95 },
  Booking {
    id: 7,
    brochure: 3,
    rack: 2,
    pocket: 7,
    capacity: 6,
    fee: 3,
    starts_on: 0,
    ends_on: 29,
  },
  Booking { id: 8, brochure: 2, rack: 2, pocket: 7, capacity: 6, fee: 2, starts_on: 30 },
]

fn try_booking(booking: Booking) -> Reply {
  scenes.try_booking(scenes.Terms {
    brochure: booking.brochure,
    rack: booking.rack,
    pocket: booking.pocket,
    capacity: booking.capacity,
    fee: booking.fee,
    from: booking.starts_on - today,
    to: booking.ends_on.map(day => day - today),
  })
}

// There's enough stock for a few visits, so that some pockets are filled and some can't be.
fn set_up() -> Network {
  for name in ["Zoo", "Museum"] { _ = scenes.add_client(name) }
  var network = Network { editions, bookings }
  for at, client in owners {
    title = "Guide {at + 1}"
    network.brochures[scenes.add_brochure(client, title)] = model.Brochure { client, title }
  }

  for rack in racks {
    _ = scenes.add_rack(scenes.add_route("Route {rack}"), "Hotel {rack}")
    network.locations[rack] = "Hotel {rack}"
  }

  for booking in bookings { expect try_booking(booking).int_at("id") == booking.id }
  for edition in editions {
    _ = scenes.add_edition(edition.brochure, "Edition {edition.id}", edition.bundle_size)
    scenes.receive(edition.id, -today, 40)
    network.batches.push(Batch { edition: edition.id, day: 0, received: 40 })
  }

  network
}

// ## Steps

type Step =
  | receive
  | write_off
  | withdraw
  | reinstate
  | book
  | move_end
  | change_fee
  | resize
  | visit
  | undo

const steps: List<Step> = [:receive, :receive, :write_off, :write_off, :withdraw, :move_end, :undo]
  + [:withdraw, :reinstate, :book, :book, :move_end, :change_fee, :change_fee, :resize]
  + [:visit, :visit, :visit, :visit, :visit, :visit, :visit, :visit]

// One history, and its next choices.
type Run { network: Network, rng: random.Rng }

fn Run.below(edit self, limit: Int) -> Int { @rng.below(limit) }

// Expects the server to have refused a step for this reason, or else for overdrawing the stock. If
// neither applies, the network becomes `after`.
fn Run.settle(edit self, reply: Reply, take after: Network, refusal: Str? = none) {
  if refusal is some(code) {
    expect reply.text_at("code") == code
  } else if after.is_ever_overdrawn() {
    expect reply.text_at("code") == "not_enough_stock"
  } else {
    expect reply.status() is 201 | 204
    @network = after
  }
}

fn Run.take_step(edit self) {
  var after = copy @network
  (edition, day) = (@below(editions.size), @below(today + 1))
  dated = json.object().put("day", date(day))
  match steps[@below(steps.size)] {
    :receive => {
      received = 1 + @below(40)
      after.batches.push(Batch { edition: edition + 1, day, received })
      body = dated.put("copies", received).finish()
      @settle(admin().post("/editions/{edition + 1}/receipts", body), after)
    }
    :write_off => {
      // It's often within a copy of all that can be spared, or of leaving one bundle.
      spare = after.stock_by_day(edition + 1)[day..].min() else panic("today is among them")
      kept = [0, editions[edition].bundle_size, @below(30)][@below(3)]
      written_off = max(spare - kept + @below(3) - 1, 1)
      after.batches.push(Batch { edition: edition + 1, day, written_off })
      body = dated.put("copies", written_off).finish()
      @settle(admin().post("/editions/{edition + 1}/write-offs", body), after)
    }
    :withdraw => {
      was_withdrawn = after.editions[edition].withdrawn_on is not none
      after.editions[edition].withdrawn_on = day
      reply = admin().post("/editions/{edition + 1}/withdrawal", dated.finish())
      @settle(reply, after, if was_withdrawn { "withdrawn" } else { none })
    }
    :reinstate => {
      // It's a withdrawn edition if there is one. The model keeps no trace of the withdrawal.
      found = after.editions.find_where(each => each.withdrawn_on is not none)
      at = found else edition
      after.editions[at].withdrawn_on = none
      reply = admin().delete("/editions/{at + 1}/withdrawal")
      expect reply.status() == if found is none { 404 } else { 204 }
      @network = after
    }
    :book => @book()
    :move_end => @move_end()
    :change_fee => {
      // Days are ten apart, so that some changes replace others.
      (at, from, cents) = (@below(bookings.size), 10 * @below(11), @below(500))
      after.bookings[at].fee_changes[from] = cents
      reply = scenes.set_fee(at + 1, from - today, cents)
      if from < bookings[at].starts_on {
        expect reply.status() == 400
      } else {
        @settle(reply, after)
      }
    }
    :resize => {
      (at, capacity) = (@below(bookings.size), 1 + @below(40))
      after.bookings[at].capacity = capacity
      @settle(scenes.set_capacity(at + 1, capacity), after)
    }
    :visit => @visit()
    :undo => @undo()
  }
}

// It's in a booked pocket, and within a day of directly following or preceding that booking.
fn Run.book(edit self) {
  var after = copy @network
  beside = after.bookings[@below(after.bookings.size)]
  (days, between) = (@below(30), @below(3) - 1)
  starts_on = match beside.ends_on {
    some(last) => last + 1 + between
    none => beside.starts_on - 1 - between - days
  }

  brochure = if @below(3) > 0 { beside.brochure } else { 1 + @below(owners.size) }
  new = Booking {
    ..beside,
    id: 0,
    brochure,
    starts_on,
    ends_on: starts_on + days,
    fee_changes: Map(),
  }

  reply = try_booking(new)
  after.bookings.push(Booking {
    ..new,
    id: if reply.status() == 201 { reply.int_at("id") } else { 0 },
  })

  @settle_dates(reply, after, after.bookings.size - 1)
}

// It's often within a day of the pocket's next booking.
fn Run.move_end(edit self) {
  var after = copy @network
  at = @below(after.bookings.size)
  booking = after.bookings[at]
  starts = after.sharers_of(booking).map(each => each.starts_on)
  ends_on = if starts.filter(day => day > booking.starts_on).min() is some(next) and @below(3) > 0 {
    max(next - @below(3), booking.starts_on)
  } else {
    booking.starts_on + @below(130)
  }

  after.bookings[at].ends_on = ends_on
  @settle_dates(scenes.move_end(booking.id, ends_on - today), after, at)
}

fn Run.settle_dates(edit self, reply: Reply, take after: Network, at: Int) {
  if after.is_renewal(after.bookings[at]) {
    @settle(reply, after, "renewal")
  } else if after.is_sold_twice(after.bookings[at]) {
    expect reply.status() == 409 and not reply.contains("renewal")
  } else {
    @settle(reply, after)
  }
}

fn Run.undo(edit self) {
  var after = copy @network
  if after.visits.is_empty() { return }
  undone = after.visits.remove(max(after.visits.size - 1 - @below(3), 0))
  is_counted_since = after.visits.any(other => {
    other.day > undone.day
      and other.counts.any(count => undone.counts.any(own => own.booking_id == count.booking_id))
  })

  reply = admin().delete("/visits/{undone.id}")
  @settle(reply, after, if is_counted_since { "visited_since" } else { none })
}

// Adds a closure, which often overlaps or adjoins another and may be in the future, or deletes one.
fn Run.change_closures(edit self) {
  if @below(5) < @network.closures.size {
    scenes.delete_closure(@network.closures.remove(@below(@network.closures.size)).id)
    return
  }

  (rack, from) = (racks[@below(racks.size)], 5 * @below(23) - 5)
  through = from + 5 * @below(6) + [0, 3, 4][@below(3)]
  id = scenes.close_rack(rack, from - today, through - today)
  @network.closures.push(model.Closure { id, rack, from, through })
}

fn as_sent(count: Count) -> scenes.Count {
  lines = count.editions.map(line => {
    Line { edition_id, found, thrown_away, returned, added } = line
    scenes.Line { edition_id, found, thrown_away, returned, added }
  })

  scenes.Count { booking_id: count.booking_id, editions: lines }
}

// It's usually after the rack's last visit, and counts most of the pockets.
fn Run.visit(edit self) {
  rack = racks[@below(racks.size)]
  latest = @network.visits.filter(each => each.rack == rack).map(each => each.day).max() else 0
  day = (latest + @below(16) - 1).clamp(0, today)
  var counts = List<Count>()
  for booking in copy @network.bookings {
    is_counted = if day < booking.starts_on { @below(30) == 0 } else { @below(5) > 0 }
    if booking.rack == rack and is_counted { counts.push(@count(booking, day)) }
  }

  if counts.is_empty() { return }
  reply = scenes.visit_rack(rack, day - today, counts.map(count => as_sent(count)))
  var after = copy @network
  id = if reply.status() == 201 { reply.int_at("id") } else { 0 }
  after.visits.push(Visit { id, rack, day, counts })
  var refusal = counts.filter_map(count => @network.refusal_of(day, count, counts)).first()
  if refusal is none and counts.any(count => @network.adds_to_copies_left(day, count)) {
    refusal = "copies_left"
  }

  @settle(reply, after, refusal)
  if reply.status() == 201 {
    check_visit(reply, @network, Visit { id, rack, day, counts })
  }
}

// Many pockets are found empty, and a few have gained copies. A worker seldom makes a mistake.
fn Run.count(edit self, booking: Booking, day: Int) -> Count {
  contents = @network.pocket(booking).contents
  is_empty = @below(5) < 2
  var lines = List<Line>()
  for edition in @network.editions.filter(each => each.brochure == booking.brochure) {
    left = contents.get(edition.id) else 0
    if @below(if left == 0 { 3 } else { 40 }) == 0 { continue }
    found = if is_empty { 0 } else { @below(left + 2) }
    thrown_away = if @below(3) == 0 { @below(found + 1) } else { 0 }
    returned = if @below(3) == 0 { @below(found - thrown_away + 1) } else { 0 }
    may_add = booking.is_booked_on(day) and day <= (edition.withdrawn_on else day)
    in_stock = @network.stock_by_day(edition.id)[day]
    adds = if may_add and in_stock > 0 { @below(4) > 0 } else { @below(20) == 0 }
    added = if adds { 1 + @below(min(in_stock, 12) + 1) } else { 0 }
    lines.push(Line { edition_id: edition.id, found, thrown_away, returned, added })
  }

  Count { booking_id: booking.id, editions: lines }
}

// ## Answers

data StockDay is Json { day: Date, in_stock: Int }
data StockDays is Json { items: List<StockDay> }

fn check_stock(network: Network) {
  for edition in editions {
    listed =
      json.decode<StockDays>(admin().get("/editions/{edition.id}/stock?limit=200").body).items
    for day, copies in network.stock_by_day(edition.id) {
      on = date(day)
      expect listed.first_where(each => each.day <= on)?.in_stock == copies
    }
  }
}

data Estimate { booking_id: Int, taken: Int, empty_days: Int }
data Estimates is Json { pockets: List<Estimate> }

// The reply may be to recording the visit, or to reading it.
fn check_visit(reply: Reply, network: Network, visit: Visit) {
  expected = network.bookings.filter_map(booking => {
    if not visit.counts.any(count => count.booking_id == booking.id) { return none }
    findings = network.pocket(booking).findings
    finding = try findings.first_where(each => each.day == visit.day)
    Estimate { booking_id: booking.id, taken: finding.taken, empty_days: finding.empty_days }
  })

  expect json.decode<Estimates>(reply.body).pockets == expected
}

data Location { rack_id: Int, figures: Figures }
data BrochureReport { brochure_id: Int, total: Figures, locations: List<Location> }
data Report is Json { total: Figures, brochures: List<BrochureReport> }

fn expected_report(network: Network, client: Int, from: Int, to: Int) -> Report {
  var brochures = List<BrochureReport>()
  for at, owner in owners {
    if owner != client { continue }
    booked = network.bookings.filter(each => each.brochure == at + 1)
    locations = racks.filter_map(rack => {
      figures = try network.figures(booked.filter(each => each.rack == rack), from, to)
      Location { rack_id: rack, figures }
    })

    total = network.figures(booked, from, to) else Figures {}
    brochures.push(BrochureReport { brochure_id: at + 1, total, locations })
  }

  own = network.bookings.filter(each => owners[each.brochure - 1] == client)
  Report { total: network.figures(own, from, to) else Figures {}, brochures }
}

fn check_report(network: Network, client: Int, from: Int, to: Int) {
  reply = admin().get("/clients/{client}/report?from={date(from)}&to={date(to)}")
  expect json.decode<Report>(reply.body) == expected_report(network, client, from, to)
}

data Outlook is Json { runs_out_on: Date?, reprint_on: Date?, forecast: Text }

// Each brochure has the usual lead time, which is 21 days.
fn check_reprints(network: Network) {
  for (brochure, client, at) in [(1, 1, 0), (2, 1, 1), (3, 2, 0)] {
    shown = admin().get("/clients/{client}/report?to={date(0)}").json_at("brochures.{at}.stock")
    runs_out_on = network.runs_out_on(brochure)
    expect json.decode<Outlook>(shown) == Outlook {
      runs_out_on: runs_out_on.map(day => date(day)),
      reprint_on: runs_out_on.map(day => date(max(day - 21, today))),
      forecast: network.forecast(brochure),
    }
  }
}

data Item { brochure_id: Int, edition_id: Int, bundles: Int, copies: Int }
data Shortage { brochure_id: Int, copies: Int }
data PackingList { route_id: Int, items: List<Item> = [], shortages: List<Shortage> = [] }
data PackingLists is Json { routes: List<PackingList> }

fn check_packing(network: Network, day: Int) {
  lists = json.decode<PackingLists>(admin().get("/packing-lists?day={date(day)}").body).routes
  var with_bundles_left = Set<Int>()
  for edition in network.editions {
    items = lists.flat_map(list => list.items).filter(item => item.edition_id == edition.id)
    for item in items {
      expect item.brochure_id == edition.brochure
      expect item.bundles > 0 and item.copies == item.bundles * edition.bundle_size
      expect not with_bundles_left.has(edition.brochure)  // An older edition goes first.
    }

    unpacked = network.bundles_of(edition) - items.sum(item => item.bundles)
    expect unpacked >= 0
    if unpacked > 0 { with_bundles_left.add(edition.brochure) }
  }

  for rack in racks {
    list = lists.first_where(each => each.route_id == rack) else PackingList { route_id: rack }
    for brochure in 1..=owners.size {
      booked = network.bookings.filter(each => each.rack == rack and each.brochure == brochure)
      items = list.items.filter(item => item.brochure_id == brochure)
      need = if network.is_closed(rack, day) {
        0
      } else {
        booked.sum(booking => network.need(booking, day))
      }

      missing = need - items.sum(item => item.copies)
      shortages = list.shortages.filter(each => each.brochure_id == brochure)
      expect shortages.sum(each => each.copies) == max(missing, 0)
      if missing > 0 { expect not with_bundles_left.has(brochure) }
      if items.last() is some(last) { expect -missing < editions[last.edition_id - 1].bundle_size }
    }
  }
}

// Reports are checked for the whole period, each side of a cut in it, and a few days after that
// cut.
fn Run.check(edit self) {
  check_stock(@network)
  for visit in @network.visits {
    check_visit(admin().get("/visits/{visit.id}"), @network, visit)
  }

  check_reprints(@network)
  for day in [today, today + @below(30)] { check_packing(@network, day) }
  for client in [1, 2] { check_report(@network, client, 0, today + 10) }
  cut = @below(today + 1)
  for (from, to) in [(0, cut), (cut + 1, today + 1), (cut, cut + @below(8))] {
    check_report(@network, 1, from, to)
  }
}

test "the server agrees with a day-by-day model, whatever is recorded" (seed: sim.Seed) {
  set_time_limit(120s)
  with_server(() => {
    var run = Run { network: set_up(), rng: random.new(seed) }
    for _ in 0..4 {
      for _ in 0..21 { run.take_step() }
      for _ in 0..2 { run.change_closures() }
      run.check()
    }
  })
}

// ## Statements

data Statement is Json {
  client_id: Int,
  number: Int,
  issued_on: Date,
  from: Date,
  through: Date,
  lines: List<model.Item>,
  corrections: List<model.Item>,
  total_cents: Int,
}

fn check_statement(reply: Reply, expected: model.Statement) {
  expect json.decode_strict<Statement>(reply.body) == Statement {
    client_id: expected.client,
    number: expected.number,
    issued_on: date(today),
    from: date(expected.from),
    through: date(expected.through),
    lines: expected.lines,
    corrections: expected.corrections,
    total_cents: expected.total(),
  }
}

// This leaves the model's corrections out of it, and takes the credit from the server's report.
fn check_balance(network: Network, client: Int) {
  own = network.statements_of(client)
  (from, through) = (own[0].from, own[own.size - 1].through)
  fees = network.bookings_of(client).sum(booking => network.line(booking, from, through).fee_cents)
  report = admin().get("/clients/{client}/report?from={date(from)}&to={date(through)}")
  listed = admin().get("/clients/{client}/statements?limit=200")
  totals = List.filled_by(own.size, at => listed.int_at("items.{at}.total_cents"))
  expect totals.sum() == fees - report.int_at("total.credit_cents")
}

// A later statement's `from` is usually left out or right, and its `through` is sometimes too
// early.
fn Run.bill(edit self) {
  client = 1 + @below(2)
  next = @network.statements_of(client).last().map(last => last.through + 1)
  first = next else @below(30) - 5
  from = [none, some(first), some(first), some(first + @below(3) - 1)][@below(4)]
  through = first + @below(20) - 2
  given = from.map(day => day - today)
  drafted = scenes.draft(client, through - today, given)
  reply = scenes.issue(client, through - today, given)
  expect drafted.body == reply.body
  if through >= today or (from else through) > through or (from is none and next is none) {
    expect reply.status() == 400
  } else if next is some(day) and ((from else day) != day or through < day) {
    expect reply.text_at("code") == "out_of_sequence"
  } else {
    statement = @network.statement(client, from else first, through)
    check_statement(reply, statement)
    @network.statements.push(statement)
    check_balance(@network, client)
  }
}

data Issued { client_id: Int, number: Int, total_cents: Int }
data MonthEndReply is Json { issued: List<Issued> = [], needs_first: List<Int> = [] }

fn Run.close_month(edit self, through: Int) {
  var expected = MonthEndReply {}
  for client in [1, 2] {
    last = @network.statements_of(client).last() else {
      has_begun = @network.bookings_of(client).any(booking => booking.starts_on <= through)
      if has_begun { expected.needs_first.push(client) }
      continue
    }

    if last.through >= through { continue }
    statement = @network.statement(client, last.through + 1, through)
    if statement.lines.is_empty() and statement.corrections.is_empty() { continue }
    number = statement.number
    expected.issued.push(Issued { client_id: client, number, total_cents: statement.total() })
    @network.statements.push(statement)
  }

  expect json.decode<MonthEndReply>(scenes.close_month(through - today).body) == expected
  for issued in expected.issued { check_balance(@network, issued.client_id) }
}

fn Run.rename(edit self) {
  (rack, location) = (racks[@below(racks.size)], "Hotel {@below(1000)}")
  body = json.object().put("route_id", rack).put("location", location).finish()
  expect admin().put("/racks/{rack}", body).status() == 204
  @network.locations[rack] = location
}

// The other steps need the first bookings, so this is one that a step made.
fn Run.cancel(edit self) {
  if @network.bookings.size == bookings.size { return }
  var after = copy @network
  id = after.bookings.remove(bookings.size + @below(after.bookings.size - bookings.size)).id
  reply = admin().delete("/bookings/{id}")
  if after.visits.any(visit => visit.counts.any(count => count.booking_id == id)) {
    expect reply.status() == 409
  } else {
    @settle(reply, after)
  }
}

test "statements agree with the model and never change, whatever is recorded late" (
  seed: sim.Seed,
) {
  set_time_limit(120s)
  with_server(() => {
    var run = Run { network: set_up(), rng: random.new(seed) }
    for round in 0..12 {
      for _ in 0..4 { run.take_step() }
      run.book()
      run.rename()
      run.change_closures()
      run.bill()
      if run.below(2) == 0 { run.cancel() }
      if run.below(3) == 0 { run.close_month(6 * round + run.below(10)) }
    }

    run.close_month(today - 1)
    for each in run.network.statements {
      check_statement(admin().get("/clients/{each.client}/statements/{each.number}"), each)
    }
  })
}
