// A slow, plain version of the service, written from NOTES.md and README.md. It keeps only what was
// recorded, and works out everything else a day at a time. It mustn't use the service's own code.

// Days are counted from 2026-12-01, so a scene's today, 2027-03-01, is day 90.
pub const today = 90

pub data Edition { id: Int, brochure: Int, bundle_size: Int, withdrawn_on: Int? = none }

pub data Booking {
  id: Int,
  brochure: Int,
  rack: Int,
  pocket: Int,
  capacity: Int,
  fee: Int,
  starts_on: Int,
  ends_on: Int? = none,
  fee_changes: Map<Int, Int> = Map(),  // The new fee, by its first day.
}

// A receipt or a write-off.
pub data Batch { edition: Int, day: Int, received: Int = 0, written_off: Int = 0 }

pub data Line { edition_id: Int, found: Int, thrown_away: Int, returned: Int, added: Int }

pub data Count { booking_id: Int, editions: List<Line> }

pub data Visit { id: Int, rack: Int, day: Int, counts: List<Count> }

pub data Closure { id: Int, rack: Int, from: Int, through: Int }

pub data Brochure { client: Int, title: Text }

pub data Network {
  brochures: Map<Int, Brochure> = Map(),
  locations: Map<Int, Text> = Map(),  // By rack.
  editions: List<Edition>,
  bookings: List<Booking>,
  closures: List<Closure> = [],
  batches: List<Batch> = [],
  visits: List<Visit> = [],
  statements: List<Statement> = [],
}

pub fn Booking.is_booked_on(self, day: Int) -> Bool {
  day >= @starts_on and not (@ends_on is some(last) and day > last)
}

pub fn Network.is_closed(self, rack: Int, day: Int) -> Bool {
  @closures.any(each => each.rack == rack and day >= each.from and day <= each.through)
}

// The days on which the rack was open, from `first` until the day before `end`.
pub fn Network.open_days(self, rack: Int, first: Int, end: Int) -> List<Int> {
  var days = List<Int>()
  for day in first..end {
    if not @is_closed(rack, day) { days.push(day) }
  }

  days
}

fn Booking.fee_on(self, day: Int) -> Int {
  var fee = @fee
  for earlier in @starts_on..=day { fee = @fee_changes.get(earlier) else fee }
  fee
}

// The other bookings of the same pocket.
pub fn Network.sharers_of(self, booking: Booking) -> List<Booking> {
  @bookings.filter(each => {
    each.id != booking.id and each.rack == booking.rack and each.pocket == booking.pocket
  })
}

pub fn Network.is_sold_twice(self, booking: Booking) -> Bool {
  @sharers_of(booking).any(each => {
    each.is_booked_on(booking.starts_on) or booking.is_booked_on(each.starts_on)
  })
}

// Whether it directly follows or precedes a booking of the same brochure in the same pocket.
pub fn Network.is_renewal(self, booking: Booking) -> Bool {
  @sharers_of(booking).any(each => {
    each.brochure == booking.brochure
      and (each.ends_on == booking.starts_on - 1 or booking.ends_on == each.starts_on - 1)
  })
}

// ## Stock

// An edition's stock at the end of each day up to today.
pub fn Network.stock_by_day(self, edition: Int) -> List<Int> {
  var stock = List<Int>(), copies = 0
  for day in 0..=today {
    for batch in @batches {
      if batch.day == day and batch.edition == edition {
        copies += batch.received - batch.written_off
      }
    }

    for visit in @visits {
      if visit.day != day { continue }
      for line in visit.counts.flat_map(count => count.editions) {
        if line.edition_id == edition { copies += line.returned - line.added }
      }
    }

    stock.push(copies)
  }

  stock
}

pub fn Network.is_ever_overdrawn(self) -> Bool {
  @editions.any(edition => @stock_by_day(edition.id).any(copies => copies < 0))
}

fn Network.deliverable_days(self, brochure: Int) -> Set<Int> {
  var days = Set<Int>()
  for edition in @editions.filter(each => each.brochure == brochure) {
    for day, copies in @stock_by_day(edition.id) {
      is_withdrawn = edition.withdrawn_on is some(withdrawn_on) and withdrawn_on <= day
      if copies >= edition.bundle_size and not is_withdrawn { days.add(day) }
    }
  }

  days
}

// ## Pockets

// The public took `copies` in `days` on which there were some.
pub data Rate { copies: Int, days: Int }

pub data Finding { day: Int, taken: Int, empty_days: Int, ran_out: Bool, lines: List<Line> }

pub data Pocket {
  counted_on: Int? = none,
  contents: Map<Int, Int> = Map(),  // The copies that were left of each edition.
  measured: List<Rate> = [],
  findings: List<Finding> = [],
  empty_on: Set<Int> = Set(),
}

pub fn Pocket.rate(self) -> Rate? {
  recent = @measured.last_items(6)
  if recent.is_empty() { return none }
  Rate { copies: recent.sum(each => each.copies), days: recent.sum(each => each.days) }
}

// On how many of its `days` a pocket that was left with `copies`, and found empty, had any.
fn days_stocked(copies: Int, days: Int, known: Rate?) -> Int {
  if copies == 0 { return 0 }
  rate = known else Rate { copies: 0, days: 1 }
  for day in 1..=days {
    if day * rate.copies >= copies * rate.days { return day }
  }

  // It lasted the first half, and as much of the second as the rate explains of its copies.
  var day = 0
  while (2 * day - days) * copies * rate.days < days * days * rate.copies { day += 1 }
  day
}

// Goes through a booking's days in order.
pub fn Network.pocket(self, booking: Booking) -> Pocket {
  var pocket = Pocket {}
  for day in booking.starts_on..=today {
    for visit in @visits {
      if visit.day != day { continue }
      count = visit.counts.first_where(each => each.booking_id == booking.id) else continue
      gap = @open_days(booking.rack, pocket.counted_on else booking.starts_on, day)
      pocket.count(day, gap, count.editions)
    }
  }

  if pocket.contents.is_empty() {
    pocket.empty_on.extend(
      @open_days(booking.rack, pocket.counted_on else booking.starts_on, today)
    )
  }

  pocket
}

// `gap` has the open days since the last count.
fn Pocket.count(edit self, day: Int, gap: [Int], lines: [Line]) {
  days_unseen = gap.size
  (left, found) = (@contents.values().sum(), lines.sum(line => line.found))
  var stocked = if found > 0 { days_unseen } else { days_stocked(left, days_unseen, @rate()) }
  var is_news =
    found > 0 or not (@rate() is some(rate) and left * rate.days <= days_unseen * rate.copies)
  ran_out = left > 0 and found == 0
  if ran_out and @findings.last() is some(previous) and previous.ran_out {
    // Days are made empty until one more would be over a third.
    while 3 * (days_unseen - stocked + 1) <= days_unseen {
      stocked -= 1
      is_news = true
    }
  }

  @empty_on.extend(gap[stocked..])
  if left > 0 and found <= left and is_news and not gap.is_empty() {
    @measured.push(Rate { copies: left - found, days: stocked })
  }

  @findings.push(Finding {
    day,
    taken: if found > left { 0 } else { left - found },
    empty_days: gap[stocked..].size,
    ran_out,
    lines,
  })

  @counted_on = day
  @contents = Map()
  for line in lines {
    kept = line.found - (line.thrown_away + line.returned)
    if kept + line.added > 0 { @contents[line.edition_id] = kept + line.added }
  }
}

// Why one of a visit's counts has to be refused, apart from the stock.
pub fn Network.refusal_of(self, day: Int, count: Count, visit: [Count]) -> Text? {
  booking = @bookings.first_where(each => each.id == count.booking_id) else panic("it was booked")
  pocket = @pocket(booking)
  if day < booking.starts_on { return "not_started" }
  if pocket.counted_on is some(latest) and latest >= day { return "already_counted" }
  listed = count.editions.map(line => line.edition_id)
  if pocket.contents.keys().any(id => not listed.has(id)) { return "uncounted_edition" }
  for line in count.editions.filter(each => each.added > 0) {
    if day > (@editions[line.edition_id - 1].withdrawn_on else day) { return "withdrawn" }
    if not booking.is_booked_on(day) { return "ended" }
  }

  for sharer in @sharers_of(booking) {
    shared = @pocket(sharer)
    is_counted = visit.any(each => each.booking_id == sharer.id)
      or shared.findings.any(each => each.day >= day)
    if not is_counted and not shared.contents.is_empty() { return "uncounted_booking" }
  }

  none
}

// Whether a count adds to a pocket in which an earlier visit that day left another booking's
// copies.
pub fn Network.adds_to_copies_left(self, day: Int, count: Count) -> Bool {
  booking = @bookings.first_where(each => each.id == count.booking_id) else panic("it was booked")
  count.editions.any(line => line.added > 0) and @sharers_of(booking).any(sharer => {
    shared = @pocket(sharer)
    shared.counted_on == day and not shared.contents.is_empty()
  })
}

// ## Reports

pub data Figures {
  taken: Int = 0,
  thrown_away: Int = 0,
  returned: Int = 0,
  empty_days: Int = 0,
  credited_days: Int = 0,
  credit_cents: Int = 0,
}

// Returns none if the period has neither a booked day nor a count of any of these bookings.
pub fn Network.figures(self, bookings: [Booking], from: Int, to: Int) -> Figures? {
  var figures = Figures {}, is_listed = false
  for booking in bookings {
    (pocket, deliverable) = (@pocket(booking), @deliverable_days(booking.brochure))
    for day in from..=to {
      if pocket.findings.first_where(each => each.day == day) is some(finding) {
        is_listed = true
        figures.taken += finding.taken
        figures.thrown_away += finding.lines.sum(line => line.thrown_away)
        figures.returned += finding.lines.sum(line => line.returned)
      }

      if not booking.is_booked_on(day) { continue }
      is_listed = true
      if not pocket.empty_on.has(day) { continue }
      figures.empty_days += 1
      if not deliverable.has(day) or @is_closed(booking.rack, day) { continue }
      figures.credited_days += 1
      figures.credit_cents += booking.fee_on(day)
    }
  }

  if is_listed { figures } else { none }
}

// ## Statements

// A line, or a correction.
pub data Item {
  corrects: Int? = none,
  booking_id: Int,
  title: Text,
  location: Text,
  pocket: Int,
  booked_days: Int = 0,
  fee_cents: Int = 0,
  credited_days: Int = 0,
  credit_cents: Int = 0,
}

pub data Statement {
  client: Int,
  number: Int,
  from: Int,
  through: Int,
  lines: List<Item>,
  corrections: List<Item> = [],
}

pub fn Statement.total(self) -> Int {
  (@lines + @corrections).sum(item => item.fee_cents - item.credit_cents)
}

pub fn Network.statements_of(self, client: Int) -> List<Statement> {
  @statements.filter(each => each.client == client)
}

pub fn Network.bookings_of(self, client: Int) -> List<Booking> {
  @bookings.filter(each => @brochures[each.brochure].client == client)
}

// What the records now give for a booking on these days.
pub fn Network.line(self, booking: Booking, from: Int, through: Int) -> Item {
  report = @figures([booking], from, through) else Figures {}
  var item = Item {
    booking_id: booking.id,
    title: @brochures[booking.brochure].title,
    location: @locations[booking.rack],
    pocket: booking.pocket,
    credited_days: report.credited_days,
    credit_cents: report.credit_cents,
  }

  for day in from..=through {
    if not booking.is_booked_on(day) or @is_closed(booking.rack, day) { continue }
    item.booked_days += 1
    item.fee_cents += booking.fee_on(day)
  }

  item
}

// The client's next statement, if it covers these days.
pub fn Network.statement(self, client: Int, from: Int, through: Int) -> Statement {
  (earlier, own) = (@statements_of(client), @bookings_of(client))
  lines = own.map(booking => @line(booking, from, through)).filter(item => item.booked_days > 0)
  var statement = Statement { client, number: earlier.size + 1, from, through, lines }
  said = earlier.flat_map(each => each.lines + each.corrections)
  ids = Set.of(own.map(booking => booking.id) + said.map(item => item.booking_id)).keys().sorted()
  for past in earlier {
    about_it = past.lines + said.filter(item => item.corrects == past.number)
    for id in ids {
      var item = if own.first_where(each => each.id == id) is some(booking) {
        @line(booking, past.from, past.through)
      } else {
        last = said.last_where(each => each.booking_id == id) else panic("it was stated")
        Item { booking_id: id, title: last.title, location: last.location, pocket: last.pocket }
      }

      for stated in about_it.filter(each => each.booking_id == id) {
        item.booked_days -= stated.booked_days
        item.fee_cents -= stated.fee_cents
        item.credited_days -= stated.credited_days
        item.credit_cents -= stated.credit_cents
      }

      differences = [item.booked_days, item.fee_cents, item.credited_days, item.credit_cents]
      if differences != [0; 4] {
        statement.corrections.push(Item { ..item, corrects: past.number })
      }
    }
  }

  statement
}

// ## Packing and reprints

// The whole bundles of an edition that can be packed now.
pub fn Network.bundles_of(self, edition: Edition) -> Int {
  if edition.withdrawn_on is not none { return 0 }
  @stock_by_day(edition.id)[today] / edition.bundle_size
}

// The copies that it'll take to fill a pocket on a day from today on.
pub fn Network.need(self, booking: Booking, day: Int) -> Int {
  if not booking.is_booked_on(day) { return 0 }
  pocket = @pocket(booking)
  days = @open_days(booking.rack, pocket.counted_on else day, day).size
  var left = @editions.sum(edition => {
    if edition.withdrawn_on is none { pocket.contents.get(edition.id) else 0 } else { 0 }
  })

  // Copies go one at a time, as soon as the rate has reached any part of one.
  rate = pocket.rate() else Rate { copies: left, days: 1 }
  var taken = 0
  while left > 0 and taken * rate.days < days * rate.copies {
    taken += 1
    left -= 1
  }

  max(booking.capacity - left, 0)
}

// In thousandths of a copy a day.
fn Network.pace(self, booking: Booking) -> Int? {
  @pocket(booking).rate().map(rate => (1000 * rate.copies).ceil_div(rate.days))
}

// The first day on which a brochure's stock won't fill its pockets.
pub fn Network.runs_out_on(self, brochure: Int) -> Int? {
  own = @bookings.filter(each => each.brochure == brochure)
  current = own.filter(each => (each.ends_on else today) >= today)
  paces = current.map(booking => @pace(booking))
  var known = paces.filter_map(pace => pace)
  if known.is_empty() { known = own.filter_map(booking => @pace(booking)) }
  var left = 1000 * @editions.sum(edition => {
    if edition.brochure == brochure { @bundles_of(edition) * edition.bundle_size } else { 0 }
  })

  for day in today..=today + 3653 {
    for at, booking in current {
      if not booking.is_booked_on(day) { continue }
      left -= if day == today or day == booking.starts_on {
        1000 * @need(booking, day)
      } else {
        paces[at] else known.sum().ceil_div(max(known.size, 1))
      }
    }

    if left < 0 { return day }
  }

  none
}

pub fn Network.forecast(self, brochure: Int) -> Text {
  if @runs_out_on(brochure) is not none { return "runs_out" }
  own = @bookings.filter(each => each.brochure == brochure)
  if own.all(each => (each.ends_on else today) < today) { return "lasts" }
  if own.any(each => @pocket(each).rate() is not none) { "lasts" } else { "unknown" }
}
