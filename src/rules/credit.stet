// What a pocket's days cost, which of its empty days earn a credit, and how much.
import time { DayNumber }
import ./ledger { Move }
import ./opening { Closed }
import ./packing { BundleSize }
import ./spans { Span }

pub data EditionHistory { bundle_size: BundleSize, withdrawn_on: DayNumber?, moves: List<Move> }

// The network could deliver if it ended the day with a whole bundle that wasn't withdrawn.
spec fn could_deliver(editions: [EditionHistory], day: Int) -> Bool {
  any edition in editions {
    not (edition.withdrawn_on is some(withdrawn_on) and withdrawn_on <= day)
      and ledger.held(edition.moves, day) >= edition.bundle_size
  }
}

// Whether a brochure could be delivered on each day of a period. All of its pockets share this.
pub type Availability { period: Span, editions: List<EditionHistory>, by_day: List<Bool> }
  claim @by_day.size == max(@period.last + 1 - @period.first, 0)
  claim every at, is_available in @by_day {
    is_available == could_deliver(@editions, @period.first + at)
  }

pub fn Availability.new(period: Span, take editions: List<EditionHistory>) -> Availability {
  claim result.period == period and result.editions == old editions

  var by_day = List<Bool>()
  for at in 0..max(period.last + 1 - period.first, 0) {
    day = period.first + at
    by_day.push(editions.any(edition => {
      day < (edition.withdrawn_on else Int.max_value())
        and ledger.on_hand(edition.moves, day) >= edition.bundle_size
    }))
  }

  Availability { period, editions, by_day }
}

pub spec fn Availability.days(self) -> List<Int> { @period.days() }

pub spec fn Availability.could_deliver_on(self, day: Int) -> Bool { could_deliver(@editions, day) }

pub data NewFee { from: DayNumber, cents: Size }

// A booking's daily fee as it was booked, and its changes by date.
pub data Fees { booked: Size, changes: List<NewFee> }
  where every at in 1..changes.size { changes[at - 1].from < changes[at].from }

pub spec fn Fees.held_on(self, day: Int) -> Int {
  @changes.last_where(change => change.from <= day)?.cents else @booked
}

fn Fees.on(self, day: Int) -> Size {
  claim result == @held_on(day)
  claim if @changes.all(change => day < change.from) { result == @booked }

  // A change holds from its own day until the next.
  claim every change in @changes {
    if change.from <= day and not @changes.any(next => change.from < next.from <= day) {
      result == change.cents
    }
  }

  begun = @changes.partition_point(change => change.from <= day)
  if begun == 0 { @booked } else { @changes[begun - 1].cents }
}

pub data Charge { booked_days: Size, cents: Int }

// A booked day is paid for unless the rack was closed, whether or not the pocket was stocked.
spec fn was_paid_for(day: Int, booked: Span, closed: Closed) -> Bool {
  booked.covers(day) and closed.was_open(day)
}

// What the days of this period cost that were `booked`, in a rack that was `closed` at these times.
pub fn Availability.charge(self, booked: Span, closed: Closed, fees: Fees) -> Charge {
  claim result.booked_days == @period.days().count(day => was_paid_for(day, booked, closed))
  claim result.cents == @period.days().sum(day => {
    if was_paid_for(day, booked, closed) { fees.held_on(day) } else { 0 }
  })

  is_closed = mark_closed(@period, closed)
  var booked_days = 0, cents = 0
  for day in @period.first..@period.last + 1 {
    if booked.first <= day <= booked.last and not is_closed[day - @period.first] {
      booked_days += 1
      cents += fees.on(day)
    }
  }

  Charge { booked_days, cents }
}

pub data Credit { empty_days: Size, credited_days: Size, cents: Int }

spec fn was_missed(day: Int, booked: Span, closed: Closed, empty: [Span]) -> Bool {
  was_paid_for(day, booked, closed) and any spell in empty { spell.covers(day) }
}

// The credit in this period for a pocket that was `booked`, and stood `empty` at these times. A
// day on which its rack was `closed` isn't an empty day.
pub fn Availability.credit(
  self,
  booked: Span,
  closed: Closed,
  fees: Fees,
  empty: [Span],
) -> Credit {
  claim result.empty_days == @period.days().count(day => was_missed(day, booked, closed, empty))
  claim result.credited_days == @period.days().count(day => {
    was_missed(day, booked, closed, empty) and could_deliver(@editions, day)
  })

  claim result.cents == @period.days().sum(day => {
    if was_missed(day, booked, closed, empty) and could_deliver(@editions, day) {
      fees.held_on(day)
    } else {
      0
    }
  })

  // Nobody gets back more than they paid, or is charged for an empty pocket.
  claim 0 <= result.cents <= booked.days().sum(day => {
    if was_paid_for(day, booked, closed) { fees.held_on(day) } else { 0 }
  })

  (is_empty, is_closed) = (mark_days(@period, empty), mark_closed(@period, closed))
  var empty_days = 0, credited_days = 0, cents = 0
  for at, is_available in @by_day {
    invariant empty_days == range_list(@period.first, @period.first + at)
      .count(day => { was_missed(day, booked, closed, empty) })

    invariant credited_days == range_list(@period.first, @period.first + at).count(day => {
      was_missed(day, booked, closed, empty) and could_deliver(@editions, day)
    })

    invariant 0
      <= cents
      <= range_list(booked.first, min(booked.last + 1, @period.first + at))
        .sum(day => if was_paid_for(day, booked, closed) { fees.held_on(day) } else { 0 })

    if is_empty[at] and not is_closed[at] and booked.first <= @period.first + at <= booked.last {
      empty_days += 1
      if is_available {
        credited_days += 1
        cents += fees.on(@period.first + at)
      }
    }
  }

  Credit { empty_days, credited_days, cents }
}

// Whether the rack was closed on each day of the period.
fn mark_closed(period: Span, closed: Closed) -> List<Bool> {
  claim result.size == max(period.last + 1 - period.first, 0)
  claim every at, is_closed in result { is_closed == not closed.was_open(period.first + at) }

  mark_days(period, closed.between(period.first, period.last + 1))
}

// Whether each day of the period is in any of the spans.
fn mark_days(period: Span, spans: [Span]) -> List<Bool> {
  claim result.size == max(period.last + 1 - period.first, 0)
  claim every at, is_marked in result {
    is_marked == any span in spans { span.covers(period.first + at) }
  }

  var marks = List.filled(max(period.last + 1 - period.first, 0), false)
  for span in spans {
    mark_span(edit marks, span.first - period.first, span.last + 1 - period.first)
  }

  marks
}

fn mark_span(edit marks: List<Bool>, from: Int, to: Int) {
  claim marks.size == (old marks).size
  claim every at, is_marked in marks { is_marked == ((old marks)[at] or from <= at < to) }

  for at in max(from, 0)..min(to, marks.size) { marks[at] = true }
}
