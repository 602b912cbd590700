// Which days a client's next statement covers, and what it has to say.
import json { Json }
import sql { Row }
import time { DayNumber }
import ./spans { Span }

// ## The days

pub type Refusal = not_over | backwards | needs_from | out_of_sequence

// `billed_through` is the last day of the client's last statement, if there is one.
pub fn next_days(
  billed_through: DayNumber?,
  from: DayNumber?,
  through: DayNumber,
  today: DayNumber,
) -> Span {
  claim succeeds
    == (through < today and match billed_through {
      some(last) => last < through and (from is none or (from is some(day) and day == last + 1))
      none => from is some(day) and day <= through
    })

  claim if succeeds { result.first <= result.last and result.last == through }
  claim if succeeds and from is some(day) { result.first == day }

  // No day is billed twice, missed, or billed before it's over.
  claim every day: Int {
    if succeeds and billed_through is some(last) { result.covers(day) == (last < day <= through) }
  }

  claim if succeeds { result.last < today }

  if through >= today { fail Refusal.not_over }
  if from is some(day) and day > through { fail Refusal.backwards }
  last = billed_through else return Span { first: from else fail Refusal.needs_from, last: through }
  if through <= last or (from is some(day) and day != last + 1) { fail Refusal.out_of_sequence }
  Span { first: last + 1, last: through }
}

// ## The figures

// Any of these can be negative in a correction.
pub data Figures {
  booked_days: Int = 0,
  fee_cents: Int = 0,
  credited_days: Int = 0,
  credit_cents: Int = 0,
}

pub Figures is Json
pub Figures is Row

// A booking's figures for the days of the statement whose number is `period`.
pub data Entry { period: Int, booking_id: Int, figures: Figures }
pub Entry is Row

spec fn net(entries: [Entry]) -> Int {
  entries.sum(entry => entry.figures.fee_cents - entry.figures.credit_cents)
}

pub fn total_cents(entries: [Entry]) -> Int {
  claim result == net(entries)

  entries.sum(entry => entry.figures.fee_cents - entry.figures.credit_cents)
}

spec type Figure = booked_days | fee_cents | credited_days | credit_cents

spec fn Figures.get(self, figure: Figure) -> Int {
  match figure {
    :booked_days => @booked_days
    :fee_cents => @fee_cents
    :credited_days => @credited_days
    :credit_cents => @credit_cents
  }
}

// What the entries come to, in one figure of one booking for one period.
spec fn sum_for(entries: [Entry], key: (Int, Int), figure: Figure) -> Int {
  entries.sum(entry => if (entry.period, entry.booking_id) == key {
    entry.figures.get(figure)
  } else {
    0
  })
}

// What has to be stated now, so that with all that's been `stated` it comes to what's `due`.
// Nothing has been stated for a new period, so this gives its lines as well as the corrections.
pub fn outstanding(due: [Entry], stated: [Entry]) -> List<Entry> {
  claim every key: (Int, Int), figure: Figure {
    sum_for(result, key, figure) == sum_for(due, key, figure) - sum_for(stated, key, figure)
  }

  claim every entry in result { entry.figures != Figures {} }
  claim is_in_order(result)

  // Whatever was stated before, the client ends up paying just what's due.
  claim net(stated) + net(result) == net(due)

  taken_back = stated.map(entry => Entry { ..entry, figures: entry.figures.negated() })
  merged((due + taken_back).sorted_by(entry => entry.key()))
    .filter(entry => entry.figures != Figures {})
}

// Adds together the entries that have the same key.
fn merged(entries: [Entry]) -> List<Entry> {
  proved require every i in 0..entries.size, j in i..entries.size {
    entries[i].key() <= entries[j].key()
  }

  claim every key: (Int, Int), figure: Figure {
    sum_for(result, key, figure) == sum_for(entries, key, figure)
  }

  claim is_in_order(result)
  claim net(result) == net(entries)

  var sums = List<Entry>()
  for at, entry in entries {
    invariant if at == 0 {
      sums.is_empty()
    } else {
      sums.size > 0 and sums[sums.size - 1].key() == entries[at - 1].key()
    }

    if sums.last() is some(last) and last.key() == entry.key() {
      sums[sums.size - 1].figures = last.figures.plus(entry.figures)
    } else {
      sums.push(entry)
    }
  }

  sums
}

// By period and then booking, with no two entries for the same.
spec fn is_in_order(entries: [Entry]) -> Bool {
  every i in 0..entries.size, j in i + 1..entries.size {
    (entries[i].period, entries[i].booking_id) < (entries[j].period, entries[j].booking_id)
  }
}

fn Entry.key(self) -> (Int, Int) { (@period, @booking_id) }

fn Figures.plus(self, other: Figures) -> Figures {
  Figures {
    booked_days: @booked_days + other.booked_days,
    fee_cents: @fee_cents + other.fee_cents,
    credited_days: @credited_days + other.credited_days,
    credit_cents: @credit_cents + other.credit_cents,
  }
}

fn Figures.negated(self) -> Figures {
  Figures {
    booked_days: -@booked_days,
    fee_cents: -@fee_cents,
    credited_days: -@credited_days,
    credit_cents: -@credit_cents,
  }
}
