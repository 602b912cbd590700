// Which days a client's next statement covers, and what it has to say.
import json { Json }
import sql { Row }
import time { DayNumber }
import ./credit { Span }

// ## The days

pub type Refusal = not_over | backwards | needs_from | out_of_sequence

// `billed_through` is the last day of the client's last statement, if there is one.
pub fn next_days(
  billed_through: DayNumber?,
  from: DayNumber?,
  through: DayNumber,
  today: DayNumber,
) -> Span {
  claim succeeds
    == (through < today and match billed_through {
      some(last) => last < through and (from is none or (from is some(day) and day == last + 1))
      none => from is some(day) and day <= through
    })

  claim if succeeds { result.first <= result.last and result.last == through }
  claim if succeeds and from is some(day) { result.first == day }

  // No day is billed twice, missed, or billed before it's over.
  claim every day: Int {
    if succeeds and billed_through is some(last) { result.covers(day) == (last < day <= through) }
  }

  claim if succeeds { result.last < today }

  if through >= today { fail Refusal.not_over }
  if from is some(day) and day > through { fail Refusal.backwards }
  last = billed_through else return Span { first: from else fail Refusal.needs_from, last: through }
  if through <= last or (from is some(day) and day != last + 1) { fail Refusal.out_of_sequence }
  Span { first: last + 1, last: through }
}

// ## The figures

// Any of these can be negative in a correction.
pub data Figures {
  booked_days: Int = 0,
  fee_cents: Int = 0,
  credited_days: Int = 0,
  credit_cents: Int = 0,
}

pub Figures is Json
pub Figures is Row

// A booking's figures for the days of the statement whose number is `period`.
pub data Entry { period: Int, booking_id: Int, figures: Figures }
pub Entry is Row

pub fn total_cents(entries: [Entry]) -> Int {
  entries.sum(entry => entry.figures.fee_cents - entry.figures.credit_cents)
}

// What has to be stated now, so that with all that's been `stated` it comes to what's `due`.
// Nothing has been stated for a new period, so this gives its lines as well as the corrections.
pub fn outstanding(due: [Entry], stated: [Entry]) -> List<Entry> {
  var balances = Map<(Int, Int), Figures>()
  for entry in due {
    balances.get_or_insert(entry.key(), Figures {}).add(entry.figures, times: 1)
  }

  for entry in stated {
    balances.get_or_insert(entry.key(), Figures {}).add(entry.figures, times: -1)
  }

  balances
    .map((key, figures) => Entry { period: key.0, booking_id: key.1, figures })
    .filter(entry => entry.figures != Figures {})
    .sorted_by(entry => entry.key())
}

fn Entry.key(self) -> (Int, Int) { (@period, @booking_id) }

fn Figures.add(edit self, other: Figures, times: Int) {
  @booked_days += times * other.booked_days
  @fee_cents += times * other.fee_cents
  @credited_days += times * other.credited_days
  @credit_cents += times * other.credit_cents
}
