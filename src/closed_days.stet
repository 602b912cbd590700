// Loads the days on which racks are closed. closures.stet has the routes that record them.
import sql { Row }
import time { Date }
import server/db { Tx }
import ./access { Reach }
import ./calendar { Period }
import ./pockets { Pocket }
import ./rules/opening { Closed, ClosedRacks }

data ClosedRun is Row { rack_id: Int, first_day: Date, last_day: Date }

// When each of these racks is closed, which is right for any day of the period. Closures that
// overlap are joined, so that going through a rack's spans meets each day once, in order.
pub fn load(edit tx: Tx, reach: Reach, rack_ids: [Int], period: Period) -> ClosedRacks {
  runs = tx.all<ClosedRun>("""
    select rack_id, lower(days) as first_day, upper(days) - 1 as last_day from (
      select rack_id, unnest(range_agg(daterange(starts_on, ends_on, '[]'))) as days
      from {reach.closures()}
      where rack_id = any({rack_ids}) and starts_on <= {period.to} and ends_on >= {period.from}
      group by rack_id
    ) joined
    order by first_day
    """)

  var by_rack = Map<Int, Closed>()
  for rack_id, own in runs.group_by(run => run.rack_id) {
    spans = own.map(run => Period { from: run.first_day, to: run.last_day }.span())
    by_rack[rack_id] = Closed { spans }
  }

  ClosedRacks(by_rack)
}

// This is right for any day up to `last`.
pub fn of_rack(edit tx: Tx, reach: Reach, rack_id: Int, last: Date) -> Closed {
  load(edit tx, reach, [rack_id], Period { from: calendar.earliest, to: last }).of(rack_id)
}

// When these pockets' racks are closed, which is right from each one's last count up to `last`.
pub fn since_counted(edit tx: Tx, reach: Reach, booked: [Pocket], last: Date) -> ClosedRacks {
  from = booked.map(pocket => min(pocket.unseen_since(), last)).min() else return ClosedRacks(Map())
  load(edit tx, reach, booked.map(pocket => pocket.booking.rack_id), Period { from, to: last })
}
