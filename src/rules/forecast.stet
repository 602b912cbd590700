// When a brochure's stock will run out. The racks are meant to be kept full, so the copies in them
// aren't stock, and each one that's taken has to be replaced.
import ./pickup { Rate }

// Ten years. No estimate of a rate is good for longer.
const horizon_days = 3653

// A pocket takes `to_fill` copies in `starts_in` days, and then loses them at its rate for `days`,
// or for good if that's none.
pub data Demand { starts_in: Size, days: Size?, to_fill: Size, rate: Rate? }

// A Demand's rate in thousandths of a copy per day, rounded up.
fn Demand.pace(self) -> Size? { @rate.map(rate => (rate.copies * 1000).ceil_div(rate.days)) }

// The thousandths of a copy that the pockets will have used in this many days. One that has no rate
// yet is taken to be like the average of the others.
fn used_after(demands: [Demand], days: Size) -> Int {
  known = demands.filter_map(demand => demand.pace())
  average = if known.is_empty() { 0 } else { known.sum().ceil_div(known.size) }
  demands.sum(demand => {
    if days < demand.starts_in { return 0 }
    days_shown = min(days - demand.starts_in, demand.days else days)
    demand.to_fill * 1000 + (demand.pace() else average) * days_shown
  })
}

// In how many days the stock first won't fill the pockets. Returns none if it'll outlast the
// bookings or the horizon.
pub fn days_until_short(in_stock: Size, demands: [Demand]) -> Size? {
  if used_after(demands, horizon_days) <= in_stock * 1000 { return none }

  var low: Size = 0, high: Size = horizon_days
  while low < high {
    middle = (low + high) / 2
    if used_after(demands, middle) > in_stock * 1000 { high = middle } else { low = middle + 1 }
  }

  low
}
