// When a brochure's stock will run out. The racks are meant to be kept full, so the copies in them
// aren't stock, and each one that's taken has to be replaced.
import ./pickup { Rate }

// Ten years. No estimate of a rate is good for longer.
const horizon_days = 3653

// A pocket takes `to_fill` copies in `starts_in` days, and then loses them at its rate for `days`,
// or for good if that's none.
pub data Demand { starts_in: Size, days: Size?, to_fill: Size, rate: Rate? }

// A rate in thousandths of a copy per day.
fn pace_of(rate: Rate) -> Size {
  // It's rounded up, so that a reprint is never late because of it, and by under a thousandth.
  claim (result - 1) * rate.days < 1000 * rate.copies <= result * rate.days

  (rate.copies * 1000).ceil_div(rate.days)
}

fn Demand.pace(self) -> Size? {
  claim (result is none) == (@rate is none)
  claim if @rate is some(rate) { result == pace_of(rate) }

  @rate.map(rate => pace_of(rate))
}

// The pace of a pocket that has no rate yet, which is the average of the others', rounded up. If
// none of them has one, it's the average of the bookings that have `ended`.
fn usual_pace(demands: [Demand], ended: [Rate]) -> Size {
  spec current = demands.filter_map(demand => demand.pace())
  spec paces = if current.is_empty() { ended.map(rate => pace_of(rate)) } else { current }
  claim if paces.is_empty() {
    result == 0
  } else {
    (result - 1) * paces.size < paces.sum() <= result * paces.size
  }

  var known = demands.filter_map(demand => demand.pace())
  if known.is_empty() { known = ended.map(rate => pace_of(rate)) }
  if known.is_empty() { 0 } else { known.sum().ceil_div(known.size) }
}

// The thousandths of a copy that a pocket will have needed by a day: its first filling, and its
// pace for each booked day after that.
spec fn Demand.needed_by(self, day: Int, usual: Int) -> Int {
  last = if @days is some(days) and @starts_in + days < day { @starts_in + days } else { day }
  if day >= @starts_in { 1000 * @to_fill + (last - @starts_in) * (@pace() else usual) } else { 0 }
}

spec fn all_needed_by(demands: [Demand], day: Int, usual: Int) -> Int {
  demands.sum(demand => demand.needed_by(day, usual))
}

// Whether `day` is the first on which the stock won't fill the pockets. If it's none, there's no
// such day in the next ten years.
pub spec fn is_first_short_day(day: Int?, in_stock: Int, demands: [Demand], ended: [Rate]) -> Bool {
  usual = usual_pace(demands, ended)
  (every earlier in 0..(day else 3654) {
    all_needed_by(demands, earlier, usual) <= 1000 * in_stock
  })
    and if day is some(first) {
      all_needed_by(demands, first, usual) > 1000 * in_stock
    } else {
      true
    }
}

fn used_after(demands: [Demand], days: Size, usual: Size) -> Int {
  claim result == all_needed_by(demands, days, usual)

  demands.sum(demand => {
    if days < demand.starts_in { return 0 }
    days_shown = min(days - demand.starts_in, demand.days else days)
    demand.to_fill * 1000 + (demand.pace() else usual) * days_shown
  })
}

// In how many days the stock first won't fill the pockets. Returns none if it'll outlast the
// bookings or the horizon. `ended` has the rates of the brochure's past bookings.
pub fn days_until_short(in_stock: Size, demands: [Demand], ended: [Rate] = []) -> Size? {
  claim is_first_short_day(result, in_stock, demands, ended)
  claim (result else 0) <= 3653

  usual = usual_pace(demands, ended)
  var low: Size = 0, high: Size = horizon_days + 1
  while low < high {
    invariant low == 0 or all_needed_by(demands, low - 1, usual) <= 1000 * in_stock
    invariant high > horizon_days or all_needed_by(demands, high, usual) > 1000 * in_stock

    middle = (low + high) / 2
    if used_after(demands, middle, usual) > in_stock * 1000 {
      high = middle
    } else {
      low = middle + 1
    }
  }

  prove every day in 0..low { all_needed_by(demands, day, usual) <= 1000 * in_stock } by {
    needs_only_grow(demands, day, low - 1, usual)
  }

  if low > horizon_days { none } else { low }
}

// This is why the days can be searched by halves.
proof fn needs_only_grow(demands: [Demand], day: Int, later: Int, usual: Size) {
  require day <= later
  claim all_needed_by(demands, day, usual) <= all_needed_by(demands, later, usual)
}
