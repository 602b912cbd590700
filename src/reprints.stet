// When a client has to order more copies of a brochure.
import json { Json }
import time { Date }
import ./brochures { LeadDays }
import ./pockets { Pocket }
import ./rules/forecast { Demand }
import ./rules/opening { ClosedRacks }
import ./rules/packing { Supply }

// It's `unknown` if there's no date, but pockets are booked and there's no rate to go on.
pub type Forecast = runs_out | unknown | lasts

// `in_stock` has only what can be packed, which is whole bundles that aren't withdrawn.
pub data Outlook { in_stock: Int, runs_out_on: Date?, reprint_on: Date?, forecast: Forecast }
pub Outlook is Json { writes_null = true }

spec fn has_ended(pocket: Pocket, today: Date) -> Bool {
  pocket.booking.ends_on is some(ends_on) and ends_on < today
}

// Closures only matter for what each pocket needs now. From today on, every day is taken to be
// open.
pub fn outlook(
  supplies: [Supply],
  booked: [Pocket],
  closed_by_rack: ClosedRacks,
  lead_days: LeadDays,
  today: Date,
) -> Outlook {
  claim result.in_stock == supplies.sum(each => {
    if each.is_withdrawn { 0 } else { each.in_stock / each.bundle_size * each.bundle_size }
  })

  claim forecast.is_first_short_day(
    result.runs_out_on.map(day => time.days_between(today, day)),
    result.in_stock,
    booked.filter_map(pocket => demand_of(pocket, closed_by_rack, today)),
    booked.filter_map(pocket => if has_ended(pocket, today) {
      pocket.carryover.rate
    } else {
      none
    }),
  )

  // If there's a day on which it runs out, the printer gets all of its lead time or else all that's
  // left.
  claim match (result.reprint_on, result.runs_out_on) {
    (some(reprint_on), some(runs_out_on)) => {
      time.days_between(reprint_on, runs_out_on)
        == min(lead_days, time.days_between(today, runs_out_on))
    }
    (none, none) => true
    else => false
  }

  // Nobody is told that stock will last for booked pockets when there's no rate to go on.
  spec is_blind = booked.any(pocket => not has_ended(pocket, today))
    and booked.all(pocket => pocket.carryover.rate is none)
  claim if is_blind { result.forecast != :lasts }
  claim (result.forecast == :runs_out) == (result.runs_out_on is not none)
  claim if result.forecast == :unknown { is_blind }

  in_stock = supplies.sum(supply => {
    if supply.is_withdrawn { 0 } else { supply.in_stock - supply.in_stock % supply.bundle_size }
  })

  demands = booked.filter_map(pocket => demand_of(pocket, closed_by_rack, today))
  ended = booked.filter_map(pocket => if pocket.booking.ended_before(today) {
    pocket.carryover.rate
  } else {
    none
  })

  days = forecast.days_until_short(in_stock, demands, ended) else {
    is_known = booked.all(pocket => pocket.booking.ended_before(today))
      or booked.any(pocket => pocket.carryover.rate is not none)
    return Outlook {
      in_stock,
      runs_out_on: none,
      reprint_on: none,
      forecast: if is_known { :lasts } else { :unknown },
    }
  }

  Outlook {
    in_stock,
    runs_out_on: days_after(today, days),
    reprint_on: days_after(today, max(days - lead_days, 0)),
    forecast: :runs_out,
  }
}

fn days_after(today: Date, days: Size) -> Date {
  claim time.days_between(today, result) == days

  today.plus_days(days) else panic("it isn't yet ten years before the calendar ends")
}

// Returns none if the booking has ended.
fn demand_of(pocket: Pocket, closed_by_rack: ClosedRacks, today: Date) -> Demand? {
  first = max(pocket.booking.starts_on, today)
  if not pocket.booking.runs_on(first) { return none }
  closed = closed_by_rack.of(pocket.booking.rack_id)
  Demand {
    starts_in: time.days_between(today, first),
    days: pocket.booking.ends_on.map(last => Size(time.days_between(first, last))),
    to_fill: pocket.copies_needed(first, closed),
    rate: pocket.carryover.rate,
  }
}
