// When a client has to order more copies of a brochure.
import json { Json }
import time { Date }
import ./brochures { LeadDays }
import ./pockets { Pocket }
import ./rules/forecast { Demand }
import ./rules/packing { Supply }

// `in_stock` has only what can be packed, which is whole bundles that aren't withdrawn.
pub data Outlook { in_stock: Int, runs_out_on: Date?, reprint_on: Date? }
pub Outlook is Json { writes_null = true }

pub fn outlook(supplies: [Supply], booked: [Pocket], lead_days: LeadDays, today: Date) -> Outlook {
  in_stock = supplies.sum(supply => {
    if supply.is_withdrawn { 0 } else { supply.in_stock - supply.in_stock % supply.bundle_size }
  })

  days = forecast.days_until_short(in_stock, booked.filter_map(pocket => demand_of(pocket, today)))
    else return Outlook { in_stock, runs_out_on: none, reprint_on: none }
  Outlook {
    in_stock,
    runs_out_on: today.plus_days(days),
    reprint_on: today.plus_days(max(days - lead_days, 0)),
  }
}

// Returns none if the booking has ended.
fn demand_of(pocket: Pocket, today: Date) -> Demand? {
  first = max(pocket.booking.starts_on, today)
  if not pocket.booking.runs_on(first) { return none }
  Demand {
    starts_in: time.days_between(today, first),
    days: pocket.booking.ends_on.map(last => Size(time.days_between(first, last))),
    to_fill: pocket.copies_needed(first),
    rate: pocket.rate,
  }
}
