#!/usr/bin/env python3
"""Closes three years of months for 12,000 pockets, and then corrects every one of them.
Last, it closes every rack for three winters that have been billed, and takes that back.

Every pocket is found empty at each fortnightly visit, which is the most that month end has to read.
CLIENTS and BROCHURES share the pockets out. Run it on an empty database, after `stet build`:

    DATA=$(mktemp -d) PROGRAM=$PWD/tmp/main PORT=8099 kit/bin/with-database slow/three_years.py
"""
import os, sys

sys.path.insert(0, os.path.join(os.path.dirname(os.path.abspath(__file__)), "..", "test"))
from backfill import FEE, History, new_server, sql
from service import call, in_parallel, timed

CLIENTS, BROCHURES = int(os.environ.get("CLIENTS", 100)), int(os.environ.get("BROCHURES", 300))
MONTHS = 36
WINTERS = [(1, 3), (13, 15), (25, 27)]  # The first and last month of each.
history = History(MONTHS + 5, CLIENTS, brochures=BROCHURES)
POCKETS, stocked_days, close = history.pockets, history.stocked_days, history.close


def stocked_days_around_winters(last_month):
    """A pocket's copies last seven open days. If it runs out sooner it teaches a faster rate, so
    this follows README.md's rules for a pocket that's always left with 100 and found empty."""
    closed = {day for first, last in WINTERS for day in history.days_of(first, last)}
    end, measured, stocked_on = history.days_of(1, last_month).stop, [], []
    for filled_on in range(0, end, 14):
        gap = [day for day in range(filled_on, filled_on + 14) if day not in closed]
        days, copies, over = len(gap), 100 * len(measured[-6:]), sum(measured[-6:]) or 1
        supply, demand = 100 * over, copies * days
        by_rate = -(-supply // copies) if demand >= supply else -(-days * (supply + demand) // (2 * supply))
        stocked = min(by_rate, days - days // 3) if filled_on else by_rate
        if stocked and (demand < supply or stocked < by_rate):
            measured.append(stocked)
        stocked_on += gap[:stocked]
    return sum(day < end for day in stocked_on)


def check_three_years():
    timed("filling the database", history.fill)
    first = {"from": history.date(0), "through": history.last_day(1)}
    in_parallel(lambda id: call("POST", f"/clients/{id}/statements", first), range(1, CLIENTS + 1))
    for month in range(2, MONTHS + 1):
        history.check_month(month)

    month = MONTHS + 1
    history.while_workers_record(lambda: history.check_month(month))

    sql(f"insert into fee_change select id, starts_on, {FEE + 1} from booking")
    month += 1
    total = close(month, "a month that corrects every line")
    assert total == POCKETS * (FEE * stocked_days(month, month) + stocked_days(1, month))
    shown = timed("reading one of those", lambda: call("GET", f"/clients/1/statements/{month}"))
    assert len(shown["corrections"]) == (month - 1) * len(shown["lines"]) > 0

    month += 1
    assert close(month, "the month after") == POCKETS * (FEE + 1) * stocked_days(month, month)

    def close_rack(rack):
        return [
            call("POST", f"/racks/{rack}/closures",
                 {"from": history.date(history.days_of(first, last).start), "through": history.last_day(last)})
            for first, last in WINTERS
        ]

    closures = timed("closing every rack", lambda: in_parallel(close_rack, range(1, history.racks + 1)))
    month += 1
    total = close(month, "a month that takes back every rack's winters")
    assert total == POCKETS * (FEE + 1) * (stocked_days_around_winters(month) - stocked_days(1, month - 1))

    ids = [closure["id"] for own in closures for closure in own]
    timed("deleting those", lambda: in_parallel(lambda id: call("DELETE", f"/closures/{id}"), ids))
    month += 1
    total = close(month, "a month that bills them again")
    assert total == POCKETS * (FEE + 1) * (stocked_days(1, month) - stocked_days_around_winters(month - 1))


with new_server():
    check_three_years()
