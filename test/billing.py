#!/usr/bin/env python3
"""However a long history is made up, each way of billing has to give the right answer while workers
go on recording visits. These networks are small, so that their length is what's tried."""
from backfill import FEE, History, new_server
from service import call, timed

DAYS = 26 * 365


def check(history):
    month = history.months - 1
    history.fill()
    history.bill_through(month - 1)
    wanted = dict(through=history.last_day(month))

    def bill_one_at_a_time():
        total = 0
        for client in range(1, history.clients + 1):
            draft = call("GET", f"/clients/{client}/draft-statement?through={wanted['through']}")
            assert call("POST", f"/clients/{client}/statements", wanted) == draft
            assert draft["corrections"] == []
            total += draft["total_cents"]
        assert total == history.pockets * FEE * history.stocked_days(month, month)

    history.while_workers_record(lambda: timed("each client in turn", bill_one_at_a_time))
    history.while_workers_record(lambda: history.check_month(month + 1))


for clients, month_days, booking_days in [
    (1, 5, 10_000),  # Each booking has many visits and many statements.
    (1, 30, 15),  # Each statement has many bookings.
    (3, 5, 20),  # There are many of both.
]:
    with new_server():
        months = DAYS // month_days
        history = History(months, clients, 8, 3, month_days, booking_days)
        timed(history, lambda: check(history))
