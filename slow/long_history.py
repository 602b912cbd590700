#!/usr/bin/env python3
"""Runs month end for 12,000 pockets with years of records: ten years of the same bookings, and five
years of pockets that change hands each month. FROM_MONTH skips ahead in the ten years.
Last, one client has all of the pockets, and another is billed while month end runs.

Run it on an empty database, after `stet build`:

    DATA=$(mktemp -d) PROGRAM=$PWD/tmp/main PORT=8099 kit/bin/with-database slow/long_history.py
"""
import os, sys, time
from concurrent.futures import ThreadPoolExecutor

sys.path.insert(0, os.path.join(os.path.dirname(os.path.abspath(__file__)), "..", "test"))
from backfill import FEE, History, new_server
from service import call, timed


def check(history, first_month):
    with new_server():
        timed(f"filling {history}", history.fill)
        timed(f"saving {first_month - 1} months' statements", lambda: history.bill_through(first_month - 1))
        for month in range(first_month, history.months):
            history.check_month(month)
        history.while_workers_record(lambda: history.check_month(history.months))


def check_one_large_client():
    history = History(months=120, clients=1)
    with new_server():
        timed(f"filling {history}", history.fill)
        history.bill_through(118)

        def issue(client, after=0, **days):
            time.sleep(after)
            return call("POST", f"/clients/{client}/statements", days)

        statement = history.while_workers_record(
            lambda: timed("one statement", lambda: issue(1, through=history.last_day(119))))
        assert statement["total_cents"] == history.pockets * FEE * history.stocked_days(119, 119)

        other = call("POST", "/clients", dict(name="New"))["id"]
        days = {"from": history.date(0), "through": history.date(0)}
        meanwhile = ThreadPoolExecutor(1).submit(issue, other, after=2, **days)
        history.while_workers_record(lambda: history.check_month(120))
        assert meanwhile.result()["number"] == 1


check(History(months=60, clients=30, booking_days=30), first_month=60)
check(History(months=120, clients=20), first_month=int(os.environ.get("FROM_MONTH", 2)))
check_one_large_client()
