#!/usr/bin/env python3
"""Runs month end for 12,000 pockets with years of records: ten years of the same bookings, and five
years of pockets that change hands each month. FROM_MONTH skips ahead in the first.

Run it on an empty database, after `stet build`:

    DATA=$(mktemp -d) PROGRAM=$PWD/tmp/main PORT=8099 kit/bin/with-database slow/long_history.py
"""
import os, sys

sys.path.insert(0, os.path.join(os.path.dirname(os.path.abspath(__file__)), "..", "test"))
from history import History, new_server
from service import timed


def check(history, first_month):
    with new_server():
        timed(f"filling {history}", history.fill)
        timed(f"saving {first_month - 1} months' statements", lambda: history.bill_through(first_month - 1))
        for month in range(first_month, history.months):
            history.check_month(month)
        history.while_workers_record(lambda: history.check_month(history.months))


check(History(months=60, clients=30, booking_days=30), first_month=60)
check(History(months=120, clients=20), first_month=int(os.environ.get("FROM_MONTH", 2)))
