#!/usr/bin/env python3
"""Closes three years of months for 12,000 pockets, and then corrects every one of them.
Last, it closes every rack for three winters that have been billed.

Every pocket is found empty at each fortnightly visit, which is the most that month end has to read.
CLIENTS and BROCHURES share the pockets out. Run it on an empty database, after `stet build`:

    DATA=$(mktemp -d) PROGRAM=$PWD/tmp/main PORT=8099 kit/bin/with-database slow/three_years.py
"""
import os, subprocess, sys, threading
from concurrent.futures import ThreadPoolExecutor
from datetime import datetime, timedelta, timezone

sys.path.insert(0, os.path.join(os.path.dirname(os.path.abspath(__file__)), "..", "test"))
from service import call, in_parallel, local, running_server, timed

CLIENTS, BROCHURES = int(os.environ.get("CLIENTS", 100)), int(os.environ.get("BROCHURES", 300))
RACKS, POCKETS, MONTHS, DAYS, FEE = 800, 12_000, 36, 30, 30
VISITS, EMPTY_DAYS = (MONTHS + 4) * DAYS // 14 + 2, 4
WINTERS = [(1, 3), (13, 15), (25, 27)]  # The first and last month of each.
START = datetime.now(timezone.utc).date() - timedelta(VISITS * 14)


def sql(text):
    psql = ["psql", "-qAt", "-v", "ON_ERROR_STOP=1", os.environ["DATABASE_URL"], "-c", text]
    return subprocess.run(psql, check=True, stdout=subprocess.PIPE, text=True).stdout.strip()


def fill_database():
    """The routes would take 20 minutes to record these visits, so they're saved unchecked."""
    tables = ["edition", "stock_day", "pocket_count", "edition_count"]
    sql("".join(f"alter table {table} disable trigger user;" for table in tables))
    sql(f"""
        insert into client (name) select 'Client ' || n from generate_series(1, {CLIENTS}) n;
        insert into brochure (client_id, title, reprint_lead_days)
        select n % {CLIENTS} + 1, 'Brochure ' || n, 21 from generate_series(1, {BROCHURES}) n;
        insert into edition (brochure_id, name, bundle_size)
        select id, 'First', 25 from brochure order by id;
        insert into route (name) values ('Coast');
        insert into rack (route_id, location)
        select 1, 'Hotel ' || n from generate_series(1, {RACKS}) n;
        insert into booking (brochure_id, rack_id, pocket, capacity, daily_fee_cents, starts_on)
        select n % {BROCHURES} + 1, n / 15 + 1, n % 15 + 1, 100, {FEE}, '{START}'
        from generate_series(0, {POCKETS - 1}) n;
        insert into visit (rack_id, day, account_id)
        select id, '{START}'::date + 14 * n, 1 from generate_series(0, {VISITS - 1}) n, rack
        order by n, id;
        insert into pocket_count
        select booking.id, day, visit.id, 0, 0, 0, 100, 100, later * 100, later * {EMPTY_DAYS},
          nullif(later * {14 - EMPTY_DAYS}, 0)
        from visit join booking using (rack_id), lateral (select (day > '{START}')::int later) gap
        order by visit.id;
        insert into edition_count
        select booking_id, day, brochure_id, 0, 0, 0, 100
        from pocket_count join booking on booking.id = booking_id;
        insert into stock_day
        select edition_id, day, sum(added) + 25, 0, sum(added), 0 from edition_count group by 1, 2
        """)
    sql("".join(f"alter table {table} enable trigger user;" for table in tables))
    sql("set client_min_messages = error; analyze")


def last_day(month):
    return str(START + timedelta(month * DAYS - 1))


def stocked_days(first_month, last_month):
    days = range((first_month - 1) * DAYS, last_month * DAYS)
    return sum(day % 14 < 14 - EMPTY_DAYS for day in days)


def close(month, what):
    local.connection.close()  # It may have been idle, and opens again when it's next used.
    closed = timed(what, lambda: call("POST", "/statements", dict(through=last_day(month))))
    assert [each["client_id"] for each in closed["issued"]] == list(range(1, CLIENTS + 1))
    assert {each["number"] for each in closed["issued"]} == {month}
    return sum(each["total_cents"] for each in closed["issued"])


def while_workers_record(work):
    """Eight workers keep recording and undoing today's visits, which no statement covers."""
    is_done = threading.Event()

    def record(rack):
        bookings = [(n + 1, n % BROCHURES + 1) for n in range((rack - 1) * 15, rack * 15)]
        pockets = [
            dict(booking_id=booking, editions=[dict(edition_id=edition, found=9, returned=1)])
            for booking, edition in bookings
        ]
        while not is_done.wait(0.1):
            visit = call("POST", f"/racks/{rack}/visits", dict(pockets=pockets))
            call("DELETE", f"/visits/{visit['id']}")

    workers = ThreadPoolExecutor(1).submit(in_parallel, record, range(1, 9))
    try:
        return work()
    finally:
        is_done.set()
        workers.result()


def check_three_years():
    timed("filling the database", fill_database)
    first = {"from": str(START), "through": last_day(1)}
    in_parallel(lambda id: call("POST", f"/clients/{id}/statements", first), range(1, CLIENTS + 1))
    for month in range(2, MONTHS + 1):
        assert close(month, f"month {month}") == POCKETS * FEE * stocked_days(month, month)

    month = MONTHS + 1
    total = while_workers_record(lambda: close(month, "a month while workers record visits"))
    assert total == POCKETS * FEE * stocked_days(month, month)

    sql(f"insert into fee_change select id, starts_on, {FEE + 1} from booking")
    month += 1
    total = close(month, "a month that corrects every line")
    assert total == POCKETS * (FEE * stocked_days(month, month) + stocked_days(1, month))
    shown = timed("reading one of those", lambda: call("GET", f"/clients/1/statements/{month}"))
    assert len(shown["corrections"]) == (month - 1) * len(shown["lines"]) > 0

    month += 1
    assert close(month, "the month after") == POCKETS * (FEE + 1) * stocked_days(month, month)

    def close_rack(rack):
        for first, last in WINTERS:
            days = {"from": str(START + timedelta((first - 1) * DAYS)), "through": last_day(last)}
            call("POST", f"/racks/{rack}/closures", days)

    in_parallel(close_rack, range(1, RACKS + 1))
    month += 1
    total = close(month, "a month that takes back every rack's winters")
    closed = sum(stocked_days(first, last) for first, last in WINTERS)
    assert total == POCKETS * (FEE + 1) * (stocked_days(month, month) - closed)


with running_server():
    check_three_years()
