"""Fills a database with years of records, for the scripts here and in slow/.

Every rack is visited each 14 days, found empty and filled. By README.md's rules a pocket then has
copies for the first seven days after each filling, which is what month end's totals are held to.
"""
import contextlib, os, subprocess, threading, time
from concurrent.futures import ThreadPoolExecutor
from dataclasses import dataclass
from datetime import datetime, timedelta, timezone

from service import call, in_parallel, running_server, timed

FEE, IN_RACK = 30, 15


def sql(text):
    psql = ["psql", "-qAt", "-v", "ON_ERROR_STOP=1", os.environ["DATABASE_URL"]]
    text = "set client_min_messages = error;" + text
    return subprocess.run(psql, input=text, check=True, stdout=subprocess.PIPE, text=True).stdout


def save_unchecked(tables, text):
    """The routes would take hours to record all of this."""
    sql("".join(f"alter table {table} disable trigger user;" for table in tables))
    sql(text)
    sql("".join(f"alter table {table} enable trigger user;" for table in tables) + "analyze")


@contextlib.contextmanager
def new_server():
    """Runs the program on an empty database, and leaves that empty for the next."""
    assert not sql("select tablename from pg_tables where schemaname = 'public'"), "the database isn't empty"
    with running_server():
        yield
    sql("drop schema public cascade; create schema public")


@dataclass
class History:
    """Days are counted from the first booking's. A pocket passes to the next brochure every
    `booking_days`, and each client has a statement for each month of `month_days`."""
    months: int
    clients: int
    racks: int = 800
    brochures: int = 300
    month_days: int = 30
    booking_days: int = 10_000

    def __post_init__(self):
        self.pockets = self.racks * IN_RACK
        self.rounds = self.months * self.month_days // 14 + 2
        self.start = datetime.now(timezone.utc).date() - timedelta(self.rounds * 14)

    def date(self, day):
        return str(self.start + timedelta(day))

    def days_of(self, first_month, last_month):
        return range((first_month - 1) * self.month_days, last_month * self.month_days)

    def last_day(self, month):
        return self.date(month * self.month_days - 1)

    def is_stocked(self, day):
        filled_on, booked_on = day - day % 14, day - day % self.booking_days
        return booked_on <= filled_on and day - filled_on < 7

    def stocked_days(self, first_month, last_month):
        return sum(map(self.is_stocked, self.days_of(first_month, last_month)))

    def fill(self):
        start, length, last = f"'{self.start}'::date", self.booking_days, (self.rounds - 1) * 14
        save_unchecked(["edition", "stock_day", "pocket_count", "edition_count"], f"""
            insert into client (name) select 'Client ' || n from generate_series(1, {self.clients}) n;
            insert into brochure (client_id, title, reprint_lead_days)
            select n % {self.clients} + 1, 'Brochure ' || n, 21
            from generate_series(1, {self.brochures}) n;
            insert into edition (brochure_id, name, bundle_size)
            select id, 'First', 25 from brochure order by id;
            insert into route (name) values ('Coast');
            insert into rack (route_id, location)
            select 1, 'Hotel ' || n from generate_series(1, {self.racks}) n;
            insert into booking
              (brochure_id, rack_id, pocket, capacity, daily_fee_cents, starts_on, ends_on)
            select (n + turn) % {self.brochures} + 1, n / {IN_RACK} + 1, n % {IN_RACK} + 1, 100, {FEE},
              {start} + turn * {length},
              case when turn < {last // length} then {start} + (turn + 1) * {length} - 1 end
            from generate_series(0, {last // length}) turn, generate_series(0, {self.pockets - 1}) n
            order by turn, n;
            insert into visit (rack_id, day, account_id)
            select id, {start} + n, 1 from generate_series(0, {last}, 14) n, rack order by n, id;

            -- A visit fills the booking of its day, and counts the one that it filled last time.
            with filled as (
              select n, n / {length} as turn, 100 as added from generate_series(0, {last}, 14) n
            ), counted as (
              select *, n - turn * {length} as age from (
                select * from filled union all
                select n + 14, turn, 0 from filled where n < {last} and (n + 14) / {length} > turn
              ) each_count
            )
            insert into pocket_count
            select booking.id, visit.day, visit.id, 0, 0, 0, added, added,
              case when age < 14 then 0 else 100 end, case when age < 14 then age else 7 end,
              case when age between 14 and 27 then 7 end
            from counted join visit on visit.day = {start} + n
            join booking on booking.rack_id = visit.rack_id and starts_on = {start} + turn * {length}
            order by visit.id, booking.id;
            insert into edition_count
            select booking_id, day, brochure_id, 0, 0, 0, added
            from pocket_count join booking on booking.id = booking_id;
            insert into stock_day
            select edition_id, day, sum(added), 0, sum(added), 0 from edition_count group by 1, 2;
            insert into stock_day select id, {start} - 1, 25, 0, 0, 0 from edition
            """)

    def bill_through(self, last_month):
        """Saves each client's statements up to that one."""
        figures = {}
        for day in self.days_of(1, last_month):
            key = (day // self.month_days + 1, day - day % self.booking_days)
            booked, empty = figures.get(key, (0, 0))
            figures[key] = (booked + 1, empty + (not self.is_stocked(day)))
        values = ", ".join(str(key + days) for key, days in figures.items())
        start, length = f"'{self.start}'::date", self.month_days
        save_unchecked(["statement", "statement_line"], f"""
            create temporary table line as
            select client_id, month as number, month as period, booking.id, title, location, pocket,
              booked, booked * {FEE} as fee, empty, empty * {FEE} as credit
            from (values {values}) figures (month, booked_on, booked, empty)
            join booking on starts_on = {start} + booked_on
            join brochure on brochure.id = brochure_id join rack on rack.id = rack_id;
            insert into statement
            select client.id, month, {start} + month * {length}, {start} + (month - 1) * {length},
              {start} + month * {length} - 1, count(line.id), coalesce(sum(fee - credit), 0)
            from client cross join generate_series(1, {last_month}) month
            left join line on client_id = client.id and number = month group by 1, 2;
            insert into statement_line select * from line order by number, client_id, id
            """)

    def close(self, month, what):
        """Runs month end, which has to bill every client, and returns the total."""
        closed = timed(what, lambda: call("POST", "/statements", dict(through=self.last_day(month))))
        assert [each["client_id"] for each in closed["issued"]] == list(range(1, self.clients + 1))
        assert {each["number"] for each in closed["issued"]} == {month}
        return sum(each["total_cents"] for each in closed["issued"])

    def check_month(self, month):
        total = self.close(month, f"month {month}")
        assert total == self.pockets * FEE * self.stocked_days(month, month)

    def while_workers_record(self, work):
        """Eight workers keep recording and undoing today's visits, which no statement covers."""
        is_done, waits = threading.Event(), []

        def record(rack):
            pockets = [
                dict(booking_id=pocket["booking_id"],
                     editions=[dict(edition_id=pocket["brochure_id"], found=9, returned=1)])
                for pocket in call("GET", f"/racks/{rack}/pockets")["pockets"]
            ]
            while not is_done.wait(0.1):
                began = time.monotonic()
                visit = call("POST", f"/racks/{rack}/visits", dict(pockets=pockets))
                waits.append(time.monotonic() - began)
                call("DELETE", f"/visits/{visit['id']}")

        workers = ThreadPoolExecutor(1).submit(in_parallel, record, range(1, 9))
        try:
            return work()
        finally:
            is_done.set()
            workers.result()
            print(f"  {len(waits)} visits, the slowest in {max(waits, default=0):.2f} s", flush=True)
