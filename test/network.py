#!/usr/bin/env python3
"""Runs the built program for a network of 200 racks, with eight workers recording at once.

It plays the public a day at a time, so it knows what was really taken and which days were really
empty, and holds the reports and statements to that. The one exception is the rule that a pocket
which runs out twice running is empty for at least a third of the gap. RACKS and ROUNDS make the
network larger.
"""
import os, random
from datetime import date, datetime, timedelta, timezone

from service import add, call, in_parallel, running_server, timed

RACKS, ROUNDS = int(os.environ.get("RACKS", 200)), int(os.environ.get("ROUNDS", 4))
POCKETS, BROCHURES, CLIENTS, ROUTES = 15, 40, 10, 8
CAPACITY, BUNDLE, FEE, PRINT_RUN = 100, 25, 30, 5_000_000


class Pocket:
    def __init__(self, number, brochure, per_day):
        self.number, self.brochure, self.per_day = number, brochure, per_day
        self.copies = self.taken = self.thrown_away = self.delivered = self.empty_days = 0
        self.ran_out = False

    def pass_days(self, days):
        left, empty_days = self.copies, 0
        for _ in range(days):
            empty_days += self.copies == 0
            taken = min(self.per_day, self.copies)
            self.copies -= taken
            self.taken += taken
        had_run_out, self.ran_out = self.ran_out, left > 0 and self.copies == 0
        self.empty_days += max(empty_days, days // 3 if had_run_out and self.ran_out else 0)

    def refill(self, edition):
        found, thrown_away = self.copies, min(self.copies, 2)
        added = CAPACITY - found + thrown_away
        self.copies = CAPACITY
        self.thrown_away += thrown_away
        self.delivered += added
        line = dict(edition_id=edition, found=found, thrown_away=thrown_away, added=added)
        return dict(booking_id=self.booking, editions=[line])


def check_network():
    # No pocket runs out in the first, short gap, so every rate is known before it's needed.
    gaps = [0, 3] + [14] * (ROUNDS - 2)
    day = datetime.now(timezone.utc).date() - timedelta(sum(gaps) + 7)
    start, chance = str(day), random.Random(1)

    clients = [add("/clients", name=f"Client {n}") for n in range(CLIENTS)]
    routes = [add("/routes", name=f"Route {n}") for n in range(ROUTES)]
    edition_of = {}
    for n in range(BROCHURES):
        brochure = add("/brochures", client_id=clients[n % CLIENTS], title=f"Brochure {n}")
        edition = add(f"/brochures/{brochure}/editions", name="First", bundle_size=BUNDLE)
        call("POST", f"/editions/{edition}/receipts", dict(day=start, copies=PRINT_RUN))
        edition_of[brochure] = edition

    racks = {}
    for n in range(RACKS):
        rack = add("/racks", route_id=routes[n % ROUTES], location=f"Hotel {n}")
        shown = chance.sample(list(edition_of), POCKETS)
        racks[rack] = [Pocket(at + 1, each, chance.randint(0, 20)) for at, each in enumerate(shown)]
    pockets = [pocket for rack in racks.values() for pocket in rack]

    def book(rack):
        for pocket in racks[rack]:
            pocket.booking = add(
                "/bookings", brochure_id=pocket.brochure, rack_id=rack, pocket=pocket.number,
                capacity=CAPACITY, daily_fee_cents=FEE, starts_on=start)

    def visit(rack):
        counts = [pocket.refill(edition_of[pocket.brochure]) for pocket in racks[rack]]
        call("POST", f"/racks/{rack}/visits", dict(day=str(day), pockets=counts))

    timed(f"{len(pockets)} bookings", lambda: in_parallel(book, racks))
    for gap in gaps:
        for pocket in pockets:
            pocket.pass_days(gap)
        day += timedelta(gap)
        timed(f"{RACKS} visits", lambda: in_parallel(visit, racks))

    for brochure, edition in edition_of.items():
        delivered = sum(pocket.delivered for pocket in pockets if pocket.brochure == brochure)
        latest = call("GET", f"/editions/{edition}/stock")["items"][0]
        assert latest["in_stock"] == PRINT_RUN - delivered, (edition, latest)

    reports = timed(
        f"{CLIENTS} reports", lambda: [call("GET", f"/clients/{id}/report") for id in clients])
    reported = {
        (place["rack_id"], brochure["brochure_id"]): place["figures"]
        for report in reports for brochure in report["brochures"] for place in brochure["locations"]
    }
    assert len(reported) == len(pockets)
    for rack in racks:
        for pocket in racks[rack]:
            assert reported[rack, pocket.brochure] == dict(
                taken=pocket.taken, thrown_away=pocket.thrown_away, returned=0,
                empty_days=pocket.empty_days, credited_days=pocket.empty_days,
                credit_cents=pocket.empty_days * FEE), vars(pocket)

    for client in clients:
        call("POST", f"/clients/{client}/statements", {"from": start, "through": start})
    last = str(day - timedelta(1))
    closed = timed("month end", lambda: call("POST", "/statements", dict(through=last)))
    assert [each["client_id"] for each in closed["issued"]] == clients
    billed = {pocket.booking: [] for pocket in pockets}
    for client in clients:
        for number in (1, 2):
            statement = call("GET", f"/clients/{client}/statements/{number}")
            assert statement["corrections"] == []
            for line in statement["lines"]:
                billed[line["booking_id"]].append(line["fee_cents"] - line["credit_cents"])
    for pocket in pockets:
        assert sum(billed[pocket.booking]) == (sum(gaps) - pocket.empty_days) * FEE, vars(pocket)

    lists = timed("packing lists", lambda: call("GET", f"/packing-lists?day={day + timedelta(14)}"))
    needs = {}
    for n, rack in enumerate(racks.values()):
        for pocket in rack:
            key = (routes[n % ROUTES], pocket.brochure)
            needs[key] = needs.get(key, 0) + min(pocket.per_day * 14, CAPACITY)
    packed = {
        (route["route_id"], item["brochure_id"]): item["copies"]
        for route in lists["routes"] for item in route["items"]
    }
    for key, need in needs.items():
        copies = packed.get(key, 0)
        assert copies % BUNDLE == 0 and need <= copies < need + BUNDLE, (key, need, copies)


def check_largest_visit():
    """Every number is at its limit, and the dates are as far apart as they can be."""
    start, most, fee = "2000-01-01", 100_000, 100_000_000
    client, route = add("/clients", name="Largest"), add("/routes", name="Largest")
    rack = add("/racks", route_id=route, location="Airport")
    brochure = add("/brochures", client_id=client, title="Largest")
    editions = [add(f"/brochures/{brochure}/editions", name=str(n), bundle_size=1) for n in range(20)]
    for edition in editions * 2:
        call("POST", f"/editions/{edition}/receipts", dict(day=start, copies=100_000_000))
    bookings = [
        add("/bookings", brochure_id=brochure, rack_id=rack, pocket=n + 1, capacity=most,
            daily_fee_cents=fee, starts_on=start, ends_on="9999-12-31")
        for n in range(1000)
    ]

    def visit(day, **counts):
        lines = [dict(edition_id=edition, **counts) for edition in editions]
        pockets = [dict(booking_id=booking, editions=lines) for booking in bookings]
        return timed("the largest visit", lambda: add(f"/racks/{rack}/visits", day=day, pockets=pockets))

    visit(start, found=most, thrown_away=most // 2, returned=most // 2, added=most)
    visit("2000-01-02", found=0, added=most)
    last = visit("2025-01-02", found=0, added=0)
    report = timed("its report", lambda: call("GET", f"/clients/{client}/report?to=2025-01-01"))
    assert report["total"]["taken"] == 1000 * 20 * most
    assert report["total"]["credit_cents"] == 1000 * 9131 * fee
    assert len(timed("showing it", lambda: call("GET", f"/visits/{last}"))["pockets"]) == 1000
    shut = {"from": "2000-01-02", "through": "2000-12-31"}
    closure = timed("closing its rack", lambda: add(f"/racks/{rack}/closures", **shut))
    assert {each["empty_days"] for each in call("GET", f"/visits/{last}")["pockets"]} == {9131 - 365}
    timed("taking that back", lambda: call("DELETE", f"/closures/{closure}"))
    statements = f"/clients/{client}/statements"
    period = {"from": start, "through": "2025-01-01"}
    first = timed("its statement", lambda: call("POST", statements, period))
    assert first["total_cents"] == 1000 * 2 * fee
    assert {(line["booked_days"], line["credit_cents"]) for line in first["lines"]} == {(9133, 9131 * fee)}
    timed("undoing it", lambda: call("DELETE", f"/visits/{last}"))
    second = timed("correcting it", lambda: call("POST", statements, dict(through="2025-01-02")))
    assert first["total_cents"] + second["total_cents"] == 1000 * 9134 * fee
    assert len(call("GET", f"/racks/{rack}/pockets")["pockets"]) == 1000
    lists = call("GET", f"/packing-lists?day=9999-12-31&route_id={route}")
    # Each edition has enough left to fill half of the pockets.
    assert [item["bundles"] for item in lists["routes"][0]["items"]] == [500 * most] * 2


def check_most_fees():
    """A pocket that's never filled has had a new fee on each day since the earliest."""
    first, today = date(2000, 1, 1), datetime.now(timezone.utc).date()
    fees = {str(first + timedelta(n)): 100_000_000 - n for n in range((today - first).days)}
    client, route = add("/clients", name="Fees"), add("/routes", name="Fees")
    brochure = add("/brochures", client_id=client, title="Fees")
    edition = add(f"/brochures/{brochure}/editions", name="First", bundle_size=1)
    call("POST", f"/editions/{edition}/receipts", dict(day=str(first), copies=1))
    booking = add(
        "/bookings", brochure_id=brochure, rack_id=add("/racks", route_id=route, location="Pier"),
        pocket=1, capacity=1, daily_fee_cents=0, starts_on=str(first))

    def set_fee(day):
        call("POST", f"/bookings/{booking}/fees", {"from": day, "daily_fee_cents": fees[day]})

    timed(f"{len(fees)} fee changes", lambda: in_parallel(set_fee, fees))
    call("PUT", f"/bookings/{booking}/capacity", dict(capacity=100_000))
    report = timed("their report", lambda: call("GET", f"/clients/{client}/report?to={max(fees)}"))
    assert report["total"]["credit_cents"] == sum(fees.values())
    [listed] = timed("their list", lambda: call("GET", f"/clients/{client}/bookings"))["items"]
    assert [tuple(change.values()) for change in listed["fee_changes"]] == list(fees.items())
    assert listed["capacity"] == 100_000
    period = {"from": str(first), "through": max(fees)}
    statement = timed("their statement", lambda: call("POST", f"/clients/{client}/statements", period))
    [line] = statement["lines"]
    assert line["fee_cents"] == line["credit_cents"] == sum(fees.values())
    call("DELETE", f"/bookings/{booking}")


def check_most_closures():
    """A full rack has been closed on every other day since the earliest, and then always."""
    first, today, fee = date(2000, 1, 1), datetime.now(timezone.utc).date(), 100_000_000
    days = [str(first + timedelta(n)) for n in range((today - first).days)]
    client, route = add("/clients", name="Closures"), add("/routes", name="Closures")
    rack = add("/racks", route_id=route, location="Ski Lodge")
    brochure = add("/brochures", client_id=client, title="Closures")
    edition = add(f"/brochures/{brochure}/editions", name="First", bundle_size=1)
    call("POST", f"/editions/{edition}/receipts", dict(day=days[0], copies=1000))
    for n in range(1000):
        add("/bookings", brochure_id=brochure, rack_id=rack, pocket=n + 1, capacity=1,
            daily_fee_cents=fee, starts_on=days[0])

    def close(spans):
        def send(span):
            return call("POST", f"/racks/{rack}/closures", {"from": span[0], "through": span[1]})

        return timed(f"{len(spans)} closures", lambda: in_parallel(send, spans))

    def check(open_days, bundles):
        period = f"from={days[0]}&through={days[-1]}"
        draft = timed("their draft", lambda: call("GET", f"/clients/{client}/draft-statement?{period}"))
        figures = [(line["booked_days"], line["fee_cents"], line["credit_cents"]) for line in draft["lines"]]
        assert figures == ([(open_days, open_days * fee, open_days * fee)] * 1000 if open_days else [])
        report = timed("their report", lambda: call("GET", f"/clients/{client}/report?to={days[-1]}"))
        assert report["total"]["credit_cents"] == 1000 * open_days * fee
        lists = timed("their list", lambda: call("GET", f"/packing-lists?day=9999-12-31&route_id={route}"))
        assert [item["bundles"] for item in lists["routes"][0]["items"]] == bundles

    close([(day, day) for day in days[::2]])
    check(len(days) // 2, [1000])
    always = close([(days[0], "9999-12-31")] * 1000)
    check(0, [])
    in_parallel(lambda closure: call("DELETE", f"/closures/{closure['id']}"), always)
    check(len(days) // 2, [1000])
    assert len(call("GET", f"/racks/{rack}/closures?limit=200")["items"]) == 200


with running_server():
    check_network()
    check_largest_visit()
    check_most_fees()
    check_most_closures()
