# Brochures in the Racks

An HTTP service on Postgres that follows advertisers' brochures into hotel and station racks. From route workers' counts it estimates how fast each pocket empties and how many days it stood empty. It builds packing lists for the next round, and shows each advertiser the copies taken by location, a reprint date and their credit. It bills them in statements that never change, and carries corrections forward. NOTES.md has the open questions and the finer rules.

## Running it

    stet build
    export ADMIN_TOKEN=$(openssl rand -hex 16)
    kit/bin/with-database tmp/main &

That uses a development database, so Postgres 14 or later has to be installed. To use your own, set `DATABASE_URL` and run `tmp/main`. It listens on `HOST` and `PORT` (127.0.0.1:8080), and answers to the names in `HOSTS`. Set `TIME_ZONE`, as in `Europe/Lisbon`, unless the network's days are UTC's.

Once it's listening:

    api() { curl -s "127.0.0.1:8080$1" -H "Authorization: Bearer $ADMIN_TOKEN" ${2:+--json "$2"}; echo; }
    api /clients '{"name": "City Zoo"}'
    api /brochures '{"client_id": 1, "title": "Zoo map"}'
    api /brochures/1/editions '{"name": "Spring", "bundle_size": 25}'
    api /editions/1/receipts '{"day": "2026-05-01", "copies": 2000}'
    api /routes '{"name": "Coast"}'
    api /racks '{"route_id": 1, "location": "Grand Hotel"}'
    api /bookings '{"brochure_id": 1, "rack_id": 1, "pocket": 1, "capacity": 100, "daily_fee_cents": 30, "starts_on": "2026-05-01"}'
    api /racks/1/visits '{"day": "2026-05-01", "pockets": [{"booking_id": 1, "editions": [{"edition_id": 1, "found": 0, "added": 100}]}]}'
    api /racks/1/visits '{"day": "2026-05-11", "pockets": [{"booking_id": 1, "editions": [{"edition_id": 1, "found": 50, "thrown_away": 10}]}]}'
    api /racks/1/visits '{"day": "2026-05-25", "pockets": [{"booking_id": 1, "editions": [{"edition_id": 1, "found": 0, "added": 100}]}]}'
    api /clients/1/report
    api /packing-lists

The public took five a day, so the 40 copies left on May 11 lasted eight days. The report shows 90 copies taken, six empty days and a credit of 180 cents.

## Billing a month, and correcting it

A client's first statement says where billing begins. Look at the draft, and then issue it:

    api '/clients/1/draft-statement?from=2026-05-01&through=2026-05-31'
    api /clients/1/statements '{"from": "2026-05-01", "through": "2026-05-31"}'

It has one line, with 31 booked days for 930 cents and six credited days for 180, so its total is 750. Then it turns out that the fee should have been 20 cents from May 22. Record that, and close June for every client:

    api /bookings/1/fees '{"from": "2026-05-22", "daily_fee_cents": 20}'
    api /statements '{"through": "2026-06-30"}'
    api /clients/1/statements/2

Statement 1 stays as it was. Statement 2 has June's line for 600 cents, and a correction for May, in which ten days cost less and three of those earn less credit:

    {"corrects": 1, "booking_id": 1, "title": "Zoo map", "location": "Grand Hotel", "pocket": 1,
     "booked_days": 0, "fee_cents": -100, "credited_days": 0, "credit_cents": -30}

So its total is 530. Month end's reply lists what it `issued`, and `needs_first` has the clients who still need a first statement.

## Closing a rack

The hotel turns out to have been shut for the last ten days of June, and all of July:

    api /racks/1/closures '{"from": "2026-06-21", "through": "2026-07-31"}'
    api /clients/1/statements '{"through": "2026-07-31"}'

Statement 3 has no line for July, and takes back ten days and 200 cents of June's. A closed day isn't charged for any booking in the rack, and so it earns no credit either, in a statement or a report. Deleting the closure would bill those days again. A rack that's closed on a round's day adds nothing to the packing lists.

Bookings keep their dates, fees and pockets, and a visit can still be recorded on a closed day. Copies taken, empty days, rates, the rack view and the reprint date take no account of closures.

## Routes

Every route but `/healthz` takes a bearer token. An account's `role` is `manager`, `warehouse`, `route_worker` or `advertiser`, and `ADMIN_TOKEN` is the token of account 1, a manager's. To end that one, change the setting and restart. A manager may use every route. A `?` marks a field that may be left out, and a `day` is today by default.

| Who | Route | Body or query |
|-|-|-|
| Manager | `GET`, `POST /accounts` | `name`, `role`, and an advertiser's `client_id` |
| | `POST`, `DELETE /accounts/:id/token` | Issues a new token, or revokes it. Account 1 gets a 409 |
| | `POST /clients`, `POST /routes` | `name` |
| | `POST /brochures` | `client_id`, `title`, `reprint_lead_days?` (21) |
| | `POST /racks`, `PUT /racks/:id` | `route_id`, `location` |
| | `POST /racks/:id/closures` | `from`, `through`. Both are included, and may be past or future |
| | `DELETE /closures/:id` | Takes one back |
| | `POST /bookings` | `brochure_id`, `rack_id`, `pocket`, `capacity`, `daily_fee_cents`, `starts_on`, `ends_on?` |
| | `PUT /bookings/:id/end` | `ends_on` |
| | `POST /bookings/:id/fees` | `from`, `daily_fee_cents` |
| | `PUT /bookings/:id/capacity` | `capacity`, which applies at once |
| | `DELETE /bookings/:id` | |
| | `POST /clients/:id/statements` | `through`, and `from?`, which a first statement needs. Both are included |
| | `GET /clients/:id/draft-statement` | The same, and it saves nothing |
| | `POST /statements` | `through`. Month end, for every client |
| Warehouse | `POST /brochures/:id/editions` | `name`, `bundle_size` |
| | `POST /editions/:id/receipts`, `/editions/:id/write-offs` | `copies`, `day?` |
| | `POST /editions/:id/withdrawal` | `day?` |
| Route worker | `POST /racks/:id/visits` | `day?`, and `pockets`, each with `booking_id` and `editions`. Each edition has `edition_id`, `found`, `thrown_away?`, `returned?` (to stock) and `added?` |
| | `DELETE /visits/:id` | Undoes a mistake |
| Any employee | `GET /packing-lists` | `day?`, `route_id?` |
| | `GET /racks/:id/pockets` | What each pocket was left with, its rate and its need |
| | `GET /routes`, `/racks`, `/racks/:id/visits`, `/visits/:id` | `/racks` takes `route_id?` |
| Advertiser | `GET /clients/:id/report` | `from?`, `to?`, both included |
| | `GET /clients/:id/bookings` | Each has its `daily_fee_cents` as booked, and its `fee_changes` by date |
| | `GET /clients/:id/statements`, `/clients/:id/statements/:number` | The list is oldest first, and leaves out `lines` and `corrections` |
| Anyone signed in | `GET /clients`, `/brochures`, `/brochures/:id/editions`, `/editions/:id/stock` | An advertiser sees only their own |
| | `GET /racks/:id/closures` | By id. An advertiser needs a booking in the rack |

A list has `items`, and a `next` to pass as `after` if there are more. A write that's sent again with the same `Idempotency-Key` header within a day is done once, apart from issuing a token. If its reply was over 1 MiB, as a statement of some 6,000 lines is, the repeat gets 409 `already_done`.

To renew a booking, move its end, and change its fee or capacity if need be. Its pocket then keeps its copies and its rate. A second booking of the same brochure in that pocket, with no day between, gets 409 `renewal`. A booking after a lapse still starts empty and with no rate, so it earns credit until a worker fills it, even if the last one's copies are still there.

## How it estimates

- **Copies taken** are those left at one visit, less those found at the next.
- **A pocket's rate** is the copies taken over its last six measured gaps between visits, divided by the days on which it had stock. Empty days are left out, and so is a gap whose empty days came from the rate alone, so neither drags it down.
- **A pocket that's found empty** ran out when its rate says it would. With no rate, it ran out halfway. If the rate is too slow to explain it, the estimate slides from the day of the visit toward halfway.
- **A pocket that runs out in two gaps running** is empty for at least a third of the second, rounded down. If that raises the estimate, the gap counts toward the rate, with its other days as stocked. This is a guess, which can be too high or too low: a pocket that's always found empty never shows its true rate. Each visit that comes while it still has copies brings the rate closer.
- **A worker who finds more than was left** is believed, so a miscount or a stray copy can change credits and stock. One copy found in a pocket that was left empty cancels that gap's whole credit. Stray copies of one edition hide what was taken of another. Returning them adds stock that was never received, which can be packed and can earn credits. Undo the visit to correct it.
- **The credit** is that day's fee for each empty, booked day on which the rack was open, and that ended with a whole bundle of the brochure in stock and not withdrawn.
- **The reprint date** is the day on which the stock will no longer fill the booked pockets, less the brochure's lead time. If none of its current or future bookings has a rate, the average of its ended bookings' rates is used.
- **The `forecast`** in a report's `stock` is `runs_out` when there's a date. It's `unknown` when there's no date, some booking hasn't ended, and none of the brochure's bookings has a rate. Otherwise it's `lasts`.

## What's proved, checked and tested

- **Proved** is about the calculations, for every call that returns. No proof covers a SQL statement or a whole route, so loading a calculation's inputs and putting its answer in a reply is only tested.
- **Checked** means that Postgres refuses any commit that would break the rule, whichever route or program makes it. These are the constraints and rules in src/database.stet.

| Rule | Proved | Checked at each commit | Only tested |
|-|-|-|-|
| Removed copies aren't taken | A count's copies taken are what was left less what was found, and never below zero. Copies thrown away or returned are neither taken nor left behind. What's left of the editions adds up to what's left in the pocket. A count that leaves out an edition which its booking holds doesn't pass its check | A count is the sum of its editions' lines. A new one comes after the booking's last, and takes what that one left less what's found. A count can't be edited, and only the last can be deleted | Finding which editions a booking holds, that another booking's copies in the same pocket have to be counted, and adding up a report |
| Empty days | A pocket found with copies has none, and one left and found empty has all. One whose rate explains it is estimated to have run out just when that says, and otherwise at most half of the days are empty. If it ran out in the previous gap too, it has that estimate or a third of the days, whichever is more, and a gap whose estimate was raised is measured. A pocket that was left with copies is never empty for a whole gap. A gap that ended empty is never measured as slower than the pocket's rate | A pocket found with copies has none | Finding whether the previous gap ran out, averaging the gaps into a rate, and the slide toward halfway |
| Credits | Given a pocket's counts, its fees, its rack's closed days and the stock's history, a day earns the fee that held on it, once, exactly if it's over, was booked, wasn't closed, stood empty, and ended with a whole bundle that wasn't withdrawn. That's the fee of the latest change on or before that day, or else as booked. The credit is never more than the fees for the booked days that weren't closed | | Saving and loading the fees, loading the counts and the history for a period, and the totals |
| A statement's days | Given where the last one ended, the next covers exactly the days from there through the one that's asked for, all before today. It's refused exactly when NOTES.md says | A client's statements are numbered from 1 with no gaps, and each starts the day after the last | Which refusal it gets, including when requests race. Which clients month end bills, and that it bills all of them or none |
| Statements add up | Given a pocket's records, its fee for a period is the sum of the fees that held on its booked days that weren't closed, and its credit is the report's and no more than that fee. Given what's due and what's been stated, the lines and corrections are exactly the differences that aren't zero, one for each period and booking, in order. With the earlier ones, they total just what's due | A statement's total is the fees less the credits of its lines and corrections | Loading the records and what's been stated, going through every booking and period, the titles and locations, and that a draft is the same as what's issued |
| Closed days aren't charged | Given a rack's closed days, none of them is in a booking's `booked_days`, fee or credit, and every other booked day that's over is charged. Closing more days never raises what's owed for a period. A day that was billed before it closed is taken back, as in the row above | A closure doesn't end before it starts | Finding a rack's closed days from its closures, that a deleted one leaves no trace in what's owed, and that a booking with no open day has no line |
| An issued statement never changes | | It and its lines can't be updated or deleted, and no line can be added to it | That it reads back as it was issued |
| A booking's start never moves | | An update that moves it is refused | |
| Renewals | | | That a second booking with no day between is refused, and that changing a fee or a capacity leaves the copies taken, the empty days and the rate alone |
| Packing lists | A list's items are whole bundles, of no withdrawn edition, and the routes together get no more than is in stock. None goes short while a bundle is left, and what one gets beyond its need is less than its largest bundle. Older editions are used up first. Sharing out an edition whose bundles are too few leaves each route within one of its exact share. Given a pocket's usable copies and rate, its need is just what will fill it | | Which pockets and copies count toward a route's need, that a closed rack's don't, that each edition goes through that sharing, and gathering the items and shortages into lists |
| Stock | A change passes the handlers' check exactly when it leaves no day from its own on below zero | No edition is below zero on any day. Each day's copies delivered and returned are exactly those of the saved visits | That a refusal is a 409, and that a receipt which is sent again under its key counts once |
| One booking to a pocket, and one count to a day | | A second is refused | |
| The reprint date | Given what each pocket will use, the stock runs out on the first day that its whole, unwithdrawn bundles won't fill them, or not within ten years. The reprint date is the lead time before that, or today if that has passed. Rates are never rounded down. A pocket with no rate is like the average of the current and future ones, or else of the ended ones. If none has a rate, only the next filling counts | | Turning bookings into what each pocket will use |
| The forecast | Given a brochure's bookings and their rates, it's `runs_out` exactly when there's a date. With no date, it's `unknown` exactly when some booking hasn't ended and none has a rate | | Loading the bookings and their rates |
| Advertisers see only their own, and change nothing | | | Every route is tried as another advertiser. An advertiser's replies are the same, byte for byte, in scenes that differ in the stock, fees and counts of a client who shares their rack |

Ids are given out in order, so the gaps in an advertiser's own show how many clients, brochures, editions, racks, closures and bookings others have.

These tests cover what lies between the proofs:
- src/history.tests records drawn histories, with late receipts, write-offs, withdrawals, new bookings, moved ends, changed fees and capacities, undone visits, and closures that are added and deleted. The server has to accept just the steps that a day-by-day model does, and agree with it on the stock, reports for parts of the period, packing lists, reprint dates and forecasts. A second test there also deletes bookings, renames racks and issues statements in between. Each statement has to be the model's, and a client's together have to come to the fees less the report's credit.
- src/renewals.tests gives two pockets the same drawn visits, and renews one of them at random. Their copies taken, empty days and rates have to stay the same.
- src/removals.tests has a worker forget editions and bookings at random, as pockets change hands. The reports have to show just what the public took.
- src/database.tests tries to break each of the database's rules above, by plain SQL.
- src/access.tests sends generated requests to every route, including any that's added later, and fails on a 500. A request that broke one of the rules across rows would get one.
- test/network.py runs the built program against a simulated public, and holds the reports and statements to what really happened, apart from the third of a gap that's guessed when a pocket keeps running out.
- slow/three_years.py closes three years of months for 12,000 pockets, and then corrects every line, and closes every rack for three winters. It takes two minutes, so `stet test` doesn't run it, and its top says how to.

With 800 racks, 12,000 pockets and three years of visits, the packing lists took half a second. A client's report took about 35 ms for each brochure with 40 pockets, so a second for 30 of them. With 800 racks and eight workers at once, it records about 50 visits of 15 pockets a second. The database's rules take about a third of that time.

Month end checks every earlier statement again, so it slows as they pile up. For those pockets and 100 clients it took under a second at first, 1.3 s after three years, and 8 s when it had to correct every line. With 12,000 clients it took 7 s. With 100 again, taking back three winters for every rack took 4 s.
