# Brochures in the Racks

An HTTP service on Postgres that follows advertisers' brochures into hotel and station racks. From route workers' counts it estimates how fast each pocket empties and how many days it stood empty. It builds packing lists for the next round, and shows each advertiser the copies taken by location, a reprint date and their credit. It bills them in statements that never change, and carries corrections forward. NOTES.md has the open questions and the finer rules.

## Running it

    stet build
    export ADMIN_TOKEN=$(openssl rand -hex 16)
    kit/bin/with-database tmp/main &

That uses a development database, so Postgres 14 or later has to be installed. To use your own, set `DATABASE_URL` and run `tmp/main`. It listens on `HOST` and `PORT` (127.0.0.1:8080), and answers to the names in `HOSTS`. Set `TIME_ZONE`, as in `Europe/Lisbon`, unless the network's days are UTC's.

Once it's listening:

    api() { curl -s "127.0.0.1:8080$1" -H "Authorization: Bearer $ADMIN_TOKEN" ${2:+--json "$2"}; echo; }
    api /clients '{"name": "City Zoo"}'
    api /brochures '{"client_id": 1, "title": "Zoo map"}'
    api /brochures/1/editions '{"name": "Spring", "bundle_size": 25}'
    api /editions/1/receipts '{"day": "2026-05-01", "copies": 2000}'
    api /routes '{"name": "Coast"}'
    api /racks '{"route_id": 1, "location": "Grand Hotel"}'
    api /bookings '{"brochure_id": 1, "rack_id": 1, "pocket": 1, "capacity": 100, "daily_fee_cents": 30, "starts_on": "2026-05-01"}'
    api /racks/1/visits '{"day": "2026-05-01", "pockets": [{"booking_id": 1, "editions": [{"edition_id": 1, "found": 0, "added": 100}]}]}'
    api /racks/1/visits '{"day": "2026-05-11", "pockets": [{"booking_id": 1, "editions": [{"edition_id": 1, "found": 50, "thrown_away": 10}]}]}'
    api /racks/1/visits '{"day": "2026-05-25", "pockets": [{"booking_id": 1, "editions": [{"edition_id": 1, "found": 0, "added": 100}]}]}'
    api /clients/1/report
    api /packing-lists

The public took five a day, so the 40 copies left on May 11 lasted eight days. The report shows 90 copies taken, six empty days and a credit of 180 cents.

## Billing a month, and correcting it

A client's first statement says where billing begins. Look at the draft, and then issue it:

    api '/clients/1/draft-statement?from=2026-05-01&through=2026-05-31'
    api /clients/1/statements '{"from": "2026-05-01", "through": "2026-05-31"}'

It has one line, with 31 booked days for 930 cents and six credited days for 180, so its total is 750. Then it turns out that the fee should have been 20 cents from May 22. Record that, and close June for every client:

    api /bookings/1/fees '{"from": "2026-05-22", "daily_fee_cents": 20}'
    api /statements '{"through": "2026-06-30"}'
    api /clients/1/statements/2

Statement 1 stays as it was. Statement 2 has June's line for 600 cents, and a correction for May, in which ten days cost less and three of those earn less credit:

    {"corrects": 1, "booking_id": 1, "title": "Zoo map", "location": "Grand Hotel", "pocket": 1,
     "booked_days": 0, "fee_cents": -100, "credited_days": 0, "credit_cents": -30}

So its total is 530. Month end's reply lists what it `issued`, and `needs_first` has the clients who still need a first statement.

## Closing a rack

The hotel turns out to have been shut for the last ten days of June, and all of July:

    api /racks/1/closures '{"from": "2026-06-21", "through": "2026-07-31"}'
    api /clients/1/statements '{"through": "2026-07-31"}'

Statement 3 has no line for July, and takes back ten days and 200 cents of June's. A closed day isn't charged for any booking in the rack, and so it earns no credit either, in a statement or a report. Deleting the closure would bill those days again. A rack that's closed on a round's day adds nothing to the packing lists.

Bookings keep their dates, fees and pockets, and a visit can still be recorded on a closed day. Rates, empty days and needs go by open days. So adding or deleting a closure changes the estimates for visits that are already recorded, and the next statement corrects for that too. What workers recorded, and the copies taken, never change.

## Routes

Every route but `/healthz` takes a bearer token. An account's `role` is `manager`, `warehouse`, `route_worker` or `advertiser`, and `ADMIN_TOKEN` is the token of account 1, a manager's. To end that one, change the setting and restart. A manager may use every route. A `?` marks a field that may be left out, and a `day` is today by default.

| Who | Route | Body or query |
|-|-|-|
| Manager | `GET`, `POST /accounts` | `name`, `role`, and an advertiser's `client_id` |
| | `POST`, `DELETE /accounts/:id/token` | Issues a new token, or revokes it. Account 1 gets a 409 |
| | `POST /clients`, `POST /routes` | `name` |
| | `POST /brochures` | `client_id`, `title`, `reprint_lead_days?` (21) |
| | `POST /racks`, `PUT /racks/:id` | `route_id`, `location` |
| | `POST /racks/:id/closures` | `from`, `through`. Both are included, and may be past or future |
| | `DELETE /closures/:id` | Takes one back |
| | `POST /bookings` | `brochure_id`, `rack_id`, `pocket`, `capacity`, `daily_fee_cents`, `starts_on`, `ends_on?` |
| | `PUT /bookings/:id/end` | `ends_on` |
| | `POST /bookings/:id/fees` | `from`, `daily_fee_cents` |
| | `PUT /bookings/:id/capacity` | `capacity`, which applies at once |
| | `DELETE /bookings/:id` | |
| | `POST /clients/:id/statements` | `through`, and `from?`, which a first statement needs. Both are included |
| | `GET /clients/:id/draft-statement` | The same, and it saves nothing |
| | `POST /statements` | `through`. Month end, for every client |
| Warehouse | `POST /brochures/:id/editions` | `name`, `bundle_size` |
| | `POST /editions/:id/receipts`, `/editions/:id/write-offs` | `copies`, `day?` |
| | `POST /editions/:id/withdrawal` | `day?` |
| | `DELETE /editions/:id/withdrawal` | Takes it back, as if it had never been recorded |
| Route worker | `POST /racks/:id/visits` | `day?`, and `pockets`, each with `booking_id` and `editions`. Each edition has `edition_id`, `found`, `thrown_away?`, `returned?` (to stock) and `added?` |
| | `DELETE /visits/:id` | Undoes a mistake |
| Any employee | `GET /packing-lists` | `day?`, `route_id?` |
| | `GET /racks/:id/pockets` | What each pocket was left with, its rate and its need |
| | `GET /routes`, `/racks`, `/racks/:id/visits`, `/visits/:id` | `/racks` takes `route_id?` |
| Advertiser | `GET /clients/:id/report` | `from?`, `to?`, both included |
| | `GET /clients/:id/bookings` | Each has its `daily_fee_cents` as booked, and its `fee_changes` by date |
| | `GET /clients/:id/statements`, `/clients/:id/statements/:number` | The list is oldest first, and leaves out `lines` and `corrections` |
| Anyone signed in | `GET /clients`, `/brochures`, `/brochures/:id/editions`, `/editions/:id/stock` | An advertiser sees only their own |
| | `GET /racks/:id/closures` | By id. An advertiser needs a booking in the rack |

A list has `items`, and a `next` to pass as `after` if there are more. A write that's sent again with the same `Idempotency-Key` header within a day is done once, apart from issuing a token. If its reply was over 1 MiB, as a statement of some 6,000 lines is, the repeat gets 409 `already_done`.

To renew a booking, move its end, and change its fee or capacity if need be. Its pocket then keeps its copies and its rate. A second booking of the same brochure in that pocket, with no day between, gets 409 `renewal`. A booking after a lapse still starts empty and with no rate, so it earns credit until a worker fills it, even if the last one's copies are still there.

When a pocket changes hands, count the old booking and fill the new one in the same visit. If an earlier visit that day left the old copies there, adding the new ones gets 409 `copies_left`, which names the visit to undo and record again.

## How it estimates

- **Copies taken** are those left at one visit, less those found at the next.
- **A gap's days** are those between two visits on which the rack was open, and its empty days are the last of them. A gap with no open day has no empty days and doesn't count toward a rate, though its missing copies count as taken.
- **A pocket's rate** is the copies taken over its last six measured gaps between visits, divided by the days on which it had stock. Empty days are left out, and so is a gap whose empty days came from the rate alone, so neither drags it down.
- **A pocket that's found empty** ran out when its rate says it would. With no rate, it ran out halfway. If the rate is too slow to explain it, the estimate slides from the day of the visit toward halfway.
- **A pocket that runs out in two gaps running** is empty for at least a third of the second, rounded down. If that raises the estimate, the gap counts toward the rate, with its other days as stocked. This is a guess, which can be too high or too low: a pocket that's always found empty never shows its true rate. Each visit that comes while it still has copies brings the rate closer.
- **A worker who finds more than was left** is believed, so a miscount or a stray copy can change credits and stock. One copy found in a pocket that was left empty cancels that gap's whole credit. Stray copies of one edition hide what was taken of another. Returning them adds stock that was never received, which can be packed and can earn credits. Undo the visit to correct it.
- **A pocket's need** is what will fill it, if it has lost copies at its rate on each open day since its last count.
- **The credit** is that day's fee for each empty, booked day on which the rack was open, and that ended with a whole bundle of the brochure in stock and not withdrawn.
- **The reprint date** is the day on which the stock will no longer fill the booked pockets, less the brochure's lead time. It starts from today's needs, and takes every day from then on to be open. If none of its current or future bookings has a rate, the average of its ended bookings' rates is used.
- **The `forecast`** in a report's `stock` is `runs_out` when there's a date. It's `unknown` when there's no date, some booking hasn't ended, and none of the brochure's bookings has a rate. Otherwise it's `lasts`.

## What's proved, checked and tested

- **Proved** means that a calculation follows the rule whenever it gives an answer, for the records that it's given. No proof covers SQL or a whole route. So for every rule below, loading the right records, saving the answer and putting it in a reply are only tested.
- **Checked** means that Postgres refuses any commit that would break the rule, whichever route or program makes it. These rules are in src/database.stet.

A *count* is what one visit recorded for one booking, and a *gap* is the open days between two of its counts.

**Removed copies aren't taken**
- Proved: The copies taken are those left last time less those found, and never below zero. Copies thrown away or returned are neither taken nor left behind. What's left of each edition adds up to what's left in the pocket. A count is refused if it leaves out an edition that was left in the pocket.
- Checked: A count is the sum of its editions' figures. It comes after the booking's last count, and its copies taken are what that one left less what's found. Nothing in a count but its estimate can be edited, and only the last can be deleted.
- Only tested: That another booking's copies in the same pocket have to be counted too, that a second visit in a day can't add copies on top of them, and adding up a report.

**Empty days**

What's proved is that the estimate follows these rules. Nobody knows when a pocket really ran out.
- Proved: A pocket that's found with copies had no empty days. One that was left empty and found empty was empty for the whole gap, and one that was left with copies never was, unless the gap has no days.
- Proved: If its rate explains an empty pocket, it ran out just when the rate says. Otherwise it was empty for at most half of the gap.
- Proved: If it ran out in the previous gap too, its empty days are that estimate or a third of the gap, rounded down, whichever is more. If the third is more, the gap counts toward the rate.
- Proved: Finding a pocket empty never records a slower rate for that gap than the pocket already had.
- Proved: Given a rack's closed days, the number of open days between two dates is right. A gap with none has no empty days and gives no rate.
- Proved: A saved estimate reads back with the same number of empty days, which are the last open ones before the visit. No closed day is among a booking's empty days in a report.
- Checked: A pocket that's found with copies had no empty days.
- Only tested: How many days were empty when there's no rate, or it's too slow to explain an empty pocket. Whether the previous gap ran out, and averaging the gaps into a rate. That a visit's estimate is given its gap's open days, and working a rack's estimates out again when its closures change.

**Credits**
- Proved: A day earns a credit exactly when it's over, it was booked, the rack was open, the pocket counts as empty, and the day ended with a whole bundle in stock that wasn't withdrawn.
- Proved: It earns that day's fee, once. That's the fee of the latest change on or before the day, or else the fee as booked. A booking's credit is never more than its fees.
- Only tested: The totals over several bookings, and that a withdrawal which is taken back leaves no trace in what's owed.

**Statements cover each day once**
- Proved: A statement runs from the day after the last one through the day that's asked for, which is before today. Its dates are refused exactly when NOTES.md says.
- Checked: A client's statements are numbered from 1 with none missing, and each starts the day after the last.
- Only tested: Which error a refusal gets, including when requests race. Which clients month end bills, and that it bills all of them or none.

**Statements add up**
- Proved: A booking's fee for a period is the sum of the fees for its booked days on which the rack was open. Its credit is worked out as above, and is no more than that fee.
- Proved: Given what's due for some bookings, their lines and corrections are exactly the differences from what earlier statements said. There's one for each period and booking that differs. With those statements, they total just what's due.
- Checked: A statement's total is the fees less the credits of its lines and corrections.
- Only tested: That what's due takes in every booking and every earlier period, and so that a late record gets its correction. Finding a period's gaps and closures, and putting the bookings' lines together in order. That a statement's credit matches the report's, the titles and locations, and that a draft is the same as what's issued.

**Closed days aren't charged**
- Proved: No closed day is in a booking's `booked_days`, fee or credit, and every other booked day that's over is charged. For the same empty spells, closing more days never raises what's owed for a period. A closure can also shorten those spells, and so take back credit.
- Checked: A closure doesn't end before it starts.
- Only tested: Finding a rack's closed days from its closures. That the next statement takes back a day that was billed before it was closed, that what's owed is the same whether a closure came before or after the visits, that a deleted closure leaves no trace in it, and that a booking with no open day has no line.

**An issued statement never changes**
- Checked: It and its lines can't be updated or deleted, and no line can be added to it.
- Only tested: That it reads back as it was issued.

**Bookings**
- Checked: A pocket has at most one booking on any day, and a booking has at most one count a day. A booking's start never moves.
- Only tested: That a second booking of the same brochure and pocket is refused if there's no day between. That changing a fee or a capacity leaves the copies taken, the empty days and the rate alone.

**Packing lists**
- Proved: A list has only whole bundles and no withdrawn edition, and the routes together get no more than is in stock. No route goes short while a bundle is left. What a route gets beyond its need is less than its largest bundle.
- Proved: Each edition is used up before the next is started. Sharing out too few bundles leaves each route within one bundle of its exact share.
- Proved: A pocket's need is just what will fill it, given its usable copies, its rate and a number of days.
- Only tested: That those days are the open ones since its last count. Which pockets and copies count toward a route's need, and that a closed rack's don't. That the oldest edition comes first, that every edition is shared out that way, and gathering the items and shortages into lists.

**Stock**
- Proved: The calculation allows a change to an edition's stock exactly when the stock stays at zero or more, on that day and every later one.
- Checked: No edition is below zero on any day. Each day's copies delivered and returned are exactly those of the saved visits.
- Only tested: That a refusal is a 409, and that a receipt which is sent again under its key counts once.

**The reprint date and the forecast**
- Proved: Given what each pocket will use, the stock runs out on the first day that its whole, unwithdrawn bundles won't fill the pockets. There's no date if that's over ten years off. The reprint date is the lead time before it, or today if that has passed.
- Proved: For this date, rates are rounded up. A pocket with no rate gets the average of the current and future bookings' rates, or else of the ended ones'. If no booking has a rate, only each pocket's next filling counts.
- Proved: The forecast is `runs_out` exactly when there's a date. With no date, it's `unknown` exactly when some booking hasn't ended and none has a rate.
- Only tested: Working out what each pocket will use from its booking: whether it's current or future, its days, its first filling and its rate.

**Advertisers see only their own, and change nothing**
- Only tested: Every route is tried as another advertiser. An advertiser's replies stay the same, byte for byte, when a client who shares their rack has different stock, fees and counts.

Ids are given out in order, so the gaps in an advertiser's own show how many clients, brochures, editions, racks, closures and bookings others have.

These tests cover what lies between the proofs:
- src/history.tests records drawn histories, with late receipts, write-offs, withdrawals that are made and taken back, new bookings, moved ends, changed fees and capacities, undone visits, and closures that are added and deleted. The server has to accept just the steps that a day-by-day model does, and agree with it on the stock, each visit's empty days, reports for parts of the period, packing lists, reprint dates and forecasts. A second test there also deletes bookings, renames racks and issues statements in between. Each statement has to be the model's, and a client's together have to come to the fees less the report's credit.
- src/closures.tests gives three pockets the same drawn counts. One's closures come first, one's come late or are deleted, and the third has the closed days cut out of its calendar. Their empty days, rates, needs, reprint dates and bills have to be the same.
- src/upgrades.tests adds and deletes closures on counts that earlier releases saved.
- src/renewals.tests gives two pockets the same drawn visits, and renews one of them at random. Their copies taken, empty days and rates have to stay the same.
- src/removals.tests has a worker forget editions and bookings at random, and come twice in a day, as pockets change hands. The reports have to show just what the public took.
- src/database.tests tries to break each of the database's rules above, by plain SQL.
- src/access.tests sends generated requests to every route, including any that's added later, and fails on a 500. A request that broke one of the rules across rows would get one.
- test/network.py runs the built program against a simulated public, and holds the reports and statements to what really happened, apart from the third of a gap that's guessed when a pocket keeps running out.
- test/billing.py bills small networks with 26 years of visits, statements and bookings, by each route, while workers record visits. slow/long_history.py does that for the histories below.
- slow/three_years.py closes three years of months for 12,000 pockets, and then corrects every line, and closes every rack for three winters and takes that back. The scripts in slow/ take minutes, so `stet test` doesn't run them, and each one's top says how to.

With 800 racks, 12,000 pockets and three years of visits, the packing lists took half a second. A client's report took about 35 ms for each brochure with 40 pockets, so a second for 30 of them. With 800 racks and eight workers at once, it records about 50 visits of 15 pockets a second. The database's rules take about a third of that time.

Month end checks every earlier statement again, so it slows as they pile up. The largest histories tried both had those pockets, visited every 14 days and billed every 30:

| History | Month end |
|-|-|
| Ten years, with one booking in each pocket and 20 clients: 3.1 million counts and 1.4 million statement lines | 10 to 15 s |
| Five years, with a new booking in each pocket every 30 days and 30 clients: 732,000 bookings | 25 to 55 s |

Eight workers' visits all succeeded while those ran. After three years with 100 clients it took 2.5 s, and 8 s when it had to correct every line.

Saving a very large number of corrections can still get visits a 503, because Postgres keeps their locks until that's done, up to its `max_pred_locks_per_transaction`. With eight workers, 144,000 lines were saved with no failure, and 432,000 weren't. So run a month end that corrects years of every booking when nobody is recording visits.

Adding or deleting a closure took a tenth of a second for a rack of 15 pockets with ten years of visits, and 4 s for one of 1,000.
