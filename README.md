# Brochures in the Racks

This is an HTTP service, on Postgres, for a network that's paid to keep advertisers' brochures in hotel and station racks. Route workers record what they find in each pocket of a rack. From that, the service estimates how fast the pocket empties and how many days it stood empty. It builds packing lists for the next round, and shows each client the copies taken, a reprint date and their credit for empty days. It bills them in statements that never change, so a late record is corrected in the next one.

NOTES.md has the rules that must always hold, and the finer ones that aren't here.

## From a visit to a statement

You need Stet, Postgres 14 or later, and curl 7.82 or later. In bash, this builds the service and starts it on a development database:

    stet build
    export ADMIN_TOKEN=$(openssl rand -hex 16)
    kit/bin/with-database tmp/main &
    until curl -s 127.0.0.1:8080/healthz; do sleep 1; done
    api() { curl -s "127.0.0.1:8080$1" -H "Authorization: Bearer $ADMIN_TOKEN" ${2:+--json "$2"}; echo; }

The ids below are those of an empty database. First add a client, put their brochure in stock, and book it into a pocket for 30 cents a day:

    api /clients '{"name": "City Zoo"}'
    api /brochures '{"client_id": 1, "title": "Zoo map"}'
    api /brochures/1/editions '{"name": "Spring", "bundle_size": 25}'
    api /editions/1/receipts '{"day": "2026-05-01", "copies": 2000}'
    api /routes '{"name": "Coast"}'
    api /racks '{"route_id": 1, "location": "Grand Hotel"}'
    api /bookings '{"brochure_id": 1, "rack_id": 1, "pocket": 1, "capacity": 100, "daily_fee_cents": 30, "starts_on": "2026-05-01"}'

A worker fills the pocket, later throws away ten damaged copies, and then finds it empty:

    api /racks/1/visits '{"day": "2026-05-01", "pockets": [{"booking_id": 1, "editions": [{"edition_id": 1, "found": 0, "added": 100}]}]}'
    api /racks/1/visits '{"day": "2026-05-11", "pockets": [{"booking_id": 1, "editions": [{"edition_id": 1, "found": 50, "thrown_away": 10}]}]}'
    api /racks/1/visits '{"day": "2026-05-25", "pockets": [{"booking_id": 1, "editions": [{"edition_id": 1, "found": 0, "added": 100}]}]}'
    api /clients/1/report
    api /packing-lists

The public took five a day, so the 40 copies left on May 11 lasted eight days. The report shows 90 copies taken, six empty days and a credit of 180 cents, and the packing list has four bundles.

A client's first statement says where billing begins. Look at the draft, and then issue it:

    api '/clients/1/draft-statement?from=2026-05-01&through=2026-05-31'
    api /clients/1/statements '{"from": "2026-05-01", "through": "2026-05-31"}'

It charges 930 cents for 31 days and credits 180, so its total is 750. Then it turns out that the fee should have been 20 cents from May 22, and that the hotel was shut for the last ten days of June. Record both, and run month end, which bills every client:

    api /bookings/1/fees '{"from": "2026-05-22", "daily_fee_cents": 20}'
    api /racks/1/closures '{"from": "2026-06-21", "through": "2026-06-30"}'
    api /statements '{"through": "2026-06-30"}'
    api /clients/1/statements/2

Statement 2 charges 400 cents for June's 20 open days. It also corrects May, whose fee falls by 100 cents and whose credit falls by 30, so its total is 330.

To use a database of your own, set `DATABASE_URL` and run `tmp/main`. It listens on `HOST` and `PORT` (127.0.0.1:8080), and answers to the names in `HOSTS`. Set `TIME_ZONE`, as in `Europe/Lisbon`, unless the network's days are UTC's.

## How it estimates

A *count* is what one visit recorded for one booking. A *gap* is the days between two of its counts on which the rack was open, and its empty days are the last of those.

- **The copies taken** are those left at one count, less those found at the next.
- **A pocket's rate** is the copies taken in its last six measured gaps, divided by their days with stock. A gap isn't measured if it began empty or has no open day, or if its empty days came from the rate alone.
- **A pocket that's found empty** ran out when its rate says it would. With no rate, it ran out halfway. If the rate is too slow to explain it, the estimate slides from the day of the visit toward halfway.
- **A pocket that runs out in two gaps running** is empty for at least a third of the second, rounded down. To run out is to be left with copies and found with none, even in a gap with no open day. If the third raises the estimate, the gap is measured, with its other days as stocked. This is a guess, since a pocket that's always found empty never shows its true rate.
- **A pocket's need** is what will fill it, if it has lost copies at its rate on each open day since its last count.
- **The credit** is that day's fee for each empty, booked day that ended with a whole bundle of the brochure in stock and not withdrawn.
- **The reprint date** is the day on which the stock will no longer fill the booked pockets, less the brochure's lead time. The report's `forecast` is `runs_out` when there's such a date. With no date, it's `unknown` if some booking hasn't ended and none of the brochure's bookings has a rate, and otherwise `lasts`.

## Routes

Every route but `/healthz` takes a bearer token. An account's `role` is `manager`, `warehouse`, `route_worker` or `advertiser`, and a manager may use every route. `ADMIN_TOKEN` is the token of account 1, a manager's, and you replace it by changing the setting and restarting. A `?` marks a field that may be left out, and a `day` is today by default.

| Who | Route | Body or query |
|-|-|-|
| Manager | `GET`, `POST /accounts` | `name`, `role`, and an advertiser's `client_id` |
| | `POST`, `DELETE /accounts/:id/token` | Issues a new token, or revokes it. Account 1 gets a 409 |
| | `POST /clients`, `POST /routes` | `name` |
| | `POST /brochures` | `client_id`, `title`, `reprint_lead_days?` (21) |
| | `POST /racks`, `PUT /racks/:id` | `route_id`, `location` |
| | `POST /racks/:id/closures` | `from`, `through`. Both are included, and may be past or future |
| | `DELETE /closures/:id` | Takes one back |
| | `POST /bookings` | `brochure_id`, `rack_id`, `pocket`, `capacity`, `daily_fee_cents`, `starts_on`, `ends_on?` |
| | `PUT /bookings/:id/end` | `ends_on` |
| | `POST /bookings/:id/fees` | `from`, `daily_fee_cents` |
| | `PUT /bookings/:id/capacity` | `capacity`, which applies at once |
| | `DELETE /bookings/:id` | |
| | `POST /clients/:id/statements` | `through`, and `from?`, which a first statement needs. Both are included |
| | `GET /clients/:id/draft-statement` | The same, and it saves nothing |
| | `POST /statements` | `through`. Month end. Its reply lists what it `issued`, and in `needs_first` the clients who need a first statement |
| Warehouse | `POST /brochures/:id/editions` | `name`, `bundle_size` |
| | `POST /editions/:id/receipts`, `/editions/:id/write-offs` | `copies`, `day?` |
| | `POST /editions/:id/withdrawal` | `day?` |
| | `DELETE /editions/:id/withdrawal` | Takes it back, as if it had never been recorded |
| Route worker | `POST /racks/:id/visits` | `day?`, and `pockets`, each with `booking_id` and `editions`. Each edition has `edition_id`, `found`, `thrown_away?`, `returned?` (to stock) and `added?` |
| | `DELETE /visits/:id` | Undoes a mistake |
| Any employee | `GET /packing-lists` | `day?`, `route_id?` |
| | `GET /racks/:id/pockets` | What each pocket was left with, its rate and its need |
| | `GET /routes`, `/racks`, `/racks/:id/visits`, `/visits/:id` | `/racks` takes `route_id?` |
| Advertiser | `GET /clients/:id/report` | `from?`, `to?`, both included |
| | `GET /clients/:id/bookings` | Each has its `daily_fee_cents` as booked, and its `fee_changes` by date |
| | `GET /clients/:id/statements`, `/clients/:id/statements/:number` | The list is oldest first, and leaves out `lines` and `corrections` |
| Anyone signed in | `GET /clients`, `/brochures`, `/brochures/:id/editions`, `/editions/:id/stock` | An advertiser sees only their own |
| | `GET /racks/:id/closures` | By id. An advertiser needs a booking in the rack |

A list has `items`, and a `next` to pass as `after` if there are more. A write that's sent again with the same `Idempotency-Key` header is done once, apart from issuing a token.

## What's proved, and what's only tested

*Proved* means that a calculation follows the rule whenever it gives an answer, for the records that it's given. No proof covers SQL or a whole route, so loading the right records, saving the answer and replying with it are always only tested. Where *Postgres checks* a rule, it refuses any commit that would break it, whichever program makes it.

**Copies taken**
- It's proved that the copies taken are those left less those found, and never below zero, and that removed copies are neither taken nor left behind. So is refusing a count that leaves out an edition that was left in the pocket.
- Postgres checks that a count is the sum of its editions and follows from the one before, that only its estimate is edited, and that only the last is deleted.
- The refusals when a pocket changes hands, and adding up a report, are only tested.

**Empty days**
- Nobody knows when a pocket really ran out, so the proofs are about following the rules above. It's proved that a pocket found with copies had no empty days, that one left empty and found empty was empty throughout, and that one left with copies was never empty throughout, unless the gap had no open day.
- It's proved that an empty pocket ran out just when its rate says, or else was empty for at most half of the gap, and that a second gap running gets that estimate or a third, whichever is more. It's also proved that finding it empty never measures a slower rate than it had.
- It's proved that open days are counted correctly, that a gap with none isn't measured, and that a saved estimate reads back with the same empty days.
- Postgres checks that a pocket found with copies had no empty days.
- The exact guess when the rate doesn't explain an empty pocket is only tested. So are averaging gaps into a rate, handing one count's result to the next, and estimating again when closures change.

**Fees and credits**
- It's proved that a booking is charged for just its booked, open days that are over, each at the fee that held on it. Such a day earns that fee back, once, exactly when it counts as empty and ended with a whole bundle in stock that wasn't withdrawn. So a booking's credit is never more than its fees, and no closed day is among its empty days in a report.
- It's proved that, for the same empty spells, closing more days never raises what's owed. A closure can also shorten those spells, and so take back credit.
- Finding a booking's closed days and empty spells, and totaling several bookings, are only tested. So is the rule that a late closure, or a deleted closure or withdrawal, leaves the same amount owed as if the records had been right from the start.

**Statements**
- It's proved that a statement runs from the day after the last one through a day before today, and that its dates are refused exactly when NOTES.md says. Given what's due, its lines and corrections are exactly the differences from what earlier statements said.
- Postgres checks that a client's statements follow each other with no number or day missing, that each adds up, and that none changes or disappears.
- It's only tested that what's due takes in every booking and earlier period, and that a statement matches its draft and the report. So are its titles and locations, which error a refusal gets, whom month end bills, and that it bills all of them or none.

**Bookings and stock**
- It's proved that a change to the stock is allowed exactly when it stays at zero or more, on that day and every later one.
- Postgres checks that too, and that deliveries and returns are those of the saved visits. It also checks that a pocket has at most one booking on any day, that a booking has at most one count a day and its start never moves, and that no closure ends before it starts.
- Refusing a renewal is only tested. So are counting a repeated receipt once, and that a new fee or capacity leaves the estimates alone.

**Packing lists**
- It's proved that the lists have only whole bundles, no withdrawn edition and no more than is in stock. No route goes short while a bundle is left, and what it gets beyond its need is less than its largest bundle. Each edition is used up before the next, and sharing out too few bundles leaves each route within one of its exact share. A pocket's need is proved for a given rate and number of days.
- Which pockets, copies and days count toward a need is only tested. So are packing the oldest edition first, sharing out every edition that way, and putting the lists together.

**The reprint date**
- Given what each pocket will use, the day that the stock runs out, the reprint date and the forecast are proved to follow their rules. So are rounding the rates and averaging them for a pocket that has none.
- Working out what a pocket will use from its booking is only tested.

**Privacy**
- It's only tested that advertisers see just their own figures and change nothing. Ids are given out in order, so an advertiser can tell how many clients, brochures, editions, racks, closures and bookings others have.

`stet prove` runs the proofs, and `stet test --scripts` runs the tests. The widest of those record random histories and compare the service's answers with a separate day-by-day model (src/history.tests), send generated requests to every route (src/access.tests), and run the built program against a simulated public (test/network.py).

## Limits and timings

- A visit has up to 1,000 pockets, with up to 20 editions in each and 100,000 copies in any one figure.
- No date may be before 2000, and there's no reprint date if the stock will last over ten years.
- An `Idempotency-Key` is remembered for a day. If the first reply was over 1 MiB, as a statement of some 6,000 lines is, a repeat gets 409 `already_done`.
- Visits can get a 503 while month end saves a very large number of corrections, because Postgres runs out of locks (`max_pred_locks_per_transaction`). With eight workers, 144,000 lines caused no failure, and 432,000 did. So correct years of every booking when nobody is recording visits.

These times are for 800 racks of 15 pockets, visited every 14 days and billed every 30. Month end checks every earlier statement again, so it slows as they pile up. Eight workers' visits all succeeded during its two longest runs.

| Job | Time |
|-|-|
| Recording visits, with eight workers at once | About 50 a second |
| The packing lists, after three years | Half a second |
| A report, after three years | 35 ms for each brochure of 40 pockets |
| Month end after three years, with 100 clients | About 3 s, or 10 s to correct every line |
| Month end after ten years, with 20 clients and 3.1 million counts | 10 to 15 s |
| Month end after five years of monthly bookings, with 30 clients and 732,000 bookings | 25 to 55 s |
| Adding or deleting a closure, after ten years | 0.1 s, or 4 s for a rack of 1,000 pockets |

The scripts in slow/ run those month ends. They take minutes, so `stet test` leaves them out, and the top of each says how to run it.
