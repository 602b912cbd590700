# Notes

## Rules that must always hold
1. Copies that a worker throws away or pulls out, as when they're withdrawn, are never counted as taken by the public.
2. I'm credited for an empty day only if I paid for that day and the network had my brochure to deliver. Each such day earns the fee that held on that day, once.
3. A packing list has only whole bundles, never a withdrawn edition, and never more than is in stock.
4. The stock of an edition is never below zero on any day, and no visit is counted twice.
5. A pocket is never sold to two clients for the same day.
6. An advertiser sees only their own figures, and can't change anything.
7. Changing a fee or a capacity never changes the copies taken, the empty days or a rate.
8. I'm never told that stock will last for booked pockets when there's no rate to go on.
9. An issued statement never changes or disappears.
10. When a statement is issued, my statements add up to exactly the fees less the credits that the records then give for the days they cover. No day is billed or credited twice, or missed.
11. A booking's start never moves.
12. A day on which my rack was closed is never an empty day, and once my statements have caught up I'm neither charged nor credited for it. Closing it never changes what workers recorded or the copies taken.
13. What I owe is the same whether a closure was recorded before or after the visits. Once a closure or a withdrawal is deleted, I owe just what I would have if it had never been recorded.

## Other rules
**Days**
- A visit counts as happening at the start of its day. Today is never an empty day yet.
- No visit, receipt, write-off or withdrawal can be recorded for a future day.
- An edition is unavailable from the day it's withdrawn, unless that's taken back. It can then be withdrawn again. A visit on that same day may still add it, since the visit may have come first. A withdrawal may be dated before visits that added the edition, and then cancels the credits that its stock had earned since. A new edition doesn't withdraw the old one.

**Bookings**
- A booking includes its first and last days. It begins with an empty pocket and no rate, even if an earlier booking's copies are still there.
- A new booking gets 409 `renewal` if it directly follows or precedes one of the same brochure in the same pocket, with no day between. So does moving an end to the day before such a booking. Sending the end that a booking already has isn't a move. To renew a booking, move its end, and its pocket keeps its copies and its rate.
- A changed fee holds from its day, past or future, until the next change, so it can change a past period's credit. A second change for the same day replaces the first. A change can't be dated before the booking starts. One after its end is kept, in case the end moves.
- A booking can be deleted only until it has been counted. Its fee changes go with it.

**Closures**
- A day is closed if any of the rack's closures covers it, for every booking in the rack, including ones made later.
- A visit can be recorded on a closed day, and its missing copies count as taken even if its gap has no open day.
- Adding or deleting a closure estimates the rack's visits again. So it can raise or lower a past period's credit, on open days too.
- A rack whose closures were saved before estimates allowed for them keeps its estimates, less the closed days, until one is next added or deleted.
- An estimate that was made under older rules stands, and its gap can be the previous one. Today's rules replace it only for as long as a closure falls in its gap or changes the rate that it starts from.
- An advertiser may list all of a rack's closures if they have any booking in it, even one that has ended or hasn't begun.

**Visits**
- Any route worker may visit any rack, and may count just some of its pockets.
- A booking has at most one count a day, and they have to be recorded in date order, from its first day on. After its last day, copies can be counted and removed but not added.
- A count has to list each edition that was last left in the pocket, even if none was found. If another booking's copies were left there, as when a pocket changes hands, the visit has to count that booking too, unless it has a count on that day or later.
- A visit that adds copies to a pocket gets 409 `copies_left` if another booking's latest count, by a different visit that day, left copies there. It names the visit to undo and record again with both bookings. One visit that counts both may leave the old copies.
- A worker who finds more than was left is believed, without limit. Nothing counts as taken, no day counts as empty, and the rate doesn't change. So one stray copy cancels a gap's whole credit, strays of one edition hide what was taken of another, and returning them adds stock that was never received.
- A pocket may be filled past its capacity.
- A pocket that holds only a withdrawn edition isn't empty, and what the public takes from it counts as taken.
- A visit is refused if it delivers copies that weren't in stock, on its day or on a later one.
- A visit can be undone by its worker or a manager, if none of its bookings has been counted since and the copies that it returned haven't been used.

**Stock and packing**
- Stock includes what's in the vans. Loose copies of an edition are taken to be bundled again.
- A mistaken receipt is corrected by a write-off on the same day, and the other way round.
- A packing list fills each pocket that's booked on the round's day, unless its rack is closed that day. A route whose racks are all closed is listed with nothing on it, like one whose pockets are full. A pocket with no rate yet is expected to be empty once an open day has passed since its last count, and withdrawn copies in one are expected to be pulled out.
- The oldest edition is packed first. If stock is short, each route gets its part of an edition's bundles, in proportion to how many it needs and to within one, and the rounding favors routes with older racks.

**Reports**
- One bundle in stock earns the credit for all of a brochure's empty pockets. Loose copies don't count, and nor do the client's other brochures.
- A report is worked out from the records, whatever has been billed, so a late or undone record can change a past period's credit.
- Copies count in the period of the visit that counted them. Empty days count in the period in which they fell.
- A pocket that was left empty, or has never been filled, earns its credit day by day. One that was left with copies earns none until a visit finds it empty.
- The stock figures and the reprint date are as of today, whatever the period, and count only whole bundles that aren't withdrawn. The date starts from today's needs, and takes every day from then on to be open. A reprint that's overdue is dated today, and there's no date if the stock will outlast the bookings.
- For the reprint date, a pocket with no rate is taken to be like the average of the brochure's other current or future bookings. If none of those has a rate, it's like the average of the ended ones that do. Each rate, and the average, is rounded up to a thousandth of a copy a day.

**Statements**
- Days before a client's first statement were settled by hand, and are never billed or corrected. Each later one starts the day after the last, and they're numbered from 1. One with nothing on it can be issued.
- A missing first `from`, a `from` after `through`, or a `through` that's today or later gets 400, even if it's out of sequence too. Otherwise a later statement with any other `from`, or a `through` before its first day, gets 409 `out_of_sequence`.
- There's a line for each booking with a day in the period that isn't closed, even at no fee. Its `booked_days` and its fee are for every such day, stocked or not, and its credit is the report's.
- Billing a period doesn't stop anything in it from being recorded, changed, undone or deleted. The next statement has a correction for each earlier statement and booking whose four figures now differ from what's been stated, even if no money does.
- Titles and locations are as on the day of issue, and a new name alone is no correction. A deleted booking keeps those of its latest line or correction.
- Month end issues all of its statements or none. It skips a client whose statement would have no lines and no corrections, so that client's next one covers those days too. It never issues a first statement.
- Anything that's recorded while a statement is being worked out may be left for the next to correct.
