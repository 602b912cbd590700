# Reviews

## 2027-01-09, at b04e9e5: no bug found

All of this was tried on the built program, with Postgres.

- **Money.** 150 random histories mixed overlapping and deleted closures, fee changes, moved ends, deleted bookings, late receipts, withdrawals and visits. After each of 982 statements, the client's total matched a separate day-by-day model, which took each visit's empty days from its reply.
- **Odd input.** Dates in 2000 and 9999, huge ids, odd names, misspelled fields, paging, and moving `TIME_ZONE` a day west.
- **Strangers and repeats.** The reading routes with no token, a bad one, another client's and each employee's. Undoing another worker's visit. Keys that were repeated, reused and raced.
- **Callers at once.** Racing visits, bookings, last copies and statements, and two month ends while eight workers recorded visits. Killing the server around month end left all of its statements or none, and a retry billed nothing twice.
- **Size.** A visit of 1,000 pockets with 20 editions each took under a second. With one client holding 12,000 pockets for three years, the report took 7 s, and a statement that corrected every line took 8 s.

### For the owner to decide

The ticket, README.md or NOTES.md allows each of these, but each could hurt someone. Days are counted from today. Unless it says otherwise, there's one booking from day -100, for 100 copies at 30 cents a day, which was filled on that day, and there's plenty of stock.

1. **The estimate has the public taking copies from a closed rack, so open days are over-credited.** A pocket that loses 5 a day is refilled on -90, closed from -90 through -22, and found empty today. It's taken to have run out during the closure, so all 21 days since it reopened are credited: 630 cents. At 5 for each open day, only one was empty: 30 cents. Should the estimate skip closed days?
2. **A closure drags the rate down, so racks are under-packed and reprints are late.** The same pocket is closed from -90 through -31, and found still full on -30. Its rate falls from 5 a day to 0.71. Today's list packs 25 copies where 100 are needed, and the reprint date is seven years off, where 1,850 copies would last about one. If its only measured gap was closed, its rate is 0: nothing is packed for it, and the forecast is `lasts` with 100 copies in stock. Should rates skip closed days?
3. **A pocket that nobody visits again earns no credit.** It loses 5 a day and was left with 50 on -90. The client is charged all 3,000 cents through yesterday, though its rate says that it has been empty for 80 days. The credit only comes if a worker counts it.
4. **One stray copy cancels a whole credit.** A pocket that was never filled has earned 3,000 cents. A visit today finds 1 copy, and the credit is 0.
5. **A miscount can make stock.** With nothing ever received or delivered, a visit on -90 finds 500 and returns them. The stock is then 500, and the pocket earns 2,700 cents for brochures that the network never had.
6. **A slip in a withdrawal's date can't be undone, and cancels credits.** A pocket that was never filled has earned 3,000 cents. Its edition is withdrawn as of 2017, years before any copy came. That's accepted, and the credit is 0 for good.
7. **A slip in a first statement's `from` can't be undone.** Once it's issued from -10, the 90 booked days before that can never be billed, and nothing warns of them.
8. **A pocket with only a withdrawn edition is charged in full, and what leaves it counts as taken.** The edition is withdrawn on -99, a new one is in stock, and a visit on -50 finds 40. The report has 60 taken and no credit. SPEC.md says that "copies thrown away or withdrawn never count as taken", which the program reads as copies that a worker pulls out.
9. **A one-day lapse gets past the check on renewals.** The booking ends on -52, and the same brochure is booked in that pocket from -50. The new booking is credited all 1,500 cents, though the old one's copies are there. If a worker then lists the 60 that remain under the new booking, the old one shows 100 taken, where the public took 40.
10. **One bundle earns credit for every empty pocket.** With 25 copies in stock and ten pockets that were never filled, all 1,000 days are credited: 30,000 cents.
11. **A report's `empty_days` counts closed days** (NOTES.md's open question). A pocket that's emptied for an 80-day closure and refilled as it reopens shows 80 empty days and no credit, and the report doesn't say why.

## 2027-01-09, at a205680: one bug

This looked where the review above didn't. All of it was tried on the built program, with Postgres, on four cores.

### Bug: month end fails with 503 once a network has years of history

**Input.** Either of these, with nothing else running:
- In a copy of slow/three_years.py, set `MONTHS` to 120, and run it with `CLIENTS=20`. That's the README's 12,000 pockets, over ten years.
- Five years of those pockets, sold 30 days at a time to 30 clients, which makes 732,000 bookings. Each rack is visited every 14 days, and each client has 59 statements of 30 days. Then `POST /statements` for month 60. As in that script, the bookings and visits were saved by SQL, and the statements were issued through the routes.

**The right answer** is 200, with every client's next statement. The records are valid, and README.md sets no limit on history: it only says that month end "slows as they pile up". The route is allowed ten minutes, and one of those clients' statements takes a second when it's issued alone.

**What it did.** It answered 503 `it can't be done now` within 17 s, and issued nothing.
- In the second case, all 11 tries failed, so retrying doesn't help. The manager has to bill each client separately, and the reply doesn't say so.
- In the first, the script stopped at month 118. On a similar database with ten editions of each brochure, 28 of the 55 tries for months 95 to 121 failed. So where it starts varies from run to run.
- The log says "the transaction was idle for too long between statements, and was rolled back".
- Other callers suffer too. While eight workers recorded visits during the last three of the 11 tries, 12 of their 1,594 visits got 503, two of them with that same line in the log.

No money was wrong, and nothing was lost. Month end passed for each of the three-year networks under **Size**, below.

### What else was tried

- **Estimates, packing and reprints.** 200 random networks had 17,058 counts, with several editions, withdrawals, closures, undone visits and pockets that changed hands. Each visit's reply, rack view, packing list, report and reprint date agreed with a separate model.
- **Upgrading.** A database from the first release (0451b5b) was opened by two copies of this one at once. Its report was the same, it could be billed, and its stored admin token had stopped working.
- **Callers at once.** 200 workers delivered the same editions together. Across two copies of the server, an undo raced a later visit and a write-off, a visit raced deleting its booking, a moved end raced a renewal, and month end raced a statement and a closure.
- **A failing database.** Its connections were cut at random, and 400 receipts that were retried under their keys each counted once. Without a key, 6 of 114 receipts that got 503 had been saved, so a retry needs one.
- **Odd input.** Other ways to write numbers and dates, repeated fields, two accounts with one key, paging the stock and visits, and `TIME_ZONE` a day east or misspelled.
- **Size.** Three years of 12,000 pockets with weekly visits and statements, with bookings of 30 or 60 days, and with every rack closed two days a week and monthly fee changes. Also one brochure in every pocket, 27 years of daily stock, and one client with 3,000 brochures, whose report took up to 16 s.

### For the owner to decide

These go on from the list above, with the same booking unless it says otherwise.

12. **One busy day can set a rate for good.** A visit on -99 finds 10 and refills the pocket, so its rate is 90 a day. Seven visits, 14 days apart, then find it empty. Each gap is credited 12 days, which makes 2,520 cents, and the rate stays at 90. If the public really took 8 a day, 210 cents were due. The rate can't fall until a visit finds copies.
13. **Copies that are pulled out as a pocket changes hands can count as taken.** The booking ends on -51, and a visit on -50 finds 60 and leaves them. Later that day they're thrown away and the next client's go in, but the first booking can't be counted again. The next visit has to count it, and finds none. The report has 100 taken, where the public took 40. The only remedy is to undo the first visit and record it again, and nothing prompts that.
14. **A late last count cancels a credit.** The booking ends on -71. If it's found empty on -70, it earns 450 cents. If nobody counts it until today, it earns nothing, since it's taken to have run out after it ended.
15. **The forecast can say `lasts` while today's list is short.** One bundle of 100 is in stock. Two routes each have a pocket that needs 10 and loses one a day, and is booked for ten more days. The first route gets the bundle and the second is 10 short, but the client has no reprint date. The forecast counts copies, and lists count bundles.
16. **A short bundle can go to a pocket that's nearly full.** With one bundle of 25 left, a route that needs 1 copy gets it, and a newer one whose pocket is empty gets nothing and goes on earning credit. Nor do older racks always come first: four routes that each need one of two bundles get 1, 0, 1 and 0.
17. **An end can be moved back past deliveries, with no warning.** The pocket was refilled on -50 and -1, and its end is set to -91. That's accepted, so 90 days of display aren't billed. Another client can then be booked there from -90, and is credited 2,700 cents.
18. **A mistaken fee change can't be removed.** One from -20 is put right by setting that day's fee back to 30. A later cut to 10 from -50 then stops at -20, so the fees through yesterday are 2,400 cents where 2,000 were meant.
