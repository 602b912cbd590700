# Reviews

## 2027-01-09, at b04e9e5: no bug found

All of this was tried on the built program, with Postgres.

- **Money.** 150 random histories mixed overlapping and deleted closures, fee changes, moved ends, deleted bookings, late receipts, withdrawals and visits. After each of 982 statements, the client's total matched a separate day-by-day model, which took each visit's empty days from its reply.
- **Odd input.** Dates in 2000 and 9999, huge ids, odd names, misspelled fields, paging, and moving `TIME_ZONE` a day west.
- **Strangers and repeats.** The reading routes with no token, a bad one, another client's and each employee's. Undoing another worker's visit. Keys that were repeated, reused and raced.
- **Callers at once.** Racing visits, bookings, last copies and statements, and two month ends while eight workers recorded visits. Killing the server around month end left all of its statements or none, and a retry billed nothing twice.
- **Size.** A visit of 1,000 pockets with 20 editions each took under a second. With one client holding 12,000 pockets for three years, the report took 7 s, and a statement that corrected every line took 8 s.

### For the owner to decide

The ticket, README.md or NOTES.md allows each of these, but each could hurt someone. Days are counted from today. Unless it says otherwise, there's one booking from day -100, for 100 copies at 30 cents a day, which was filled on that day, and there's plenty of stock.

1. **The estimate has the public taking copies from a closed rack, so open days are over-credited.** A pocket that loses 5 a day is refilled on -90, closed from -90 through -22, and found empty today. It's taken to have run out during the closure, so all 21 days since it reopened are credited: 630 cents. At 5 for each open day, only one was empty: 30 cents. Should the estimate skip closed days?
2. **A closure drags the rate down, so racks are under-packed and reprints are late.** The same pocket is closed from -90 through -31, and found still full on -30. Its rate falls from 5 a day to 0.71. Today's list packs 25 copies where 100 are needed, and the reprint date is seven years off, where 1,850 copies would last about one. If its only measured gap was closed, its rate is 0: nothing is packed for it, and the forecast is `lasts` with 100 copies in stock. Should rates skip closed days?
3. **A pocket that nobody visits again earns no credit.** It loses 5 a day and was left with 50 on -90. The client is charged all 3,000 cents through yesterday, though its rate says that it has been empty for 80 days. The credit only comes if a worker counts it.
4. **One stray copy cancels a whole credit.** A pocket that was never filled has earned 3,000 cents. A visit today finds 1 copy, and the credit is 0.
5. **A miscount can make stock.** With nothing ever received or delivered, a visit on -90 finds 500 and returns them. The stock is then 500, and the pocket earns 2,700 cents for brochures that the network never had.
6. **A slip in a withdrawal's date can't be undone, and cancels credits.** A pocket that was never filled has earned 3,000 cents. Its edition is withdrawn as of 2017, years before any copy came. That's accepted, and the credit is 0 for good.
7. **A slip in a first statement's `from` can't be undone.** Once it's issued from -10, the 90 booked days before that can never be billed, and nothing warns of them.
8. **A pocket with only a withdrawn edition is charged in full, and what leaves it counts as taken.** The edition is withdrawn on -99, a new one is in stock, and a visit on -50 finds 40. The report has 60 taken and no credit. SPEC.md says that "copies thrown away or withdrawn never count as taken", which the program reads as copies that a worker pulls out.
9. **A one-day lapse gets past the check on renewals.** The booking ends on -52, and the same brochure is booked in that pocket from -50. The new booking is credited all 1,500 cents, though the old one's copies are there. If a worker then lists the 60 that remain under the new booking, the old one shows 100 taken, where the public took 40.
10. **One bundle earns credit for every empty pocket.** With 25 copies in stock and ten pockets that were never filled, all 1,000 days are credited: 30,000 cents.
11. **A report's `empty_days` counts closed days** (NOTES.md's open question). A pocket that's emptied for an 80-day closure and refilled as it reopens shows 80 empty days and no credit, and the report doesn't say why.
