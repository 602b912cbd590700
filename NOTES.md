# Notes

## Open questions about the spec
- **When are brochures "available to deliver"?** We take it to be when the day ends with at least one whole bundle of an edition of that pocket's brochure that isn't withdrawn. Loose copies short of a bundle can't be packed, so they don't count, and nor do the client's other brochures. One bundle is enough to make every empty pocket of that brochure earn a credit.
- **What is an empty day worth?** We credit the booking's daily fee. The service works credits out from the records, and issues no invoices, so a late or undone record can change a past period's credit.
- **Is a pocket that holds only a withdrawn edition empty?** We say no. It earns no credit, and what the public takes from it counts as taken. The copies that a worker pulls out never do.

## Rules that must always hold
1. Copies that were thrown away or withdrawn are never counted as taken by the public.
2. I'm credited for an empty day only if I paid for that day and the network had my brochure to deliver. Each such day is credited, and only once.
3. A packing list has only whole bundles, never a withdrawn edition, and never more than is in stock.
4. The stock of an edition is never below zero on any day, and no visit is counted twice.
5. A pocket is never sold to two clients for the same day.
6. An advertiser sees only their own figures, and can't change anything.

## Other rules
