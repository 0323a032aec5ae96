# Reviews

## January 8, 2027, at f96e075

One bug, which needs a small-sale fee. None was found without such a fee.

All the cases are on that day. The *cheap coat* is the example coat with a site's fee of 20, On prices under set to 15, and Earlier offers, Flat fee and Postage cleared.

### The bug: she's told to turn down an offer, and ask for a price that leaves her less

**Input.** The cheap coat, listed at 16, with a small-sale fee of 1, gone by today, and a fallback of 12.50. The first offer is 14.

**The right answer** is to take it, and in any case not to counter for less. It leaves $13.00, which beats her fallback, and there's no day left to wait. A counter that leaves less loses money if the buyer agrees, and loses the sale if they don't. README.md names this as an exception, but no seller would want it, and SPEC.md doesn't call for it: it only forbids a higher offer turning accept into *decline*.

**What it did.** It said "Counter at $16", beside receipts of $13.00 for the offer and $12.80 for the counter, and wrote "I can't quite do $14". The reason doesn't say that the counter leaves less. The weekly summary says "$14 wouldn't be enough even on the last day", though the reason says that it leaves $0.50 more than not selling.

It also happens in these cases:

| Listed | Small-sale fee | Fallback | Gone by | Offer | It leaves | Advice | That leaves |
|-|-|-|-|-|-|-|-|
| 16 | 0 | 12.50 | today | 14 | $14.00 | Counter at $16 | $12.80 |
| 18 | 0 | 12.01 | February 28 | 14 | $14.00 | Counter at $17 | $13.60 |
| 15.03 | 2.95 | 12.02 | today | 14.99 | $12.04 | Counter at $15.03 | $12.02 |

With a fallback of 12.00, the second of those gets "Take it".

### For the owner to decide

README.md names each of these, and each could hurt a seller. With the ticket's $2.95, the dip behind the first four is only 4 cents deep. They matter where the set fee is well under the percentage.

1. **Her full price can be declined when it beats not selling.** This is README.md's open question. The cheap coat, listed at 14, with a fee of 1, gone by today and a fallback of 12.50, declines 14, which leaves $13.00. The reply says that $14 is "lower than I can go", and the summary that "No price up to the listed one is worth taking". Listed at 18, it likewise declines a buyer who agrees to her own counter of 14.
2. **Staying at her price can leave less than the offer.** Take the cheap coat, listed at 27, with a fee of 0, and record a counter of 15 to an offer of 13. Another offer of 13 leaves $13.00, and gets "Counter at $15", which leaves $12.00. The reason doesn't mention it.
3. **An offer that's worse than waiting can be taken.** With no rounds, that listing takes 15, which leaves $1.53 less than waiting. The reason does say so.
4. **Waiting can be misjudged.** Take the cheap coat with tags, a fee of 0, 0 days listed and a deadline of December 31. Listed at 15, waiting is cut down to $12.00, and an offer of 12 is taken. Listed at 14.99, it's $13.31, and 12 is countered. In the other direction, it was too hopeful by at most 17 cents, for the cheap coat listed at $15 to $44.
5. **The previous version changes a sale's receipt for good.** A small sale at $12 kept $9.05. After one edit to another item in the build from 37f140f, this version says $9.60, with no warning.
6. **Two tabs that save in the same millisecond lose a change.** That happened in all 10 tries. Taking turns lost nothing.
7. **Some steps can't be undone.** They walked away discards the rounds at one press. A removed item and its sale are out of reach once the page is reloaded.
8. **The listed price is taken to be fair.** The example coat, listed at 500, declines 45 and puts waiting at $230.69.

### What was tried, and held

All of this was on the built page, in Chromium.

- 450 random listings, most with a small-sale fee, and 26,000 offers, with up to two rounds recorded. A separate calculation checked the receipts, today's lowest price (for listings under $300), the counter's bounds, the fallback, the order of the advice, the ruler's labels, the reply's price and the reason's margin. No proved rule broke. The forecast wasn't checked afresh.
- A double click or tap on each button of a haggle, a sale and Add item, at four widths from 360 to 1440.
- Removing seven items and undoing them all, filing while the advice is stopped, a killed browser, and a saved closet that was cut short.
- Amounts of $0.01 and $100,000, 9,999 days listed, 5,000 earlier offers, a closet of 1,000 items, a date typed key by key, and names with markup, emoji and control characters.

## January 8, 2027, again, at 81b055b

No new bug was found. The code hasn't changed since the review above, so its bug and its eight points are still open. This one looked where that didn't: at the forecast, the passing of days, the browser and its storage. It used no working small-sale fee, except to try odd text in that fee's limit.

### For the owner to decide

Each of these could hurt a seller, but could also be what's wanted. The cases start from the example coat, on that day. README.md gives the rules behind 11 and 12, and the rest aren't in it.

9. **A joke offer lowers her price by dollars.** Enter an offer of 1, and press They walked away. The lowest price falls from $32.24 to $28.09, and an offer of 29 goes from "Counter at $36" to "Take it". After a second such offer it's $24.92, and 25 is taken. That button files the offer even if the page declined it, and she has to know to delete it from Earlier offers.
10. **Better condition can mean a lower price.** Make it a bag listed at 15, with earlier offers of "9, 9, 9", no postage and a deadline of July 7. With tags, the lowest price is $12.66, and 12.75 is taken. Like new, it's $12.89, and 12.75 is countered. This was rare, in 1 of 180 random listings, and grows with the number of earlier offers.
11. **Cutting the listed price mid-haggle offers a sale below the buyer's own bid.** Record the counter of 37 to the offer of 30, and list it at 25. The page says "Waiting for an answer to $25" and has a button "Sold for $25", under "They offered $30, and you asked $37".
12. **A yes that comes the day after the deadline can't be recorded as it stands.** Set Gone by to today, and record a counter of 37. The next day, the haggle has only Take back and They walked away. She has to move the deadline to get Sold for, and the page only says to do that "to get advice".
13. **Undo lasts about ten seconds,** which is sooner than the reload in point 7. It was there 6 seconds after removing a sold item, and gone at 12.
14. **One damaged item hides the whole closet, and the warning goes at her first edit.** The damage was made by hand, as an unknown kind in one of two items. The old text stays in the browser, but the page has no way to get it back. Nothing that was typed made the page save such a closet.
15. **A narrow phone cuts off her costs.** At 320 pixels, a site's fee of 13.25 shows as "1…" and postage of 12.95 as "12…". At 360 that fee is still 4 pixels too wide, and at 375 both fit.

### What was tried, and held

All of this was on the built page, in Chromium. No other browser or screen reader was tried.

- **The forecast.** 180 random listings, each in all four conditions, on 12 dates up to March 1, 2028, which take in the ends of the seasons and a leap day. A separate calculation, from the made-up sales and the same method, checked 7,092 rows of the weekly table and the chance of a better offer. Waiting agreed to about 0.1% of the listed price or a cent, and the chances to within a point. Each lowest price was the least that leaves as much as waiting. That checks the sums, and not whether the method suits real buyers.
- **What's drawn against what's saved.** 2,000 random steps of typing, haggling, selling, removing, undoing and leaps of the date, with 125 reloads. The words, fields, ruler and charts were the same after each, apart from a complaint about I countered at, which isn't saved. Nothing panicked.
- **Storage.** Full or blocked storage gets a notice, and the advice goes on. Nothing was lost by quitting at once, or by killing the browser from 30 ms after an edit, or with two tabs open. A frozen tab, and one brought back by Back, caught up. Typing in an item as another tab removed it changed no other item.
- **Typing.** 30 odd texts in each of ten fields, such as a card number, a tracking number, numbers past 2^53 and 2^63, and other scripts' digits. Also typing mid-field, Ctrl+Z, a Japanese input method, half an emoji in a name, and April 31.
- Six pairs of time zone and language, from UTC−11 to UTC+14, and sorting the made-up sales by four of their columns.
