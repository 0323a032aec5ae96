# Should I Take This Offer?

Someone offers $30 for the coat that you listed at $50. This page weighs that against the chance of a better offer before you need the coat gone. It says whether to take it, counter or decline, writes the reply, and gives your lowest price for each week until the deadline.

It opens on that coat. Type over the answers, or press **Add item**, and the advice follows as you type. Drag the ruler to try other offers. If a buyer leaves, **They walked away** files their offer with the earlier ones. Your closet is saved in the browser, and nothing is sent anywhere.

It's written in Stet, whose pages are experimental. It has only been tried in Chromium.

    stet run --watch    # serves it, and needs Node 22.15 or later
    stet prove          # proves the claims
    stet test           # runs the tests, some of them in Chromium
    stet release        # writes the site to site/dist

## How it decides

**The sales are made up,** so the odds show the method and aren't market data. The files named here are in site/src/, where desk.stet has the state and views/ has what's drawn.

1. There are 60 sales for each kind and condition, with every offer that they drew (sales.stet). A listing gets less notice out of season, and as it ages (clothes.stet).
2. Those offers are scaled to your listed price. Your days listed and earlier offers adjust how often they come and how high they are (forecast.stet).
3. At the deadline, the item is worth your *fallback*, which is what you'd get if it didn't sell. Each day before that adds the chance of an offer that beats waiting (waiting.stet).
4. A day's lowest price is the least that leaves you as much as waiting does (plan.stet). An offer that reaches it is accepted. A lower one is countered if one buyer in ten would come up to it, and is otherwise declined. The counter is the price within that reach which has the best expected gain, in whole dollars where it can be (advice.stet).

## The rules that it keeps

These are proved, for any prices, costs and deadline that the page takes:

- **Proceeds are exact to the cent.** The proceeds, the fees and the postage add up to the price. The percentage fee is the nearest cent to the true share, and half a cent goes to the site.
- **A counteroffer is above the buyer's offer, and no higher than the listed price.**
- **A higher offer never turns accepting into declining,** or into countering, with everything else unchanged. Nor does it turn countering into declining.
- You're never told to accept or ask for a price that loses money, or leaves less than your fallback. The full price is accepted unless it would.
- Today's lowest price, if there is one, is exactly where the advice turns to accepting, and no counter is below it.
- The lowest price never rises from one day of a plan to the next.
- Waiting is worth at least your fallback, and no more than the better of that and a sale at full price.

These are only tested:

- The forecast, the chances that are shown, and the choice among the counters that the rules allow. They're compared with small cases worked by hand.
- What waiting is worth, within those bounds. It's compared with a plain model, and with 20,000 simulated sellers.
- That the largest and smallest answers get a plan, and don't cause a panic.
- Reading what you type, writing amounts and replies, saving, and all that's drawn. Page tests read back the example's figures, tables and charts, against a separate calculation.

The message for a browser that refuses to copy is neither proved nor tested.

## What the brief left open

- Money is in US dollars, up to $100,000. The deadline is at most 366 days away. Seasons are northern: winter clothes sell best from September to February, and summer ones from March to August.
- The percentage fee is on the item's price alone. If a site also charges it on tax or on the buyer's postage, that has to go in the flat fee.
- Your listed price is taken to be fair. For an overpriced item the advice is too hopeful, until quiet days and low offers pull it down.
- Waiting is an average, and puts no price on risk or on having the money sooner. It counts future offers as they're first made, with nothing added for haggling.
- The offer in hand doesn't change the forecast until it's filed, and an offer that's good enough is never risked on a counter.
- Days listed go up by themselves. A blank cost counts as nothing. A missing price, an answer that can't be read or a deadline that has passed stops the advice until it's mended.
- A new item starts with the open one's fees, postage and deadline. Removing the only item leaves a blank one.

## Stet's parts

It uses the starter's look, data_table, tabs, toasts, tooltips and icons. Earlier offers are a plain field and not combobox's MultiSelect, since there are no options to choose from, and the same amount can come twice. Removing an item has Undo in place of a dialog. The charts are drawn by hand, as this copy of Stet has no part for them.
