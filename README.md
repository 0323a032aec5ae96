# Should I Take This Offer?

Someone offers $30 for the coat that you listed at $50. This page weighs that against the chance of a better offer before you need the coat gone. It says whether to take it, counter or decline, writes the reply, and gives your lowest price for each week until the deadline.

It opens on that coat. Type over the answers, or press **Add item**, and the advice follows as you type. Drag the ruler to try other offers. If a buyer leaves, **They walked away** files their offer with the earlier ones. Your closet is saved in the browser, and nothing is sent anywhere.

It's written in Stet, whose pages are experimental. It has only been tried in Chromium.

    stet run --watch    # serves it, and needs Node 22.15 or later
    stet prove          # proves the claims
    stet test           # runs the tests, some of them in Chromium
    stet release        # writes the site to site/dist

## How it decides

**The sales are made up,** so the odds show the method and aren't market data. The files named here are in site/src/, where desk.stet has the state and views/ has what's drawn.

1. There are 60 sales for each kind and condition, with every offer that they drew (sales.stet). A listing gets less notice out of season, and as it ages (clothes.stet).
2. Those offers are scaled to your listed price. Your days listed and earlier offers adjust how often they come and how high they are (forecast.stet).
3. At the deadline, the item is worth your *fallback*, which is what you'd get if it didn't sell. Each day before that adds the chance of an offer that beats waiting (waiting.stet).
4. A day's lowest price is the least that leaves you as much as waiting does (plan.stet). An offer that reaches it is accepted. A lower one is countered if one buyer in ten would come up to it, and is otherwise declined. Of the whole-dollar prices within that reach, and your listed price if it is too, the counter is the one with the best expected gain. If none of those is enough, it's your lowest price (advice.stet).
5. The headline, the receipts and the reply are put together from your answers and that plan (report.stet).

## The rules that it keeps

### Proved

These hold for any answers that the page takes. The first four run from the text in the fields to the headline, receipts and reply that the views are given to draw.

- **Proceeds are exact to the cent.** A receipt has the flat fee and the postage that you typed, each by its own name, and its lines add up. The percentage fee is the nearest cent to the true share, and half a cent goes to the site.
- **A counteroffer is above the buyer's offer, and no higher than the listed price.** It's the price in the headline, the price on the second receipt, and the last figure in the reply, in every tone.
- **A higher offer never turns accepting into declining,** or into countering, with everything else unchanged. Nor does it turn countering into declining.
- You're never told to accept or ask for a price that loses money, or leaves less than your fallback. The full price is accepted unless it would.

About the plan:

- Today's lowest price, if there is one, is exactly where the advice turns to accepting, and no counter is below it.
- The counter is chosen as step 4 says, going by how far the buyers in the plan came up. An offer is declined only if no price within reach is as good as waiting.
- The lowest price never rises from one day of a plan to the next, and never leaves less than your fallback. The weeks are every seventh day from today, and the last day. The day on which an offer "becomes enough" is the first whose lowest price it reaches.
- Waiting is worth at least your fallback, and no more than the better of that and a sale at full price. On the last day it's worth just your fallback.

About what you type and keep:

- There's a listing exactly when every answer but the offer can be read, and it holds each answer in its own place. From the day that you give them, the days listed go up by one a day.
- An amount or a fee that's read is just the number that you typed, with nothing rounded, and "29,50" is never taken for 2950. Any amount from $0 to $100,000 is written so that it reads back the same.
- Changing one answer leaves the others alone. Filing an offer adds just that offer after the earlier ones, clears its field, and changes nothing else in the listing.
- Adding, changing or removing an item leaves the others as they were, and in their order. A removed item is gone, and no id is used twice.
- The notice after **Copy reply** is one of success if the browser said that it copied, and never otherwise. That a notice appears is only tested.

The proofs are about calls that return. Choosing the advice from a plan is also proved never to panic.

### Checked by the build, or as the page runs

- The build refuses code that makes a request, or has a link or a picture that could carry your answers away (package.stet). That doesn't cover the style sheets or index.html.
- The page keeps a plan while you try offers. That it's the plan for the open item's answers isn't proved, but is checked each time that the advice is put together.
- A saved closet is checked as it's loaded, and is set aside if it's empty or its ids could clash.

### Only tested

- The made-up sales, the forecast, how far buyers come up, and the chances that are shown. They're compared with small cases worked by hand.
- What waiting is worth, within those bounds. It's compared with a plain model, and with 20,000 simulated sellers.
- That the largest and smallest answers get a plan, and don't cause a panic.
- That the other ways of typing a number, such as "30." or "12.9%", are accepted.
- The words around the prices, in the replies, the reasons and the notices. The notice for a browser that refuses to copy is tested with a stand-in for the clipboard.
- All that's drawn, and what joins the controls to the rules: which item a change goes to, which sales a plan is made from, saving, Undo, and two tabs at once. Page tests read back the example's figures, tables and charts against a separate calculation, and hold the page to the three rules for a made-up listing of each kind.

## What the brief left open

- Money is in US dollars, up to $100,000. The deadline is at most 366 days away. Seasons are northern: winter clothes sell best from September to February, and summer ones from March to August.
- The percentage fee is on the item's price alone. If a site also charges it on tax or on the buyer's postage, that has to go in the flat fee.
- Your listed price is taken to be fair. For an overpriced item the advice is too hopeful, until quiet days and low offers pull it down.
- Waiting is an average, and puts no price on risk or on having the money sooner. It counts future offers as they're first made, with nothing added for haggling.
- The offer in hand doesn't change the forecast until it's filed, and an offer that's good enough is never risked on a counter.
- Days listed go up by themselves. A blank cost counts as nothing. A missing price, an answer that can't be read or a deadline that has passed stops the advice until it's mended.
- A new item starts with the open one's fees, postage and deadline. Removing the only item leaves a blank one.
- Tabs share the closet. A change is made to the newest saved answers, so a tab that's out of date doesn't undo another's. The browser has no lock, though, so of two saves within a few milliseconds one may be lost.

## Stet's parts

It uses the starter's look, data_table, tabs, toasts, tooltips and icons. Earlier offers are a plain field and not combobox's MultiSelect, since there are no options to choose from, and the same amount can come twice. Removing an item has Undo in place of a dialog. The charts are drawn by hand, as this copy of Stet has no part for them.
