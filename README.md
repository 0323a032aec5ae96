# Should I Take This Offer?

Someone offers $30 for the coat that you listed at $50. This page weighs that against the chance of a better offer before you need the coat gone. It says whether to take it, counter or decline, writes the reply, and gives your lowest price for each week until the deadline.

It opens on that coat. Type over the answers, or press **Add item**, and the advice follows as you type. Drag the ruler for a trial of another offer, which leaves the real one as it is. **Record counter** keeps track of a haggle, and **Sold for** ends it with a sale. If a buyer leaves, **They walked away** files their first offer with the earlier ones. Your closet is saved in the browser, and nothing is sent anywhere.

It's written in Stet, whose pages are experimental. It has only been tried in Chromium.

    stet run --watch    # serves it, and needs Node 22.15 or later
    stet prove          # proves the claims
    stet test           # runs the tests, some of them in Chromium
    stet release        # writes the site to site/dist

## How it decides

**The sales are made up,** so the odds show the method and aren't market data. The files named here are in site/src/, where desk.stet has the state and views/ has what's drawn.

1. There are 60 sales for each kind and condition, with every offer that they drew (made_up_sales.stet). A listing gets less notice out of season, and as it ages (clothes.stet).
2. Those offers are scaled to your listed price. Your days listed and earlier offers adjust how often they come and how high they are (forecast.stet). An earlier offer **under a quarter of today's listed price** stays in the list, but counts for nothing. A note by Earlier offers says how many are left out, and that if they were serious your price may be too high.
3. At the deadline, the item is worth your *fallback*, which is what you'd get if it didn't sell. Each day before that adds the chance of an offer that beats waiting (waiting.stet).
4. A day's lowest price is the least that leaves you as much as waiting does (plan.stet). An offer that reaches it is accepted. A lower one is countered if one buyer in ten would come up to it, and is otherwise declined. Of the whole-dollar prices within that reach, and your listed price if it is too, the counter is the one with the best expected gain. If none of those is enough, it's your lowest price (advice.stet).
5. The headline, the receipts and the reply are put together from your answers and that plan (report.stet). If a declined offer meets your listed price or your last counter, the reply apologizes that you can't sell at that price after all. It doesn't call it low, or invite another.

## A haggle

Each item remembers its haggle, with one buyer at a time. **Record counter** saves their offer and the price in **I countered at** as a *round*, and **Take back** undoes the last one. Your *asking price* is the lower of your last counter and the listed price. A counter is refused unless it's above the offer, and no higher than your asking price.

A first offer is advised as above. A later one gets the first of these that fits (bargaining.stet):

1. Take it if it reaches today's lowest price, or if it reaches your asking price and leaves at least your fallback.
2. Decline if your asking price would leave less than your fallback.
3. Counter. Come down from your asking price by as much as the offer is above the buyer's best in the rounds. That's raised to today's lowest price, rounded up to a whole dollar, and never above your asking price. If you don't come down, the reply says that you're staying at your price.

The ruler follows this advice. If an offer is taken only because you gave your word, the weekly summary says that, and not when it becomes enough. Rounds don't change the forecast, what waiting is worth, the lowest prices or the chart of the next offer.

**They walked away** ends the haggle, and files only the buyer's first offer. **Sold for** sells at the offer in hand, or at your asking price if that field is empty and there's a round. A sold item stays on the rail with its day, rounds and receipt. It gives no advice, and its answers can't be changed until you press **Back on sale**. The closet shows how many of its items sold, and the total that you kept.

Whatever stops the advice also stops recording and selling, but loses no round. The one exception is a late yes: if a passed deadline is all that stops the advice, **Sold for** still works, with or without rounds, and the sale has today's date.

## A small-sale fee

On a price below **On prices under**, the site takes the **Small-sale fee** in place of its percentage, in full even if it's more than the price. The flat fee and postage come off as usual. Both fields are blank if there's no such fee. If just one is filled in, the other complains and the advice stops. They're saved with the item, and with its sale.

**A higher price can then leave you less.** With 20%, or $2.95 under $15, you keep $12.04 of $14.99 and only $12.00 of $15. A price is *poor* if it's at or above the limit, and leaves less than both waiting and the price a cent under the limit, which is $14.99 here. No price is ruled out.

- A first offer is accepted just when it, or some lower price, leaves as much as waiting.
- An accepted offer that's poor gets **Take it at $14.99**, since buyers gladly pay less. That's a yes, and not a counter, even if the item is listed for less. The reply says yes at that price, and a second receipt shows it. **Sold for** and the figures still go by the offer that you typed, so enter $14.99 as the offer first.
- In a haggle's three rules, a poor asking price counts as $14.99, and so does a poor offer when asking whether it leaves your fallback. A later counter that would be worse than waiting goes up to the next whole dollar that's as good as waiting, or to your asking price.
- Waiting can be worth more than your full price leaves. It counts a future offer at what that offer leaves, so a poor one is counted as one that you'd pass on.

## The rules that it keeps

### Proved

These hold for any answers that the page takes. They're about what the page works out, and two things that they all rest on are only tested:

- **Drawing, saving and the buttons.** So no proof says that what you see, or what comes back after a reload, is what was worked out.
- **What waiting is worth,** apart from the bounds below. The advice is proved to follow from that figure, but the figure isn't proved to be right.

These are proved all the way from the text that you type to the headline, the receipts and the reply:

- **Proceeds are exact to the cent.** A receipt has the flat fee and the postage that you typed, each by its own name, and its lines add up. The site's fee is just the small-sale fee if the price is under its limit, and otherwise just the percentage. A percentage is rounded to the nearest cent, and half a cent goes to the site.
- **A counteroffer is above the buyer's offer, and no higher than the listed price or your last counter to them.** It's the price in the headline, the price on the second receipt, and the last figure in the reply, in every tone. In a plain yes or a no, the last figure is the buyer's offer.
- **Take it at** names the price a cent under the small-sale limit, in the headline, on the second receipt and as the reply's last figure. That's below the offer, and leaves you more.
- **A higher offer never turns accepting into declining,** or into countering, with everything else unchanged. Nor does it turn countering into declining. That holds in a haggle too.
- You're never told to sell at or ask for a price that loses money, or leaves less than your fallback. That holds in a haggle too, even where you gave your word. With **Take it at**, that's a promise about the lower price, and the offer itself may leave less.
- A counter never leaves you less than the offer would.
- An offer of your full price or more is accepted whenever it leaves your fallback.

About a buyer's first offer, and the lowest prices:

- With no small-sale fee, an offer is accepted exactly when it leaves you as much as waiting. With one, it's accepted exactly when it, or a lower price, does so. The price that you're told to take or ask for always does so itself.
- If there's a lowest price today, offers from that price up are accepted and no others. No counter is below it.
- The counter is chosen as step 4 of [How it decides](#how-it-decides) says. A price is *within reach* if at least one in ten of the made-up buyers came up that far. An offer is declined only if every price within reach, up to the listed one, is worse than waiting.
- As worked out today, the lowest price never rises from one day to the next, and never leaves less than your fallback. The weeks are every seventh day from today, and the last day. An offer "becomes enough" on the first day whose lowest price it reaches.
- Adding an earlier offer under a quarter of the listed price changes nothing in the forecast, what waiting is worth, the lowest prices or the advice, in a haggle too. The note's count is just the number that are left out.
- Waiting is worth at least your fallback, and no more than the better of that and the most that a price up to the listed one leaves. On the last day it's worth just your fallback.

About the ruler:

- A trial has the very headline and proceeds that typing its price as the offer would give.
- The prices at which the ruler's parts meet are exactly where the advice changes, in a haggle too.

About a haggle and a sale:

- A later offer is advised by just the three rules in [A haggle](#a-haggle), as [a small-sale fee](#a-small-sale-fee) changes them. A higher one never gets a higher counter.
- With or without rounds, you're never told to take or ask for a poor price. Entering the price from **Take it at** as the offer gets a plain **Take it**.
- A counter is recorded exactly when there's advice on an offer, and the counter is above that offer and no higher than your asking price. That adds one round and clears the offer.
- **Take back** removes just the last round, and makes its offer the one in hand.
- Changing an answer loses no round, and rounds don't affect what waiting is worth or the lowest prices.
- **They walked away** adds just the buyer's first offer after the earlier ones, and clears the offer and the rounds. If the advice is stopped, as when the deadline has passed, it's only proved to leave your other answers alone. What it then does to Earlier offers was only tried by hand.
- A sale is made exactly when nothing but a passed deadline stops the advice, and the price is the offer in hand, or your asking price if that field is empty after a round. It has that day, and the costs that you typed. A sale that you could make one day can be made with the same answers on any later one, up to 9,999 days listed.
- **Nothing that you do to a sold item changes its receipt.** You can only remove the item, or press **Back on sale**, which gives it back just as it was. But [an older version of the page](#what-the-brief-left-open) can change or drop a sale when it saves.
- **The total is exactly the sum of what the sold items' receipts say that you kept,** and the count is the number of those items.
- Recording, taking back, walking away and selling do nothing if another tab has since saved a different offer or rounds.

About what you type and keep:

- The advice is stopped exactly when an answer other than the offer can't be used. That's always a field with a complaint, or an empty price or deadline.
- Otherwise each answer is used for the question that you gave it to. There's no small-sale fee just if both of its fields are blank. From the day that you give them, the days listed go up by one a day.
- An amount or a fee that's read is just the number that you typed or pasted, less any spaces around it and with nothing rounded, and "29,50" is never taken for 2950. Any amount from $0 to $100,000 is written so that it reads back the same.
- Changing one answer leaves the others alone.
- Adding, changing or removing an item leaves the others as they were, and in their order. A removed item is gone, and a new one is never mistaken for it.
- Undo, straight after a removal, leaves the same answers, rounds and sales in the same order as before. A later Undo loses nothing that you've done meanwhile.
- The notice after **Copy reply** is one of success if the browser said that it copied, and never otherwise.

Choosing the advice from the lowest prices is proved never to crash. Elsewhere the rules hold whenever the page gets an answer, and that it always gets one is only tested.

### Checked by the build, or as the page runs

- The build refuses code that makes a request, sets a cookie, sends another window a message, or has a link or a picture that could carry your answers away (package.stet). That doesn't cover the style sheets or index.html, which the browser only lets load from the page's own site.
- The build refuses a ruler that uses storage, which is the only way to change an answer or the reply's tone (views/ruler.stet).
- The page keeps a plan while you type or try offers. That it's the plan for the open item's answers isn't proved, but is checked each time that the advice is put together. A trial is given that same plan.
- A saved closet is checked as it's loaded, and is set aside if it's empty, its ids could clash, or it has a counter that isn't above its offer or is above the one before.

### Only tested

- The made-up sales, the forecast, how far each buyer came up, and the chances that are shown. They're compared with small cases worked by hand.
- What waiting is worth, within those bounds. It's compared with a plain model, and with 20,000 simulated sellers. That small sales can lift it above what your full price leaves is tested with one listing.
- That the largest and smallest answers get a plan, and don't cause a panic.
- That a percentage fee or a date is accepted at all, and so are the other ways of typing an amount, such as "30.". Spaces around a number are tried in every field, with six kinds of space.
- The reason under the headline, with its figures, the weekly summary, the note about offers that are left out, and the notices. Also the words of a reply, so that it says yes when the headline does, that you're staying when you are, and that you're sorry when you decline your own price. The notice for a browser that refuses to copy is tested with a stand-in for the clipboard.
- All that's drawn, and what joins the controls to the rules: which item a change goes to, which sales a plan is made from, saving, the Undo button, following the date, which price the ruler tries and when a trial ends, scrolling past the ruler, and two tabs at once. Page tests read back the example's figures, tables and charts against a separate calculation, and hold the page to the three rules for a made-up listing of each kind.
- That the small-sale fields are saved, are passed to a new item, and are blank in an older closet, whose sales read as they did.
- What joins a haggle to the page: what **I countered at** holds and complains of, which price is said to await an answer, which buttons show, and that a sold item shows no advice. Also that rounds and sales are saved and read back, and that an older closet opens.
- That the fields for amounts show up to 99.99 whole, at 29 widths from 320 pixels up.
- That a trial's line is in a region that screen readers announce. It hasn't been tried with one.
- That the closet is saved where it outlasts a killed browser. Killing one was only tried by hand.

## What the brief left open

- Money is in US dollars, up to $100,000. The deadline is at most 366 days away. Seasons are northern: winter clothes sell best from September to February, and summer ones from March to August.
- The percentage fee is on the item's price alone. If a site also charges it on tax or on the buyer's postage, that has to go in the flat fee.
- Your listed price is taken to be fair, and the page doesn't ask what the item is worth. For an overpriced item the advice is too hopeful, until quiet days and low offers pull it down, which those under a quarter of the price never do. An earlier offer that counts is also a sign of interest, so filing one that's a little too low can raise your lowest price.
- Waiting is an average, and puts no price on risk or on having the money sooner. It counts future offers as they're first made, with nothing added for haggling.
- The offer in hand doesn't change the forecast until it's filed, and an offer that's good enough is never risked on a counter. It's taken even if it leaves just your fallback.
- A counter is in whole dollars where it can be, which means just what step 4 says.
- The weekly prices use today's forecast, and each quiet day lowers the next. So on January 8 the example's table gives $24.40 for February 5, which is $21.27 on that day if no offer has come. Where there are later days with prices, a warning by the table says so, and to check the page again when an offer comes.
- The ruler holds a trial of its own, by whole dollars from $1 to the listed price, and needs no offer. A line under it gives the price, what you'd keep and the headline, and the real offer stays marked. Everything else is about the offer that you typed. A trial is never saved, and ends when you press **End trial**, change an answer, record or take back a round, file the offer, sell, open another item or reload.
- **I countered at** follows the advice until you type in it. Your own price stays until the offer or the rounds change, or the advice stops, and isn't saved. It's only complained of when you record it, and may leave less than your fallback, since it's what you said and not advice.
- The reason for a later counter measures the buyer's move from their best offer in the rounds, and yours from your asking price. If you lower the listed price below your last counter, that's the price that awaits an answer, and the one that you'd be staying at.
- The ruler's colors, the chart of the next offer and the weekly summary count **Take it at** as a yes, so the summary calls that offer enough.
- A counter at $14.99, from a poor asking price, is worded as coming down and not as staying, since the buyer hasn't heard that price before. What you can record, the price that awaits an answer and **Sold for** still go by the real asking price.
- **Take back** replaces any offer in the field. **They walked away** can't be undone. Both work on rounds while the advice is stopped, and if Their offer can't be read. With no round, a passed deadline leaves only **Sold for**.
- A sold item shows its days listed as of the sale, and no complaint about a deadline that had passed. Back on sale, they've gone on counting, and its deadline may have passed. The total counts a sale at a loss.
- Days listed go up by themselves. A blank cost counts as nothing, except that a small-sale fee of nothing has to be typed as 0. No price is under a limit of 0. A missing price, an answer that can't be read or a deadline that has passed stops the advice until it's mended.
- The note about offers that are left out shows whenever the listed price and Earlier offers can be read, unless the item is sold. A 0 there means that there was no offer, so the note doesn't count it.
- Spaces around a number are ignored, including no-break and thin ones, though not zero-width ones. In Earlier offers, any of them will do after a comma. One between two digits is refused, except that an ordinary space parts two earlier offers.
- A new item starts with the open one's fees, including any small-sale fee, and its postage and deadline. Removing the only item leaves a blank one, which Undo takes away if you haven't begun on it.
- Tabs share the closet. A change is made to the newest saved answers, so a tab that's out of date doesn't undo another's. If it has missed a round, an offer or a sale, its buttons for the haggle just bring it up to date. But the browser has no lock, so if two tabs save at the same instant, one change can be lost. In Chromium that happened with no gap between the saves, and never with 20 ms.
- A closet that the page's first version saved is carried on. Its old copy stays in the browser as it was, and is what that version would show after a rollback. A version from before haggles drops every round and sale when it saves, and one from before small-sale fees drops those, from sales too, which changes their receipts. So reload any tab that still has one open.
- No chance is shown as 100%.

## Limits

- **Undo** of a removal lasts about ten seconds, and not through a reload.
- A better condition can, rarely, get a slightly lower price.
- Cutting the listed price in the middle of a haggle can offer a sale below the buyer's own bid. If you counter $30 at $37 and then list the item at $25, the button says **Sold for $25**.
- One damaged item sets the whole saved closet aside. The page warns you until your next change, and shows the example or an older copy. The damaged text stays in the browser, but the page can't bring it back.

## Stet's parts

It uses the starter's look, data_table, tabs, toasts, tooltips and icons. Earlier offers are a plain field and not combobox's MultiSelect, since there are no options to choose from, and the same amount can come twice. The rounds are a numbered list of sentences and not a data_table, since there's nothing to sort or filter. Removing an item has Undo in place of a dialog. The charts are drawn by hand, as this copy of Stet has no part for them.
