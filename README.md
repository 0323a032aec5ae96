# Should I Take This Offer?

This is a web page for people who sell secondhand clothes. Someone offers $30 for the coat that you listed at $50, and the page weighs that against the chance of a better offer before you need the coat gone. It says whether to take it, counter or decline, writes the reply, and gives your lowest price for each week until the deadline.

It learns from made-up sales, so its odds show the method and aren't market data. It runs in your browser, keeps your *closet* of items there, and sends nothing anywhere.

## Try it

You need Stet, and Node 22.15 or later. Run this in the project's folder, and open http://127.0.0.1:8080.

    stet run --watch

On your first visit, the page shows an example coat. Coats have a season, so its advice depends on the date. Jeans have none, so these steps give the same figures on any day.

1. Press **Add item**. The new item keeps the coat's costs, which are a fee of 10%, a flat fee of $0.30 and postage of $7.45.
2. Set **Kind** to Jeans, and **Listed price** to 50.
3. Under **Gone by**, press **6 weeks**.
4. Enter 30 as **Their offer**.

The page says **Counter at $39**, and has a reply for you to copy. The offer would leave you $19.25, but waiting is worth $24.43, so your lowest price today is $35.76. Change the offer to 36 and it says **Take it**, or to 20 and it says **Decline**.

Stet's pages are experimental, and this one has only been tried in Chromium.

## What is proved, and what is only tested

A proved rule holds for any answers that the page takes, while a tested one has only been tried on examples. The three rules of [the brief](SPEC.md) are proved, from the text that you type to the headline, the receipts and the reply.

1. **Proceeds are exact to the cent.** A receipt has the site's fee, the flat fee and the postage that you typed, each by its own name, and its lines add up. A percentage is rounded to the nearest cent, and half a cent goes to the site.
2. **A counteroffer is above the buyer's offer, and no higher than the listed price** or your last counter to them. The headline, the second receipt and the reply all have that same price.
3. **A higher offer never turns accepting into declining,** with everything else unchanged. Nor does it turn accepting into countering, or countering into declining.

So are these three, which keep the advice from costing you money. Your *fallback* is what you'd get if the item didn't sell.

- You're never told to sell at or ask for a price that loses money, or leaves less than your fallback.
- A counter never leaves you less than the offer would.
- An offer of your full price or more is accepted whenever it leaves your fallback.

All six hold for a buyer's later offers too. [The rules](#the-rules) below list what else is proved, with each subject. Take any rule outside those lists to be only tested. These are the ones that matter most:

- **What waiting is worth is only tested,** apart from its bounds. The advice is proved to follow from that figure, but the figure isn't proved to be right. It's compared with a plain model, and with 20,000 simulated sellers. The made-up sales, the forecast and the chances are compared with small cases worked by hand.
- **Drawing, saving and the buttons are only tested.** So no proof says that what you see, or what comes back after a reload, is what was worked out. Tests read the example's figures, tables and charts back against a separate calculation, and hold the page to the brief's rules for a listing of each kind.
- **The wording is only tested.** That includes the reason and its figures, the weekly summary, the notices, and whether a reply's words mean yes or no.
- **That there's always an answer is only tested,** on the largest and smallest listings. Only choosing the advice from the lowest prices is proved never to crash.

Three more things are checked in other ways.

- The build refuses code that makes a request, sets a cookie, sends another window a message, or has a link or a picture that could carry your answers away (package.stet). That doesn't cover the style sheets or index.html, which the browser only lets load from the page's own site.
- The build won't let [the ruler](#the-ruler) use storage, so trying an offer on it can't change an answer or the reply's tone.
- The page keeps its week-by-week plan while you type or try offers. Each time that it gives advice, it checks that the plan is the one for the open item's answers.

## The rules

### Your answers

The advice follows as you type. Money is in US dollars, up to $100,000, and the deadline is from today to 366 days away. A blank cost counts as nothing, and a 0 in **Earlier offers** means that there were none.

Spaces around a number are ignored, including no-break and thin ones, though not zero-width ones. In Earlier offers, any of them will do after a comma. One between two digits is refused, except that an ordinary space parts two earlier offers. The fields show amounts up to 99.99 whole, on screens from 320 pixels wide.

These are proved:

- The advice is stopped exactly when an answer other than the offer can't be used, as when the deadline has passed. That's always a field with a complaint, or an empty price or deadline. Otherwise each answer is used for the question that you gave it to.
- An amount or a fee that's read is just the number that you typed, with nothing rounded, so "29,50" is never taken for 2950. Any amount that the page writes, from $0 to $100,000, reads back the same. That a percentage, a date or a form such as "30." is accepted at all is only tested.
- The days listed go up by one a day, from the day that you give them.
- Changing one answer leaves the others alone.

### What waiting is worth

1. The page starts from 60 made-up sales for each kind and condition, with every offer that they drew. A listing gets less notice as it ages, and out of season. Winter clothes sell best from September to February, and summer ones from March to August.
2. It scales those offers to your listed price. Your days listed and earlier offers adjust how often they come and how high they are. The offer in hand has no effect until **They walked away** files it with the earlier ones.
3. It works backward from your fallback at the deadline. Each day before that adds the chance of an offer that beats waiting.

A day's *lowest price* is the least that leaves you as much as waiting does. The weekly table uses today's forecast, and each quiet day lowers the next. So on January 8, 2027, the example coat's table gives $24.40 for February 5, which is $21.27 on that day if no offer has come. A warning by the table says so, if it has later days with prices. No chance is shown as 100%.

An earlier offer under a quarter of today's listed price stays in the list, but is left out of the forecast. A note says how many are left out, and that your price may be too high if they were serious. It shows whenever the listed price and Earlier offers can be read, unless the item is sold.

These are proved:

- Waiting is worth at least your fallback, and no more than the better of that and the most that a price up to the listed one leaves. On the last day it's worth just your fallback.
- As worked out today, the lowest price never rises from one day to the next, and never leaves less than your fallback.
- The weeks are every seventh day from today, and the last day. An offer "becomes enough" on the first day whose lowest price it reaches.
- Adding an offer that's left out changes nothing in the forecast, what waiting is worth, the lowest prices or any advice. The note's count is just the number that are left out.

### A buyer's first offer

An offer that's good enough is never risked on a counter, even if it leaves just your fallback. Any other is weighed against how far the made-up buyers came up from their first offers.

These are proved:

- An offer is accepted exactly when it, or some lower price, leaves you as much as waiting. If there's a lowest price today, that means offers from that price up and no others.
- Any other offer is countered if today's lowest price is *within reach*, and is otherwise declined. A price is within reach if at least one in ten of those buyers came up that far.
- Of the whole-dollar prices within reach, and your listed price if it is too, the counter is the one with the best expected gain. If none of those is enough, it's your lowest price.
- The price that you're told to take or ask for always leaves as much as waiting, so no counter is below your lowest price.

### A haggle

Each item remembers its haggle, with one buyer at a time. A *round* is their offer and your counter to it. Your *asking price* is the lower of your last counter and the listed price, and is the price that awaits an answer. The chart of the next offer is about a new buyer, so it ignores the rounds.

**I countered at** follows the advice until you type in it. Your own price stays until the offer or the rounds change, or the advice stops, and isn't saved. It's only complained of when you record it. It may leave less than your fallback, since it's what you said and not advice.

The reason for a later counter says how far the buyer has moved from their best offer, and you from your asking price. If an offer is taken only because you gave your word, the weekly summary says that, and not when it becomes enough.

With a round, **Take back** and **They walked away** work even if the advice is stopped or the offer can't be read. With no round, They walked away needs advice on an offer. It can't be undone.

These are proved:

- A later offer gets the first of these that fits.
  1. Take it if it reaches today's lowest price, or if it reaches your asking price and leaves at least your fallback.
  2. Decline if your asking price would leave less than your fallback.
  3. Counter. Come down from your asking price by as much as the offer is above the buyer's best in the rounds. That's raised to today's lowest price, rounded up to a whole dollar, and never above your asking price.
- A higher later offer never gets a higher counter.
- **Record counter** works exactly when there's advice on an offer, and the price in I countered at is above that offer and no higher than your asking price. It adds one round, and clears the offer.
- Take back removes just the last round, and its offer replaces any in the field.
- They walked away files just the buyer's first offer after the earlier ones, and clears the offer and the rounds. If the advice is stopped, that's only tested, though it's proved to leave your other answers alone.
- Changing an answer loses no round, and rounds don't affect the forecast, what waiting is worth or the lowest prices.

### The reply

The reply comes in three tones. If you don't come down in a haggle, it says that you're staying at your price. If you decline an offer that meets your asking price, it apologizes that you can't sell at that price after all, and doesn't call it low or invite another.

These are proved:

- In every tone, the reply's last figure is your price if the headline names one, and otherwise the buyer's offer.
- The notice after **Copy reply** is one of success if the browser said that it copied, and never otherwise. A refusal has only been tested with a stand-in for the clipboard.

### The ruler

Drag the ruler for a *trial* of another offer, by whole dollars from $1 to the listed price. It needs no real offer, and leaves any that there is marked. A line under it gives the price, what you'd keep and the headline, and everything else is still about the offer that you typed. That line is in a region that screen readers announce, but it hasn't been tried with one.

A trial is never saved. It ends when you press **End trial**, change an answer, record or take back a round, file the offer, sell, open another item or reload.

These are proved, for a buyer's later offers too:

- A trial has the very headline and proceeds that typing its price as the offer would give. That it's given the open item's plan is only tested.
- The prices at which the ruler's parts meet are exactly where the advice changes.

### A sale

A sold item stays in your closet with its day, rounds and receipt, and gives no advice. It shows its days listed as of the sale, and no complaint about a deadline that had passed. If you put it back on sale, the days have gone on counting, and its deadline may have passed.

These are proved:

- **Sold for** sells at the offer in hand, or at your asking price if that field is empty and there's a round. The sale has that day's date, and the costs that you typed.
- It works exactly when there's such a price, and nothing but a passed deadline stops the advice. So a sale that you could make one day can be made with the same answers on any later one, up to 9,999 days listed.
- Nothing that you do to a sold item changes its answers or its receipt. You can only remove it, or press **Back on sale**, which gives it back just as it was.
- The closet's total is exactly the sum of what the sold items' receipts say that you kept, counting any loss. Its count is the number of those items.

### A small-sale fee

Some sites take a set fee on a cheap sale. If yours does, fill in both **Small-sale fee** and **On prices under**. If just one is filled in, the other complains, so a fee of nothing has to be typed as 0. No price is under a limit of 0.

**A higher price can then leave you less.** With 20%, or $2.95 under $15, you keep $12.04 of $14.99 and only $12.00 of $15. A price is *poor* if it's at or above the limit, and leaves less than both waiting and the price a cent under the limit, which is $14.99 here.

An accepted offer that's poor gets **Take it at $14.99**, since buyers gladly pay less. That's a yes and not a counter, even if the item is listed for less. The reply, the ruler's colors, the chart of the next offer and the weekly summary all treat it as a yes. Sold for and the figures still go by the offer that you typed, which may leave less than your fallback, so enter $14.99 as the offer before you sell.

A counter at $14.99 from a poor asking price is worded as coming down, since the buyer hasn't heard that price before. What you can record, the price that awaits an answer and Sold for still go by your real asking price.

Waiting counts a future offer at what that offer leaves, so a poor one counts as one that you'd pass on. Small sales can make waiting worth more than your full price leaves.

These are proved:

- There's no such fee just if both fields are blank. Otherwise a price under the limit pays that fee in place of the percentage, in full even if it's more than the price. The flat fee and postage come off as usual.
- Without such a fee, a first offer is accepted only if it leaves as much as waiting itself.
- You're never told to take or ask for a poor price, with or without rounds.
- Take it at names the price a cent under the limit, in the headline and on the second receipt. That's below the offer, and leaves you more. Entering it as the offer gets a plain Take it.
- In a haggle's three rules, a poor asking price counts as $14.99, and so does a poor offer when asking whether it leaves your fallback. A later counter that would be worse than waiting goes up to the next whole dollar that's as good as waiting, or to your asking price.

### Your closet

Your items are saved in the browser, with all their answers, rounds and sales. They're kept where they outlast a killed browser, though killing one was only tried by hand. A new item starts with the open one's fees, postage and deadline. Removing the only item leaves a blank one, which **Undo** takes away if you haven't begun on it.

Tabs share the closet. A change is made to the newest saved answers, so a tab that's out of date doesn't undo another's. A closet from any older version of the page opens, with the newer fields blank and its sales as they were.

These are proved:

- Adding, changing or removing an item leaves the others as they were, and in their order. A removed item is gone, and a new one is never mistaken for it.
- Undo, straight after a removal, leaves the same answers, rounds and sales in the same order as before. A later Undo loses nothing that you've done meanwhile.
- Recording, taking back, walking away and selling change nothing if another tab has since saved a different offer or rounds. That the press then brings this tab up to date is only tested.

## Limits

These affect the advice.

- **Your listed price is taken to be fair.** For an overpriced item the advice is too hopeful, until quiet days and low offers pull it down. Offers that are left out never do.
- **Waiting is an average.** It puts no price on risk or on having the money sooner, and adds nothing for haggling over future offers.
- **The percentage fee is on the item's price alone.** If a site also charges it on tax or on the buyer's postage, that has to go in the flat fee.
- **Filing an offer that's a little too low can raise your lowest price,** since it's also a sign of interest.
- **A better condition can, rarely, get a slightly lower price.**
- **Cutting the listed price mid-haggle can offer a sale below the buyer's own bid.** If you counter $30 at $37 and then list the item at $25, the button says Sold for $25.

These can lose what you've saved.

- **Undo of a removal lasts about ten seconds,** and not through a reload.
- **One damaged item sets the whole saved closet aside.** So does a closet that's empty, has ids that could clash, or has a counter that isn't above its offer or is above the one before. The page shows the example or an older copy, and warns you until your next change. The damaged text stays in the browser, but the page can't bring it back.
- **If two tabs save at the same instant, one change can be lost.** In Chromium that happened with no gap between the saves, and never with 20 ms.
- **An older version of the page drops what it doesn't know when it saves,** so reload any tab that still has one open. One from before haggles drops every round and sale. One from before small-sale fees drops those, from sales too, which changes their receipts. The very first version has its own copy of the closet, which stays as it was and is what it would show after a rollback.

## Working on it

    stet test       # runs the tests, some of them in Chromium
    stet prove      # proves the claims
    stet release    # writes the site to site/dist

The code is in site/src. Each rule's claim is beside its code, and the brief's three are in report.stet.

| To find | Look in |
|-|-|
| What the seller typed, and changes to it | answers.stet |
| How that's read into a listing | answers/reading.stet, typed.stet, amount_list.stet |
| Record counter, Take back, They walked away and Sold for | answers/moves.stet, rounds.stet, sale.stet |
| Fees and receipts | costs.stet, receipt.stet |
| What waiting is worth, and the lowest prices | made_up_sales.stet, clothes.stet, forecast.stet, waiting.stet, plan.stet |
| The advice on a first offer | advice.stet, buyers.stet |
| The advice on a later offer | bargaining.stet |
| The headline, the reason, the reply and a trial | report.stet, wording.stet, replies.stet, trial.stet |
| The closet, and the page's state and saving | closet.stet, desk.stet |
| What's drawn | app.stet, views/ |

Most tests are beside the file that they test. saving.tests and two_tabs.tests cover the saved closet, and slow_model.tests compares the advice with a slow model at every cent. Shared helpers are in helpers.tests, and in pages.tests for the tests that open the page. Spec functions and the tests' models look like copies of the code on purpose, so keep them apart from what they check.

Of Stet's own parts, the page uses the starter's look, data_table, tabs, toasts, tooltips and icons. Earlier offers are a plain field and not combobox's MultiSelect, since there are no options to choose from, and the same amount can come twice. The rounds are a numbered list of sentences and not a data_table, since there's nothing to sort or filter. Removing an item has Undo in place of a dialog. The charts are drawn by hand, as this copy of Stet has no part for them.
