import ./clothes { Condition, Kind }
import ./costs { Costs }
import ./helpers { cheap_coat, coat, date, is_near, plan_for }
import ./made_up_sales { Bid }

fn worth(listing: Listing) -> money.Usd { plan_for(listing).today().waiting }

test "two days, worked by hand" {
  // Offers of $20 and $40 leave her $10.25 and $28.25. One comes tomorrow with a chance of 0.626,
  // and the next day with 0.6201.
  bids = [Bid { opening: 8, top: 10 }, Bid { opening: 16, top: 18 }]
  sale = MadeUpSale { listed: 20, listed_on: date("2025-01-01"), days: 1, bids: [], sold_for: 18 }
  jeans = Listing { ..coat(), kind: :jeans, days_listed: 0, earlier_offers: [], days_left: 2 }
  plan = Plan.of(jeans, bids.map(bid => MadeUpSale { ..sale, bids: [bid] }))

  // 0.6201 × 19.25 is 11.937, and 11.937 + 0.313 × (28.25 − 11.937) is 17.043.
  expect plan.days.map(day => day.waiting) == [17.04, 11.94, 0]
  expect plan.days.filter_map(day => day.lowest) == [27.54, 21.88, 8.61]
  expect plan.lowest_to_counter() == some(22.04)
  expect plan.first_day_for(22)?.date == date("2027-01-09")
  expect is_near(plan.chances_sold()[1], 0.313)
  expect is_near(plan.chances_sold()[2], 0.313 + 0.687 * 0.6201)
}

test "the weeks run from today, and end with the last day" {
  expect week_starts(0) == [0]
  expect week_starts(14) == [0, 7, 14]
  expect week_starts(17) == [0, 7, 14, 17]
}

fn week_starts(days_left: listing.DaysLeft) -> List<Int> {
  plan_for(Listing { ..coat(), days_left }).weeks().map(day => day.days_ahead)
}

test "each of her answers moves the worth of waiting the way that it should" {
  usual = worth(coat())
  expect worth(Listing { ..coat(), condition: :unworn }) > usual
  expect worth(Listing { ..coat(), condition: :worn }) < usual
  expect worth(Listing { ..coat(), days_listed: 120 }) < usual
  expect worth(Listing { ..coat(), earlier_offers: [45] }) > usual
  expect worth(Listing { ..coat(), earlier_offers: [13] }) < usual
  expect worth(Listing { ..coat(), costs: Costs {} }) > usual
  expect worth(Listing { ..coat(), days_left: 7 }) < usual
  expect worth(Listing { ..coat(), fallback: 10 }) > usual
  expect worth(Listing { ..coat(), today: date("2027-06-01") }) < usual
}

test "every sort of clothes gets each sort of advice" {
  plan = plan_for(Listing { ..coat(), kind: each(Kind.all), condition: each(Condition.all) })
  expect plan.advise(5) == :decline and plan.advise(45) == :accept
  expect plan.advise(plan.lowest_to_counter() else panic("there's no lowest price")) is :counter(_)
}

test "there's no lowest price if the fallback beats the full price" {
  plan = plan_for(Listing { ..coat(), fallback: 37.26 })
  expect plan.days.all(day => day.lowest is none and day.waiting == 37.26)
  expect plan.advise(50) == :decline
  expect plan.chances_sold().all(chance => chance == 0.0)
}

test "the largest and smallest listings have plans" {
  price: listing.Price = each(0.01, 100_000)
  plan = plan_for(Listing {
    ..coat(),
    kind: each(Kind.all),
    price,
    days_listed: each(0, 9999),
    earlier_offers: List.filled(200, Amount(price)),
    costs: Costs {},
    days_left: 366,
  })

  expect plan.advise(price) == :accept
  expect plan.chances_sold().all(chance => 0.0 <= chance <= 1.0)
}

test "waiting and the lowest price allow for a small-sale fee" {
  today = plan_for(cheap_coat()).today()
  expect today.waiting == 8.33 and today.lowest == some(11.28)
}

test "an offer in the dip is taken at the price under it, if it's worse than waiting" {
  plan = plan_for(Listing { ..cheap_coat(fee: 0), fallback: 11 })
  expect plan.today().lowest == some(plan.today().waiting) and 12 < plan.today().waiting < 14
  expect plan.advise(each(14, 14.99, 18)) == :accept and plan.advise(15) == :accept_at(14.99)
  expect plan.first_day_for(15)?.days_ahead == some(0)
}

test "prices under a dip that goes below her fallback are still taken" {
  plan = plan_for(Listing { ..cheap_coat(), days_left: 0, fallback: 12.02 })
  expect plan.today().lowest == some(14.97)
  expect plan.advise(each(14.97, 14.99, 15.02)) == :accept
  expect plan.advise(each(15, 15.01)) == :accept_at(14.99)
  expect plan.first_day_for(14.99)?.days_ahead == some(0)
}

test "small sales add to waiting, though the dip goes below her fallback" {
  free = Listing { ..cheap_coat(fee: 0), fallback: 12.02 }
  expect worth(free) > worth(Listing { ..free, costs: Costs { fee_rate: 20 } })
}

test "waiting can be worth more than the full price leaves, which is still taken" {
  plan = plan_for(Listing { ..cheap_coat(fee: 0), price: 15, fallback: 11.90 })
  expect plan.today().waiting > 12 and plan.advise(15) == :accept_at(14.99)
}

test "a listed price just under the dip is taken, and a higher offer is taken at that price" {
  plan = plan_for(Listing { ..cheap_coat(), price: 14.99, days_left: 0, fallback: 12.02 })
  expect plan.today().lowest == some(14.97)
  expect plan.advise(15) == :accept_at(14.99) and plan.advise(each(14.99, 15.02)) == :accept
}
