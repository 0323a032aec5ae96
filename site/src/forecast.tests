import ./helpers { coat, date, is_near }
import ./made_up_sales { Bid }

// These drew one offer a day while they were new, of 40% and 80% of the price.
fn two_sales() -> List<MadeUpSale> {
  [8, 16].map(opening => MadeUpSale {
    listed: 20,
    listed_on: date("2025-01-01"),
    days: 1,
    bids: [Bid { opening, top: 18 }],
    sold_for: 18,
  })
}

fn new_jeans() -> Listing {
  Listing { ..coat(), kind: :jeans, days_listed: 0, earlier_offers: [], days_left: 2 }
}

test "a new listing expects what the similar sales got, scaled to its price" {
  forecast = Forecast.of(new_jeans(), two_sales())
  expect forecast.offers == [20, 40]

  // These are 1 - e^(-60/61) and 1 - e^(-60/62).
  expect forecast.chances == [6260, 6201]
  expect is_near(forecast.expected_offers(), 1.2461)
}

test "a low earlier offer means more offers, but lower ones" {
  forecast = Forecast.of(Listing { ..new_jeans(), earlier_offers: [15] }, two_sales())
  expect is_near(forecast.pace, 1.25) and is_near(forecast.height, 0.9)
  expect forecast.offers == [18, 36]
}

test "a day with no offers lowers the pace" {
  forecast = Forecast.of(Listing { ..new_jeans(), days_listed: 1 }, two_sales())
  expect is_near(forecast.usual_offers_by_now, 1.0) and is_near(forecast.pace, 0.8)
}

test "nobody is expected to pay over the price, whatever was offered before" {
  forecast = Forecast.of(Listing { ..new_jeans(), earlier_offers: [90, 90, 50, 50] }, two_sales())
  expect forecast.offers == [27, 50]
}

test "a coat's chances halve as February ends" {
  late = Listing { ..coat(), today: date("2027-02-27"), days_left: 2 }
  chances = Forecast.of(late, made_up_sales.similar_to(:coat, :good)).chances
  expect 48 <= chances[1] * 100 / chances[0] <= 52
}

test "only a higher offer counts as a better one" {
  forecast = Forecast.of(new_jeans(), two_sales())
  expect is_near(forecast.chance_of_better(20), 1.0 - (1.0 - 0.313) * (1.0 - 0.31005))
  expect forecast.chance_of_better(40) == 0.0
}
