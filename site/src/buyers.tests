import ./helpers { date }
import ./made_up_sales { Bid }

// Ten buyers opened at $20, and came up by $0 to $9. Another offered the full price.
fn ten_buyers() -> Buyers {
  bids = List.filled_by(10, i => Bid { opening: 20, top: 29 - i }) + [Bid { opening: 40, top: 40 }]
  Buyers.of([
    MadeUpSale { listed: 40, listed_on: date("2025-01-01"), days: 30, bids, sold_for: 40 },
  ])
}

test "the reach is how far one buyer in ten came up" {
  expect ten_buyers().reach == 145
  expect ten_buyers().lowest_opening(29) == 20
  expect ten_buyers().lowest_opening(30) == 20.69
}

test "the chance of a yes is the share of buyers who came up that far" {
  expect ten_buyers().chance_of_yes(40, 50) == 0.5
  expect ten_buyers().chance_of_yes(40, 50.01) == 0.4
  expect ten_buyers().chance_of_yes(40, 59) == 0.0
}
