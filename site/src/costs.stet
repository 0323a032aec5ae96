// What a sale leaves the seller, after fees and postage.
import json { Json }
import ./money { Amount, FeeRate, Usd }

// On a price below `under`, the site takes `fee` in place of its percentage.
pub data SmallSale { fee: Amount, under: Amount }
pub SmallSale is Json

pub data Costs {
  fee_rate: FeeRate = 0,
  flat_fee: Amount = 0,
  postage: Amount = 0,
  small_sale: SmallSale? = none,
}

pub Costs is Json

// The site takes its percentage of this price and all above it.
pub fn Costs.percentage_from(self) -> Amount { @small_sale?.under else 0 }

// What the site takes from the price.
pub fn Costs.commission(self, price: Amount) -> Usd {
  claim @charges(result.units, price)
  claim result >= 0 and (result <= price or price < @percentage_from())

  if @small_sale is some(small) and price < small.under { return small.fee }
  Usd.units((price.units * @fee_rate.units + 5000) / 10_000)
}

// A small sale pays just the small-sale fee, in full. Any other pays the nearest cent to the true
// share, and half a cent goes to the site.
pub spec fn Costs.charges(self, cents: Int, price: Usd) -> Bool {
  if @small_sale is some(small) and price < small.under {
    cents == small.fee.units
  } else {
    -5000 < cents * 10_000 - price.units * @fee_rate.units <= 5000
  }
}

// What she keeps. It's negative if the sale would cost her money.
pub fn Costs.proceeds(self, price: Amount) -> Usd {
  // Every cent that the buyer pays is accounted for.
  claim result + @commission(price) + @flat_fee + @postage == price
  claim result <= price

  price - @commission(price) - @flat_fee - @postage
}

// However the fee rounds, a higher price never leaves her less, so long as both pay the same kind
// of fee. Where the percentage takes over from a small-sale fee, what she keeps can dip.
pub proof fn more_never_pays_less(costs: Costs, low: Amount, high: Amount) {
  require low <= high, not (low < costs.percentage_from() <= high)
  claim costs.proceeds(low) <= costs.proceeds(high)
}

// Whether any price from `floor` to `ceiling` leaves her `wanted`.
pub fn Costs.can_leave(self, wanted: Usd, ceiling: Amount, floor: Amount = 0) -> Bool {
  claim result == any price: Amount { floor <= price <= ceiling and @proceeds(price) >= wanted }

  limit = @percentage_from()
  if floor < limit <= ceiling and @proceeds(limit - 0.01) >= wanted { return true }
  floor <= ceiling and @proceeds(ceiling) >= wanted
}

// The lowest price from `floor` to `ceiling` that leaves her `wanted`, if there is one.
pub fn Costs.lowest_price(self, wanted: Usd, ceiling: Amount, floor: Amount = 0) -> Amount? {
  claim (result is none) == not @can_leave(wanted, ceiling, floor: floor)
  claim if result is some(lowest) {
    floor <= lowest <= ceiling
      and @proceeds(lowest) >= wanted
      and every price: Amount { @can_leave(wanted, price, floor: floor) == (price >= lowest) }
  }

  if not @can_leave(wanted, ceiling, floor: floor) { return none }
  var low = floor, high = ceiling
  while low < high {
    invariant @can_leave(wanted, high, floor: floor)
    invariant low == floor or not @can_leave(wanted, low - 0.01, floor: floor)

    middle: Amount = Usd.units((low.units + high.units) / 2)
    if @can_leave(wanted, middle, floor: floor) { high = middle } else { low = middle + 0.01 }
  }

  high
}
