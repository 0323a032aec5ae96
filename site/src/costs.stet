// What a sale leaves the seller, after fees and postage.
import json { Json }
import ./money { Amount, FeeRate, Usd }

pub data Costs { fee_rate: FeeRate = 0, flat_fee: Amount = 0, postage: Amount = 0 }
pub Costs is Json

// The site's percentage of the price.
pub fn Costs.commission(self, price: Amount) -> Usd {
  // It's the nearest cent to the true share, and half a cent goes to the site.
  claim -5000 < result.units * 10_000 - price.units * @fee_rate.units <= 5000
  claim 0 <= result <= price

  Usd.units((price.units * @fee_rate.units + 5000) / 10_000)
}

// What she keeps. It's negative if the sale would cost her money.
pub fn Costs.proceeds(self, price: Amount) -> Usd {
  // Every cent that the buyer pays is accounted for.
  claim result + @commission(price) + @flat_fee + @postage == price
  claim result <= price

  price - @commission(price) - @flat_fee - @postage
}

// However the fee rounds, a higher price never leaves her less.
pub proof fn more_never_pays_less(costs: Costs, low: Amount, high: Amount) {
  require low <= high
  claim costs.proceeds(low) <= costs.proceeds(high)
}

// The lowest price that leaves her `wanted`, or none if not even `ceiling` does.
pub fn Costs.lowest_price(self, wanted: Usd, ceiling: Amount) -> Amount? {
  claim (result is none) == (@proceeds(ceiling) < wanted)
  claim if result is some(lowest) {
    lowest <= ceiling and every price: Amount { (@proceeds(price) >= wanted) == (price >= lowest) }
  }

  if @proceeds(ceiling) < wanted { return none }
  var low: Amount = 0, high = ceiling
  while low < high {
    middle: Amount = Usd.units((low.units + high.units) / 2)
    if @proceeds(middle) >= wanted { high = middle } else { low = middle + 0.01 }
  }

  high
}
