// How far buyers come up when they're countered, going by the similar sales.
import ./money { Amount, Usd }
import ./made_up_sales { MadeUpSale }

// A buyer's top price, as a percentage of their first offer.
pub type Stretch = Int where 100 <= it <= 1000

pub data Buyers {
  stretches: List<Stretch>,
  // One buyer in ten came up this far. A counter that needs more isn't worth sending.
  reach: Stretch,
}

pub fn Buyers.of(similar: [MadeUpSale]) -> Buyers {
  // At least one buyer in ten came up as far as the reach, and fewer went beyond it.
  claim result.stretches.count(stretch => stretch >= result.reach) * 10 >= result.stretches.size
  claim result.stretches.count(stretch => stretch > result.reach) * 10 < result.stretches.size

  // Someone who offered the full price had nothing to haggle over.
  bids = similar.flat_map(sale => sale.bids.filter(bid => bid.opening < sale.listed))
  stretches = bids.map(bid => Stretch(bid.top * 100 / bid.opening)).sorted()
  Buyers { reach: stretches[stretches.size * 9 / 10], stretches }
}

// How many of the buyers would come up from `offer` to `price`.
pub fn Buyers.willing(self, offer: Amount, price: Usd) -> Size {
  @stretches.count(stretch => offer * stretch >= price * 100)
}

pub fn Buyers.chance_of_yes(self, offer: Amount, price: Usd) -> F64 {
  F64(@willing(offer, price)) / F64(@stretches.size)
}

pub fn Buyers.is_within_reach(self, offer: Amount, price: Usd) -> Bool {
  offer * @reach >= price * 100
}

// The lowest offer from which `price` is within reach.
pub fn Buyers.lowest_opening(self, price: Amount) -> Amount {
  claim result <= price
  claim every offer: Amount { (offer >= result) == (offer * @reach >= price * 100) }

  Usd.units((price.units * 100).ceil_div(@reach))
}
