// What offers to expect. It starts from the similar sales, and leans toward what this listing has
// drawn so far.
import ./listing { Listing }
import ./money { Amount, Usd }
import ./made_up_sales { MadeUpSale }

// Chances are whole numbers out of this, so that the sums which use them can be proved.
pub const certain = 10_000
pub type Chance = Int where 0 <= it <= certain

pub data Forecast {
  // The next offer is equally likely to be any of these.
  offers: List<Amount>,
  // The chance of an offer on each day, from tomorrow to the deadline.
  chances: List<Chance>,
  // How many offers a similar listing would have had by now.
  usual_offers_by_now: F64,
  // How often this listing draws offers, and how high they are, where 1 is like the similar sales.
  pace: F64,
  height: F64,
}

// The similar sales count for as much as this many of the listing's own offers.
const weight_of_sales = 4.0

pub fn Forecast.of(listing: Listing, similar: [MadeUpSale]) -> Forecast {
  kind = listing.kind
  shares = similar.flat_map(sale => sale.bids.map(bid => F64(bid.opening) / F64(sale.listed)))
  usual_rate =
    F64(shares.size) / similar.sum(sale => kind.total_attention(sale.listed_on, sale.days))

  attention_so_far = kind.total_attention(listing.day(-listing.days_listed), listing.days_listed)
  usual_offers_by_now = usual_rate * attention_so_far
  earlier = listing.serious_offers()
  pace = (weight_of_sales + F64(earlier.size)) / (weight_of_sales + usual_offers_by_now)
  height = height_of_offers(earlier, listing.price, shares.sum() / F64(shares.size))

  Forecast {
    offers: shares.map(share => offer_of(listing.price, share * height)),
    chances: List.filled_by(listing.days_left, i => chance_on(listing, i + 1, usual_rate * pace)),
    usual_offers_by_now,
    pace,
    height,
  }
}

fn height_of_offers(earlier: [Amount], price: Amount, usual_share: F64) -> F64 {
  usual_offer = F64(price) * usual_share

  // An offer from before a price cut can be above today's price, and counts as the full price.
  own = earlier.sum(offer => F64(min(offer, price)) / usual_offer)
  (weight_of_sales + own) / (weight_of_sales + F64(earlier.size))
}

// Buyers offer whole dollars, and never more than they're asked for.
fn offer_of(price: Amount, share: F64) -> Amount {
  claim result <= price

  min(price, Usd((F64(price) * share).round().to_int_clamped(1, 100_000)))
}

fn chance_on(listing: Listing, days_ahead: Int, rate: F64) -> Chance {
  attention = listing.kind.attention(listing.day(days_ahead), listing.days_listed + days_ahead)
  at_least_one = 1.0 - (-rate * attention).exp()
  (at_least_one * F64(certain)).round().to_int_clamped(0, certain)
}

pub fn fraction(chance: Chance) -> F64 { F64(chance) / F64(certain) }

pub fn Forecast.expected_offers(self) -> F64 { @chances.sum(fraction) }

// The share of offers that will be for this much or more.
pub fn Forecast.share_from(self, price: Usd) -> F64 {
  F64(@offers.count(offer => offer >= price)) / F64(@offers.size)
}

// The chance that someone offers more than this before the deadline.
pub fn Forecast.chance_of_better(self, offer: Amount) -> F64 {
  share = @share_from(offer + 0.01)
  var none_yet = 1.0
  for chance in @chances { none_yet *= 1.0 - share * fraction(chance) }
  1.0 - none_yet
}
