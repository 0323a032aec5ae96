// What the seller knows about one thing that she's selling. The offer that she's weighing is no
// part of it, so that offer can't move the bar that it's measured against.
import time { Date }
import ./clothes { Condition, Kind }
import ./costs { Costs }
import ./money { Amount }

pub type Price = Amount where it > 0
pub type DaysListed = Int where 0 <= it <= 9999
pub type DaysLeft = Int where 0 <= it <= 366

pub data Listing {
  kind: Kind,
  condition: Condition,
  price: Price,
  days_listed: DaysListed,
  earlier_offers: List<Amount>,
  costs: Costs,
  today: Date,
  days_left: DaysLeft,
  // What she'd clear if it's still there at the deadline, which is nothing if she gives it away.
  fallback: Amount,
}

pub fn Listing.day(self, days_ahead: Int) -> Date { clothes.after(@today, days_ahead) }

pub fn Listing.deadline(self) -> Date { @day(@days_left) }

// An earlier offer under a quarter of the listed price says nothing about the ones to come.
pub fn is_joke(offer: Amount, listed: Price) -> Bool { offer * 4 < listed }

// The earlier offers that count.
pub fn Listing.serious_offers(self) -> List<Amount> {
  claim result == @earlier_offers.filter(offer => offer.units * 4 >= @price.units)

  @earlier_offers.filter(offer => not is_joke(offer, @price))
}

// The lowest price that leaves her `wanted`, and isn't above the listed one.
pub fn Listing.lowest_price(self, wanted: Amount) -> Amount? { @costs.lowest_price(wanted, @price) }
