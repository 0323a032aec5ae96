// A listing's lowest price for each day until its deadline, and the advice that follows from it.
import time { Date }
import ./advice { Advice, Position }
import ./forecast { Forecast }
import ./haggling { Haggling }
import ./listing { Listing }
import ./money { Amount, Usd }
import ./sales { Sale }
import ./waiting

pub data Day {
  days_ahead: Int,
  date: Date,
  // What she can expect to clear if she passes on this day's offer.
  waiting: Amount,
  // It's none if no price up to the listed one would do.
  lowest: Amount?,
}

pub type Plan {
  pub readonly listing: Listing,
  pub readonly forecast: Forecast,
  pub readonly haggling: Haggling,
  // These run from today to the deadline.
  pub readonly days: List<Day>,
}
  claim @days.size == @listing.days_left + 1
  claim every i, day in @days { day.days_ahead == i }
  claim @days[@listing.days_left].waiting == @listing.fallback
  claim every day in @days { day.lowest == @listing.lowest_price(day.waiting) }
  claim every day in @days { day.waiting >= @listing.fallback }
  claim every day in @days {
    day.waiting <= max(@listing.fallback, @listing.costs.proceeds(@listing.price))
  }
  claim @listing.price >= @listing.floor() or @days[0].waiting == @listing.fallback
  claim every i in 1..@days.size { @days[i - 1].waiting >= @days[i].waiting }

pub fn Plan.of(listing: Listing, similar: [Sale]) -> Plan {
  claim result.listing == listing
  claim result.haggling == Haggling.of(similar)
  claim every i, day in result.days { listing.today.plus_days(i) == some(day.date) }

  expected = Forecast.of(listing, similar)
  takes = expected.offers.map(offer => take_from(listing, offer))
  worths = waiting.worth_by_day(takes, expected.chances, listing.fallback)

  // A small sale can leave more than the full price, but she's never told to hold out for one.
  most = max(listing.fallback, take_from(listing, listing.price))
  days = List.filled_by(worths.size, i => plan_day(listing, i, min(worths[i], most)))
  Plan { listing, forecast: expected, haggling: Haggling.of(similar), days }
}

// An offer that's ruled out brings her nothing.
fn take_from(listing: Listing, offer: Amount) -> Usd {
  if offer < listing.floor() { 0 } else { listing.costs.proceeds(offer) }
}

fn plan_day(listing: Listing, days_ahead: Int, worth: Amount) -> Day {
  lowest = listing.lowest_price(worth)
  Day { days_ahead, date: listing.day(days_ahead), waiting: worth, lowest }
}

pub fn Plan.today(self) -> Day { @days[0] }

// The first day of each week, counting from today, and then the last day.
pub fn Plan.weeks(self) -> List<Day> {
  claim result.size == Int(@listing.days_left).ceil_div(7) + 1
  claim every week, day in result { day == @days[min(7 * week, @listing.days_left)] }

  last = Int(@listing.days_left)
  List.filled_by(last.ceil_div(7) + 1, week => @days[min(7 * week, last)])
}

pub fn Plan.advise(self, offer: Amount) -> Advice {
  claim never panics
  claim terminates
  claim if result is :counter(price) { offer < price <= @listing.price }

  // The advice agrees with the worth of waiting and the lowest price that she's shown. An offer is
  // accepted just if it's safe, and it or a lower price that's safe is as good as waiting.
  claim (result is :accept) == any price: Amount {
    price <= offer
      and @listing.costs.proceeds(price) >= @today().waiting
      and @listing.costs.is_safe(price, @listing.fallback)
  }

  claim if @listing.costs.small_sale is none {
    (result is :accept) == (@listing.costs.proceeds(offer) >= @today().waiting)
  }

  claim if @today().lowest is some(lowest) {
    (result is :accept) == (offer >= lowest) and if result is :counter(price) { price >= lowest }
  }

  claim if @lowest_to_counter() is some(least) { (result is :decline) == (offer < least) }

  // She never sells for less than her fallback, and only that makes her refuse the full price.
  claim if result is :accept { @listing.costs.proceeds(offer) >= @listing.fallback }
  claim if result is :counter(price) { @listing.costs.proceeds(price) >= @listing.fallback }
  claim if offer >= @listing.price and @listing.costs.is_safe(offer, @listing.fallback) {
    result is :accept
  }

  // The claims about the best counter hold for this plan's own costs and buyers.
  spec own = Position {
    listed: @listing.price,
    costs: @listing.costs,
    waiting: @days[0].waiting,
    haggling: @haggling,
    floor: @listing.floor(),
  }

  claim result == own.advise(offer)

  @position().advise(offer)
}

pub fn Plan.position(self) -> Position {
  Position {
    listed: @listing.price,
    costs: @listing.costs,
    waiting: @today().waiting,
    haggling: @haggling,
    floor: @listing.floor(),
  }
}

// Offers below this are declined.
pub fn Plan.lowest_to_counter(self) -> Amount? { @haggling.lowest_opening(try @today().lowest) }

// The first day on which she'd accept this much.
pub fn Plan.first_day_for(self, offer: Amount) -> Day? {
  claim if result is some(first) { @days.has(first) }
  claim every day in @days {
    if day.lowest is some(lowest) {
      (offer >= lowest) == (result is some(first) and first.days_ahead <= day.days_ahead)
    }
  }

  claim (result is some(first) and first.days_ahead == 0) == (@advise(offer) is :accept)

  @days.first_where(day => @listing.costs.can_leave(day.waiting, @listing.floor(), offer))
}

// For each day, the chance that a new offer has reached her lowest price by the end of it.
pub fn Plan.chances_sold(self) -> List<F64> {
  var sold: List<F64> = [0.0]
  for i, chance in @forecast.chances {
    share = @days[i + 1].lowest.map(lowest => @forecast.share_from(lowest)) else 0.0
    sold.push(sold[i] + (1.0 - sold[i]) * share * forecast.fraction(chance))
  }

  sold
}

pub proof fn a_higher_offer_never_fares_worse(plan: Plan, low: Amount, high: Amount) {
  require low <= high
  claim if plan.advise(low) is :accept { plan.advise(high) is :accept }
  claim if plan.advise(high) is :decline { plan.advise(low) is :decline }
}

pub proof fn the_lowest_price_never_rises(plan: Plan, day: Int) {
  require 1 <= day < plan.days.size
  claim if plan.days[day - 1].lowest is some(earlier) {
    plan.days[day].lowest is some(later) and later <= earlier
  }
}

pub proof fn no_lowest_price_loses_money(plan: Plan) {
  claim every day in plan.days {
    if day.lowest is some(lowest) {
      lowest <= plan.listing.price and plan.listing.costs.proceeds(lowest) >= plan.listing.fallback
    }
  }
}
