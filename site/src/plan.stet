// A listing's lowest price for each day until its deadline, and the advice that follows from it.
import time { Date }
import ./advice { Advice, Position }
import ./forecast { Forecast }
import ./buyers { Buyers }
import ./listing { Listing }
import ./money { Amount }
import ./made_up_sales { MadeUpSale }
import ./waiting

pub data Day {
  days_ahead: Int,
  date: Date,
  // What she can expect to clear if she passes on this day's offer.
  waiting: Amount,
  // It's none if no price up to the listed one would do.
  lowest: Amount?,
}

pub type Plan {
  pub readonly listing: Listing,
  pub readonly forecast: Forecast,
  pub readonly buyers: Buyers,
  // These run from today to the deadline.
  pub readonly days: List<Day>,
}
  claim @days.size == @listing.days_left + 1
  claim every i, day in @days { day.days_ahead == i }
  claim @days[@listing.days_left].waiting == @listing.fallback
  claim every day in @days { day.lowest == @listing.lowest_price(day.waiting) }
  claim every day in @days { day.waiting >= @listing.fallback }
  // Waiting never promises more than her fallback, or some price up to the listed one, would leave.
  claim every day in @days { day.waiting == @listing.fallback or day.lowest is not none }
  claim every i in 1..@days.size { @days[i - 1].waiting >= @days[i].waiting }

pub fn Plan.of(listing: Listing, similar: [MadeUpSale]) -> Plan {
  claim result.listing == listing
  claim result.buyers == Buyers.of(similar)
  claim every i, day in result.days { listing.today.plus_days(i) == some(day.date) }

  expected = Forecast.of(listing, similar)
  takes = expected.offers.map(offer => listing.costs.proceeds(offer))
  worths = waiting.worth_by_day(takes, expected.chances, listing.fallback)
  days = List.filled_by(worths.size, i => plan_day(listing, i, worths[i]))
  Plan { listing, forecast: expected, buyers: Buyers.of(similar), days }
}

fn plan_day(listing: Listing, days_ahead: Int, worth: Amount) -> Day {
  lowest = listing.lowest_price(worth)
  Day { days_ahead, date: listing.day(days_ahead), waiting: worth, lowest }
}

pub fn Plan.today(self) -> Day { @days[0] }

// The first day of each week, counting from today, and then the last day.
pub fn Plan.weeks(self) -> List<Day> {
  claim result.size == Int(@listing.days_left).ceil_div(7) + 1
  claim every week, day in result { day == @days[min(7 * week, @listing.days_left)] }

  last = Int(@listing.days_left)
  List.filled_by(last.ceil_div(7) + 1, week => @days[min(7 * week, last)])
}

pub fn Plan.advise(self, offer: Amount) -> Advice {
  claim never panics
  claim terminates
  claim if result is :counter(price) { offer < price <= @listing.price }

  // The advice agrees with the worth of waiting and the lowest price that she's shown. An offer is
  // accepted just if it or a lower price is as good as waiting.
  claim result.is_yes() == any price: Amount {
    price <= offer and @listing.costs.proceeds(price) >= @today().waiting
  }

  claim if @listing.costs.small_sale is none {
    (result is :accept) == (@listing.costs.proceeds(offer) >= @today().waiting)
  }

  claim if @today().lowest is some(lowest) {
    result.is_yes() == (offer >= lowest) and if result is :counter(price) { price >= lowest }
  }

  claim if @lowest_to_counter() is some(least) { (result is :decline) == (offer < least) }

  // She never sells for less than waiting is worth, and only her fallback makes her refuse the full
  // price.
  claim result is :decline or @listing.costs.proceeds(result.price(offer)) >= @today().waiting
  claim if offer >= @listing.price and @listing.costs.proceeds(offer) >= @listing.fallback {
    result.is_yes()
  }

  // The claims about the best counter hold for this plan's own costs and buyers.
  spec own = Position {
    listed: @listing.price,
    costs: @listing.costs,
    waiting: @days[0].waiting,
    buyers: @buyers,
  }

  claim result == own.advise(offer)

  @position().advise(offer)
}

pub fn Plan.position(self) -> Position {
  Position {
    listed: @listing.price,
    costs: @listing.costs,
    waiting: @today().waiting,
    buyers: @buyers,
  }
}

// Offers below this are declined.
pub fn Plan.lowest_to_counter(self) -> Amount? { @buyers.lowest_opening(try @today().lowest) }

// Whether she'd accept this much from a new buyer.
pub fn Plan.is_enough_today(self, offer: Amount) -> Bool {
  claim result == @advise(offer).is_yes()

  @listing.costs.can_leave(@today().waiting, offer)
}

// The first day on which she'd accept this much.
pub fn Plan.first_day_for(self, offer: Amount) -> Day? {
  claim if result is some(first) { @days.has(first) }
  claim every day in @days {
    if day.lowest is some(lowest) {
      (offer >= lowest) == (result is some(first) and first.days_ahead <= day.days_ahead)
    }
  }

  claim (result is some(first) and first.days_ahead == 0) == @advise(offer).is_yes()

  @days.first_where(day => @listing.costs.can_leave(day.waiting, offer))
}

// For each day, the chance that a new offer has reached her lowest price by the end of it.
pub fn Plan.chances_sold(self) -> List<F64> {
  var sold: List<F64> = [0.0]
  for i, chance in @forecast.chances {
    share = @days[i + 1].lowest.map(lowest => @forecast.share_from(lowest)) else 0.0
    sold.push(sold[i] + (1.0 - sold[i]) * share * forecast.fraction(chance))
  }

  sold
}

pub proof fn the_lowest_price_never_rises(plan: Plan, day: Int) {
  require 1 <= day < plan.days.size
  claim if plan.days[day - 1].lowest is some(earlier) {
    plan.days[day].lowest is some(later) and later <= earlier
  }
}

pub proof fn no_lowest_price_loses_money(plan: Plan) {
  claim every day in plan.days {
    if day.lowest is some(lowest) {
      lowest <= plan.listing.price and plan.listing.costs.proceeds(lowest) >= plan.listing.fallback
    }
  }
}
