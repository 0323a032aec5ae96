// Whether to accept an offer, counter it or decline it.
import ./costs { Costs, more_never_pays_less }
import ./buyers { Buyers, Stretch }
import ./money { Amount, Usd }

// `accept_at` is a yes to a poor offer, at a lower price that leaves her more.
pub type Advice = accept | accept_at(Amount) | counter(Amount) | decline

pub fn Advice.is_yes(self) -> Bool { self is :accept | :accept_at(_) }

// The price that she names, or else the one that she's answering.
pub spec fn Advice.price(self, offer: Amount) -> Amount {
  match self {
    :accept_at(price) | :counter(price) => price
    :accept | :decline => offer
  }
}

// All that an offer is weighed against. `waiting` is what she can expect to clear if she passes.
pub data Position { listed: Amount, costs: Costs, waiting: Amount, buyers: Buyers }

// The lowest price that's as good as waiting, or none if there's none up to the listed price.
pub fn Position.lowest_price(self) -> Amount? { @costs.lowest_price(@waiting, @listed) }

// A price is poor if it's at or above the small-sale limit, and leaves less than both waiting and
// the price a cent under that limit. It then counts as that price, and any other as itself.
pub fn Position.counts_as(self, price: Amount) -> Amount {
  claim result
    == if @costs.small_sale is some(small)
        and 0 < small.under <= price
        and @costs.proceeds(price) < min(@waiting, @costs.proceeds(small.under - 0.01)) {
          small.under - 0.01
        } else {
          price
        }

  limit = @costs.percentage_from()
  if limit == 0 or price < limit or @would_do(price) { return price }
  under: Amount = limit - 0.01
  if @costs.proceeds(price) < @costs.proceeds(under) { under } else { price }
}

// How she says yes to an offer. Buyers gladly pay less.
pub fn Position.yes_to(self, offer: Amount) -> Advice {
  price = @counts_as(offer)
  if price == offer { :accept } else { :accept_at(price) }
}

pub fn Position.advise(self, offer: Amount) -> Advice {
  claim never panics
  claim terminates
  claim result.is_yes() == any price: Amount { price <= offer and @would_do(price) }
  claim if result.is_yes() { result == @yes_to(offer) }
  claim if result is :counter(price) { offer < price <= @listed }

  // She's never told to take or ask for a price that's worse than waiting.
  claim result is :decline or @would_do(result.price(offer))

  // A counter is within the buyer's reach, and they're only turned away if no such price would do.
  claim if result is :counter(price) { price * 100 <= offer * @buyers.reach }
  claim if result is :decline {
    every price: Amount {
      if price <= @listed and price * 100 <= offer * @buyers.reach { not @would_do(price) }
    }
  }

  // No round price that she could ask has a better expected gain. If she could ask none, the
  // counter is her lowest price.
  claim if result is :counter(price) {
    every other: Amount {
      if @is_round(other) and @could_ask(offer, other) {
        @is_round(price) and @gain(offer, other) <= @gain(offer, price)
      }
    }
  }

  claim if result is :counter(price) { @is_round(price) or @lowest_price() == some(price) }

  if @costs.can_leave(@waiting, offer) { return @yes_to(offer) }
  lowest = @lowest_price() else return :decline
  if offer < @buyers.lowest_opening(lowest) { return :decline }
  :counter(@best_counter(offer, lowest))
}

// It's as good as waiting.
pub fn Position.would_do(self, price: Amount) -> Bool { @costs.proceeds(price) >= @waiting }

// A round price is whole dollars, or else the price that it's listed at.
pub spec fn Position.is_round(self, price: Amount) -> Bool {
  price.units % 100 == 0 or price == @listed
}

pub spec fn Position.could_ask(self, offer: Amount, price: Amount) -> Bool {
  price <= @listed and price * 100 <= offer * @buyers.reach and @would_do(price)
}

// The cents by which a counter would have beaten waiting, added up over the buyers who'd agree.
pub spec fn Position.gain(self, offer: Amount, price: Amount) -> Int {
  agreeing = @buyers.stretches.count(stretch => would_pay(offer, stretch, price))
  agreeing * (@costs.proceeds(price).units - @waiting.units)
}

spec fn would_pay(offer: Amount, stretch: Stretch, price: Amount) -> Bool {
  price.units * 100 <= offer.units * stretch
}

// Asking for more gains more if the buyer agrees, but fewer do. This finds the best balance.
fn Position.best_counter(self, offer: Amount, lowest: Amount) -> Amount {
  proved require @lowest_price() == some(lowest)
  claim lowest <= result <= @listed
  claim result == lowest or (@is_round(result) and @could_ask(offer, result))
  claim every other: Amount {
    if @is_round(other) and @could_ask(offer, other) {
      @is_round(result) and @gain(offer, other) <= @gain(offer, result)
    }
  }

  var best = @rounded_up(lowest, @listed)
  if not @would_do(best) or not @buyers.is_within_reach(offer, best) { return lowest }

  candidates = @candidates(offer)
  for at, price in candidates {
    invariant @is_round(best) and @could_ask(offer, best)
    invariant every tried in candidates[..at] {
      if @could_ask(offer, tried) { @gain(offer, tried) <= @gain(offer, best) }
    }

    if price < lowest or not @buyers.is_within_reach(offer, price) { continue }
    if @total_gain(offer, price) > @total_gain(offer, best) { best = price }
  }

  best
}

// The first whole dollar from `price` that would do, or `ceiling` if there's none below that.
pub fn Position.rounded_up(self, price: Amount, ceiling: Amount) -> Amount {
  proved require @lowest_price() is some(lowest) and lowest <= price
  claim min(price, ceiling) <= result <= ceiling
  claim result == ceiling or (result.units % 100 == 0 and @would_do(result))
  claim if @costs.small_sale is none {
    result.units == min((price.units + 99) / 100 * 100, ceiling.units)
  }

  claim every other: Amount {
    if price <= other < result and other.units % 100 == 0 { not @would_do(other) }
  }

  // The next dollar can be in the dip after a small-sale fee, so this looks on from there.
  next_dollar = Usd(price.to_int(:ceiling))
  enough = @costs.lowest_price(@waiting, ceiling, floor: next_dollar) else return ceiling
  min(Usd(enough.to_int(:ceiling)), ceiling)
}

// Between two prices where buyers stop, asking for more loses nobody, and leaves her more unless
// it ends the small-sale fee. So only those prices are tried, and the last dollar with that fee.
fn Position.candidates(self, offer: Amount) -> List<Amount> {
  claim every price in result { @is_round(price) }
  claim every other: Amount {
    if @is_round(other) and @could_ask(offer, other) and @gain(offer, other) > 0 {
      any price in result {
        @could_ask(offer, price) and @gain(offer, other) <= @gain(offer, price)
      }
    }
  } by {
    // The least keen buyer who'd pay `other` stops at a price that all of those buyers would pay.
    agreeing = @buyers.stretches.filter(stretch => would_pay(offer, stretch, other))
    if other != @listed and agreeing.min() is some(least) {
      stop = @stopping_price(offer, least)
      price = if other < @costs.percentage_from() <= stop { @last_small_dollar() } else { stop }
      prove other <= price <= stop
      more_never_pays_less(@costs, other, price)
      prove @buyers.stretches.has(least) and @could_ask(offer, price)
      count_same(
        @buyers.stretches,
        stretch => would_pay(offer, stretch, other),
        stretch => would_pay(offer, stretch, price),
      )
      prove @gain(offer, other) <= @gain(offer, price)
    }
  }

  stops = @buyers.stretches.map(stretch => @stopping_price(offer, stretch))
  stops + [@listed, @last_small_dollar()]
}

// The last whole dollar that pays the small-sale fee, or 0, and at most the listed price.
fn Position.last_small_dollar(self) -> Amount {
  min(Usd(max(@costs.percentage_from().to_int(:ceiling) - 1, 0)), @listed)
}

// The last whole dollar within reach that a buyer with this stretch would pay, or the listed price.
fn Position.stopping_price(self, offer: Amount, stretch: Stretch) -> Amount {
  min(Usd(offer.units * min(stretch, @buyers.reach) / 10_000), @listed)
}

// It's the expected gain times the number of buyers, which keeps it exact.
fn Position.total_gain(self, offer: Amount, counter: Amount) -> i128 {
  claim result == @gain(offer, counter)

  i128((@costs.proceeds(counter) - @waiting).units) * i128(@buyers.willing(offer, counter))
}
