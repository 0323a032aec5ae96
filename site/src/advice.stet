// Whether to accept an offer, counter it or decline it.
import ./costs { Costs }
import ./haggling { Haggling, Stretch }
import ./money { Amount, Usd }

pub type Advice = accept | counter(Amount) | decline

// All that an offer is weighed against. `waiting` is what she can expect to clear if she passes.
pub data Position { listed: Amount, costs: Costs, waiting: Amount, haggling: Haggling }

// The lowest price that's as good as waiting, or none if not even the listed price is.
pub fn Position.lowest_price(self) -> Amount? { @costs.lowest_price(@waiting, @listed) }

pub fn Position.advise(self, offer: Amount) -> Advice {
  claim never panics
  claim terminates
  claim (result is :accept) == (@costs.proceeds(offer) >= @waiting)
  claim if result is :counter(price) { offer < price <= @listed }

  // She's never told to pay to be rid of it, or to ask for a price that's worse than waiting.
  claim if result is :accept { @costs.proceeds(offer) >= 0 }
  claim if result is :counter(price) { @costs.proceeds(price) >= @waiting }

  // A counter is within the buyer's reach, and they're only turned away if no such price would do.
  claim if result is :counter(price) { price * 100 <= offer * @haggling.reach }
  claim if result is :decline {
    every price: Amount {
      if price <= @listed and price * 100 <= offer * @haggling.reach {
        @costs.proceeds(price) < @waiting
      }
    }
  }

  // No round price that she could ask has a better expected gain. If she could ask none, the
  // counter is her lowest price.
  claim if result is :counter(price) {
    every other: Amount {
      if @is_round(other) and @could_ask(offer, other) {
        @is_round(price) and @gain(offer, other) <= @gain(offer, price)
      }
    }
  }

  claim if result is :counter(price) { @is_round(price) or @lowest_price() == some(price) }

  if @costs.proceeds(offer) >= @waiting { return :accept }
  lowest = @lowest_price() else return :decline
  if offer < @haggling.lowest_opening(lowest) { return :decline }
  :counter(@best_counter(offer, lowest))
}

// A round price is whole dollars, or else the price that it's listed at.
pub spec fn Position.is_round(self, price: Amount) -> Bool {
  price.units % 100 == 0 or price == @listed
}

pub spec fn Position.could_ask(self, offer: Amount, price: Amount) -> Bool {
  price <= @listed and price * 100 <= offer * @haggling.reach and @costs.proceeds(price) >= @waiting
}

// The cents by which a counter would have beaten waiting, added up over the buyers who'd agree.
pub spec fn Position.gain(self, offer: Amount, price: Amount) -> Int {
  agreeing = @haggling.stretches.count(stretch => would_pay(offer, stretch, price))
  agreeing * (@costs.proceeds(price).units - @waiting.units)
}

spec fn would_pay(offer: Amount, stretch: Stretch, price: Amount) -> Bool {
  price.units * 100 <= offer.units * stretch
}

// Asking for more gains more if the buyer agrees, but fewer do. This finds the best balance.
fn Position.best_counter(self, offer: Amount, lowest: Amount) -> Amount {
  proved require @lowest_price() == some(lowest)
  claim lowest <= result <= @listed
  claim result == lowest or (@is_round(result) and @could_ask(offer, result))
  claim every other: Amount {
    if @is_round(other) and @could_ask(offer, other) {
      @is_round(result) and @gain(offer, other) <= @gain(offer, result)
    }
  }

  var best = min(Usd(lowest.to_int(:ceiling)), @listed)
  if not @haggling.is_within_reach(offer, best) { return lowest }

  candidates = @candidates(offer)
  for at, price in candidates {
    invariant @is_round(best) and @could_ask(offer, best)
    invariant every tried in candidates[..at] {
      if @could_ask(offer, tried) { @gain(offer, tried) <= @gain(offer, best) }
    }

    if price < lowest or not @haggling.is_within_reach(offer, price) { continue }
    if @total_gain(offer, price) > @total_gain(offer, best) { best = price }
  }

  best
}

// Between two prices where buyers stop, asking for more loses nobody. So only those are tried.
fn Position.candidates(self, offer: Amount) -> List<Amount> {
  claim every price in result { @is_round(price) }
  claim every other: Amount {
    if @is_round(other) and @could_ask(offer, other) and @gain(offer, other) > 0 {
      any price in result {
        @could_ask(offer, price) and @gain(offer, other) <= @gain(offer, price)
      }
    }
  } by {
    // The least keen buyer who'd pay `other` stops at a price that all of those buyers would pay.
    agreeing = @haggling.stretches.filter(stretch => would_pay(offer, stretch, other))
    if other != @listed and agreeing.min() is some(least) {
      price = @stopping_price(offer, least)
      prove @haggling.stretches.has(least) and @could_ask(offer, price)
      count_same(
        @haggling.stretches,
        stretch => would_pay(offer, stretch, other),
        stretch => would_pay(offer, stretch, price),
      )
      prove @gain(offer, other) <= @gain(offer, price)
    }
  }

  @haggling.stretches.map(stretch => @stopping_price(offer, stretch)) + [@listed]
}

// The last whole dollar within reach that a buyer with this stretch would pay, or the listed price.
fn Position.stopping_price(self, offer: Amount, stretch: Stretch) -> Amount {
  min(Usd(offer.units * min(stretch, @haggling.reach) / 10_000), @listed)
}

// It's the expected gain times the number of buyers, which keeps it exact.
fn Position.total_gain(self, offer: Amount, counter: Amount) -> i128 {
  claim result == @gain(offer, counter)

  i128((@costs.proceeds(counter) - @waiting).units) * i128(@haggling.willing(offer, counter))
}
