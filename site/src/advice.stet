// Whether to accept an offer, counter it or decline it.
import ./costs { Costs }
import ./haggling { Haggling }
import ./money { Amount, Usd }

pub type Advice = accept | counter(Amount) | decline

// All that an offer is weighed against. `waiting` is what she can expect to clear if she passes.
pub data Position { listed: Amount, costs: Costs, waiting: Amount, haggling: Haggling }

// The lowest price that's as good as waiting, or none if not even the listed price is.
pub fn Position.lowest_price(self) -> Amount? { @costs.lowest_price(@waiting, @listed) }

pub fn Position.advise(self, offer: Amount) -> Advice {
  claim (result is :accept) == (@costs.proceeds(offer) >= @waiting)
  claim if result is :counter(price) { offer < price <= @listed }

  // She's never told to pay to be rid of it, or to ask for a price that's worse than waiting.
  claim if result is :accept { @costs.proceeds(offer) >= 0 }
  claim if result is :counter(price) { @costs.proceeds(price) >= @waiting }

  // A counter is within the buyer's reach, and they're only turned away if no such price would do.
  claim if result is :counter(price) { price * 100 <= offer * @haggling.reach }
  claim if result is :decline {
    every price: Amount {
      if price <= @listed and price * 100 <= offer * @haggling.reach {
        @costs.proceeds(price) < @waiting
      }
    }
  }

  if @costs.proceeds(offer) >= @waiting { return :accept }
  lowest = @lowest_price() else return :decline
  if offer < @haggling.lowest_opening(lowest) { return :decline }
  :counter(@best_counter(offer, lowest))
}

// Asking for more gains more if the buyer agrees, but fewer do. This finds the best balance.
fn Position.best_counter(self, offer: Amount, lowest: Amount) -> Amount {
  require lowest <= @listed
  claim lowest <= result <= @listed
  claim result == lowest or result * 100 <= offer * @haggling.reach

  var best = lowest
  for top in @haggling.top_prices(offer) {
    price = min(top, @listed)
    if price > lowest and @expected_gain(offer, price) > @expected_gain(offer, best) {
      best = price
    }
  }

  best
}

fn Position.expected_gain(self, offer: Amount, counter: Amount) -> F64 {
  @haggling.chance_of_yes(offer, counter) * F64(@costs.proceeds(counter) - @waiting)
}
