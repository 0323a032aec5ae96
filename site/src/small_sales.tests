// Tries every cent of a cheap listing with a small-sale fee, and compares the lowest price and the
// advice with a slow model. The model is written from README.md, and works in cents.
import ./advice { Advice }
import ./bargaining
import ./costs { Costs, SmallSale }
import ./helpers { coat, rounds_of }
import ./listing { Listing }
import ./money { Percent, Usd }
import ./plan { Plan }
import ./rounds { Rounds }
import ./sales

// It's above the listed price and the small-sale limit of each listing here.
const top = 2000

data Model { listed: Int, rate: Int, fee: Int, under: Int, postage: Int, fallback: Int }

fn Model.kept(self, price: Int) -> Int {
  price - @postage - if price < @under { @fee } else { (price * @rate + 50) / 100 }
}

// No offer from this one up leaves less than her fallback.
fn Model.safe_from(self) -> Int {
  for price in reverse 0..=top {
    if @kept(price) < @fallback { return price + 1 }
  }

  0
}

fn Model.plan(self) -> Plan {
  costs = Costs {
    fee_rate: Percent(@rate),
    postage: Usd.units(@postage),
    small_sale: SmallSale { fee: Usd.units(@fee), under: Usd.units(@under) },
  }

  (price, fallback) = (Usd.units(@listed), Usd.units(@fallback))
  listed = Listing { ..coat(), price, earlier_offers: [], costs, fallback }
  Plan.of(listed, sales.similar_sales(:coat, :good))
}

table rank(advice: Advice) -> Int {
  :decline    => 0
  :counter(_) => 1
  :accept     => 2
}

test "the advice follows the model, and keeps its promises, on each side of the dip" {
  set_time_limit(120s)
  model = Model {
    listed: each(1400, 1500, 1850),
    rate: 20,
    fee: each(0, 295, 500),
    under: each(1450, 1500),
    postage: 100,
    fallback: each(0, 1050, 1102),
  }

  plan = model.plan()
  (waiting, safe_from) = (plan.today().waiting.units, model.safe_from())
  lowest = List
    .filled_by(model.listed + 1, price => price)
    .first_where(price => price >= safe_from and model.kept(price) >= waiting)
  expect plan.today().lowest?.units == lowest

  for rounds in [Rounds(), rounds_of([(9, 14)]), rounds_of([(9, 15)]), rounds_of([(8, 18)])] {
    asking = rounds.asking_price(plan.listing.price).units
    var before = 0
    for offer in 800..=top {
      advice = bargaining.advise(plan, rounds, Usd.units(offer))
      is_enough = (lowest is some(least) and offer >= least) or offer >= asking
      expect (advice == :accept) == (is_enough and offer >= safe_from)
      expect rank(advice) >= before
      before = rank(advice)

      :counter(price) = advice else continue
      expect offer < price.units <= asking and price.units >= safe_from
      expect model.kept(price.units) >= waiting or price.units == asking
    }
  }
}
