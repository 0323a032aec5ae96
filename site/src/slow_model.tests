// Tries every cent of a cheap listing with a small-sale fee, and compares the lowest price and the
// advice with a slow model. The model is written from README.md, and works in cents.
import ./advice { Advice }
import ./bargaining
import ./costs { Costs, SmallSale }
import ./helpers { coat, plan_for, rounds_of }
import ./listing { Listing }
import ./money { Percent, Usd }
import ./plan { Plan }
import ./rounds { Rounds }

// It's above the listed price and the small-sale limit of each listing here.
const top = 3100

data Model { listed: Int, rate: Int, fee: Int, under: Int, postage: Int, fallback: Int }

fn Model.kept(self, price: Int) -> Int {
  price - @postage - if price < @under { @fee } else { (price * @rate + 50) / 100 }
}

// A poor price counts as the one that's a cent under the limit.
fn Model.counted(self, price: Int, waiting: Int) -> Int {
  is_poor = price >= @under and @kept(price) < waiting and @kept(price) < @kept(@under - 1)
  if is_poor { @under - 1 } else { price }
}

// The first whole dollar from `price` that's as good as waiting, and at most `ceiling`.
fn Model.rounded_up(self, price: Int, ceiling: Int, waiting: Int) -> Int {
  for dollar in price.ceil_div(100) * 100..ceiling by 100 {
    if @kept(dollar) >= waiting { return dollar }
  }

  ceiling
}

fn Model.plan(self) -> Plan {
  costs = Costs {
    fee_rate: Percent(@rate),
    postage: Usd.units(@postage),
    small_sale: SmallSale { fee: Usd.units(@fee), under: Usd.units(@under) },
  }

  (price, fallback) = (Usd.units(@listed), Usd.units(@fallback))
  plan_for(Listing { ..coat(), price, earlier_offers: [], costs, fallback })
}

table rank(advice: Advice) -> Int {
  :decline      => 0
  :counter(_)   => 1
  :accept       => 2
  :accept_at(_) => 2
}

test "the advice follows the model, and keeps its promises, on each side of the dip" {
  set_time_limit(120s)
  model = Model {
    listed: each(1400, 1500, 1850, 3000),
    rate: 20,
    fee: each(0, 295, 500),
    under: each(1450, 1500),
    postage: 100,
    fallback: each(0, 1050, 1102),
  }

  plan = model.plan()
  waiting = plan.today().waiting.units
  enough =
    List.filled_by(top + 1, price => price).first_where(price => model.kept(price) >= waiting)
  lowest = if enough is some(least) and least <= model.listed { enough } else { none }
  expect plan.today().lowest?.units == lowest

  for rounds in [Rounds(), rounds_of([(9, 14)]), rounds_of([(9, 15)]), rounds_of([(8, 18)])] {
    asking = rounds.asking_price(plan.listing.price).units
    counted = model.counted(asking, waiting)
    var before = 0
    for offer in 800..=top {
      advice = bargaining.advise(plan, rounds, Usd.units(offer))
      expect rank(advice) >= before
      before = rank(advice)

      taken = model.counted(offer, waiting)
      is_yes = if rounds.all.is_empty() {
        enough is some(least) and offer >= least
      } else {
        (lowest is some(least) and offer >= least)
          or (offer >= counted and model.kept(taken) >= model.fallback)
      }

      expect (advice == :accept) == (is_yes and taken == offer)
      expect (advice == :accept_at(Usd.units(taken))) == (is_yes and taken != offer)
      if is_yes {
        expect model.kept(taken) >= model.fallback
        continue
      }

      expect offer < model.listed or model.kept(offer) < model.fallback
      if rounds.best_offer() is some(best) {
        expect (advice == :decline) == (model.kept(counted) < model.fallback)
        if advice is :counter(price) and lowest is some(least) {
          matched = counted - max(offer - best.units, 0)
          expect price.units == model.rounded_up(max(matched, least), counted, waiting)
        }
      }

      :counter(price) = advice else continue
      expect offer < price.units <= asking
      expect model.kept(price.units) >= max(model.kept(offer), model.fallback)
      expect model.kept(price.units) >= waiting or price.units == counted
    }
  }
}
