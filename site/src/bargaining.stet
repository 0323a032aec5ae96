// The advice on a buyer's offer, given the rounds that she has had with them.
import ./advice { Advice }
import ./listing { Listing }
import ./money { Amount }
import ./plan { Plan }
import ./rounds { Rounds }
import ./made_up_sales { MadeUpSale }

pub fn advise(plan: Plan, rounds: Rounds, offer: Amount) -> Advice {
  claim never panics
  claim terminates
  claim if rounds.all.is_empty() { result == plan.advise(offer) }
  spec asking = rounds.asking_price(plan.listing.price)
  claim if rounds.best_offer() is some(best) {
    follows_the_rules(plan, asking, best, offer, result)
  }

  // She never asks for less than she's offered, or for more than she has asked before.
  claim if result is :counter(price) {
    offer < price <= plan.listing.price
      and if rounds.all.last() is some(last) { price <= last.counter }
  }

  // A counter never leaves her less than the offer would, and leaves her more unless it's what her
  // asking price counts as.
  spec costs = plan.listing.costs
  claim if result is :counter(price) { costs.proceeds(price) >= costs.proceeds(offer) }
  claim if result is :counter(price) and costs.proceeds(price) == costs.proceeds(offer) {
    not rounds.all.is_empty() and price == plan.position().counts_as(asking)
  }

  // She's never told to turn down a full price that leaves her fallback, or any offer that leaves
  // her as much as waiting.
  claim if offer >= plan.listing.price and costs.proceeds(offer) >= plan.listing.fallback {
    result.is_yes()
  }

  claim if costs.proceeds(offer) >= plan.today().waiting { result is :accept }

  // Not even her word makes her sell for less than her fallback, or at a poor price.
  claim result is :decline or costs.proceeds(result.price(offer)) >= plan.listing.fallback
  claim result is :decline or plan.position().counts_as(result.price(offer)) == result.price(offer)

  // A yes at another price costs the buyer less, and leaves her more.
  claim if result is :accept_at(price) {
    price < offer and costs.proceeds(price) > costs.proceeds(offer)
  }

  best = rounds.best_offer() else return plan.advise(offer)
  position = plan.position()
  counted = counted_asking_price(plan, rounds)
  if offer >= counted and leaves_her_fallback(plan, position.counts_as(offer)) {
    return position.yes_to(offer)
  }

  // With no lowest price, no price up to the listed one leaves her fallback.
  lowest = plan.today().lowest else return :decline
  if offer >= lowest { return position.yes_to(offer) }
  if not leaves_her_fallback(plan, counted) { return :decline }

  matched = counted - max(offer - best, 0)
  :counter(position.rounded_up(max(matched, lowest), counted))
}

// What her asking price counts as in a haggle's rules. It's only different if that price is poor.
pub fn counted_asking_price(plan: Plan, rounds: Rounds) -> Amount {
  plan.position().counts_as(rounds.asking_price(plan.listing.price))
}

// The offer got a yes, though it wouldn't from a new buyer.
pub fn is_taken_on_her_word(plan: Plan, offer: Amount, advice: Advice) -> Bool {
  // Any other offer is taken just if today is the first day on which it's enough.
  claim every rounds: Rounds {
    if advice == advise(plan, rounds, offer) {
      advice.is_yes()
        == (result or (plan.first_day_for(offer) is some(first) and first.days_ahead == 0))
    }
  }

  advice.is_yes() and not plan.is_enough_today(offer)
}

fn leaves_her_fallback(plan: Plan, price: Amount) -> Bool {
  plan.listing.costs.proceeds(price) >= plan.listing.fallback
}

// The three rules for a later offer, of which the first that fits applies.
pub spec fn follows_the_rules(
  plan: Plan,
  asking: Amount,
  best: Amount,
  offer: Amount,
  advice: Advice,
) -> Bool {
  (costs, fallback, lowest) = (plan.listing.costs, plan.listing.fallback, plan.days[0].lowest)
  (counted, taken) = (plan.position().counts_as(asking), plan.position().counts_as(offer))
  is_yes = if taken == offer { advice is :accept } else { advice == :accept_at(taken) }
  if lowest is some(least) and offer >= least { return is_yes }
  if offer >= counted and costs.proceeds(taken) >= fallback { return is_yes }
  if costs.proceeds(counted) < fallback { return advice is :decline }

  least = lowest else return false
  come_down = if offer > best { counted.units - (offer.units - best.units) } else { counted.units }
  rounded_up = (max(come_down, least.units) + 99) / 100 * 100
  :counter(price) = advice else return false
  if costs.small_sale is none { return price.units == min(rounded_up, counted.units) }

  // It goes on up past any whole dollar that's in the dip, and so is worse than waiting.
  waiting = plan.days[0].waiting
  min(rounded_up, counted.units) <= price.units <= counted.units
    and (price == counted or (price.units % 100 == 0 and costs.proceeds(price) >= waiting))
    and every passed: Amount {
      if rounded_up <= passed.units < price.units and passed.units % 100 == 0 {
        costs.proceeds(passed) < waiting
      }
    }
}

// Where the advice turns from declining to countering, and from that to accepting.
pub data Zones { counter_from: Amount, accept_from: Amount }

pub fn zones(plan: Plan, rounds: Rounds) -> Zones? {
  claim (result is none) == (plan.today().lowest is none)
  claim if result is some(found) {
    found.counter_from <= found.accept_from <= plan.listing.price
  }

  claim if result is some(found) {
    every offer: Amount {
      (advise(plan, rounds, offer) is :decline) == (offer < found.counter_from)
        and advise(plan, rounds, offer).is_yes() == (offer >= found.accept_from)
    }
  }

  lowest = try plan.today().lowest
  if rounds.all.is_empty() {
    return Zones { counter_from: try plan.lowest_to_counter(), accept_from: lowest }
  }

  counted = counted_asking_price(plan, rounds)
  if leaves_her_fallback(plan, counted) {
    return Zones { counter_from: 0, accept_from: min(counted, lowest) }
  }

  break_even = try plan.listing.lowest_price(plan.listing.fallback)
  Zones { counter_from: break_even, accept_from: break_even }
}

pub proof fn a_higher_offer_never_fares_worse(
  plan: Plan,
  rounds: Rounds,
  low: Amount,
  high: Amount,
) {
  require low <= high
  claim if advise(plan, rounds, low).is_yes() { advise(plan, rounds, high).is_yes() }
  claim if advise(plan, rounds, high) is :decline { advise(plan, rounds, low) is :decline }

  // Once they're haggling, a buyer who offers more is never asked for more.
  claim if not rounds.all.is_empty()
      and advise(plan, rounds, low) is :counter(first)
      and advise(plan, rounds, high) is :counter(second) {
    second <= first
  }
}

// If she's told to take an offer at a lower price, entering that price gets a plain yes.
pub proof fn the_lower_price_is_taken_as_it_is(plan: Plan, rounds: Rounds, offer: Amount) {
  claim if advise(plan, rounds, offer) is :accept_at(price) {
    advise(plan, rounds, price) is :accept
  }
}

// An earlier offer under a quarter of the listed price changes nothing that's worked out, wherever
// it is in the list.
pub proof fn a_joke_offer_counts_for_nothing(
  listing: Listing,
  joked: Listing,
  joke: Amount,
  at: Size,
  similar: [MadeUpSale],
) {
  require joke.units * 4 < listing.price.units, at <= listing.earlier_offers.size
  require joked == Listing { ..listing, earlier_offers: joked.earlier_offers }
  require joked.earlier_offers
    == listing.earlier_offers[..at] + [joke] + listing.earlier_offers[at..]

  claim if Plan.of(listing, similar) returns before and Plan.of(joked, similar) returns after {
    identical(after.forecast, before.forecast)
      and after.days == before.days
      and every rounds: Rounds {
        every offer: Amount {
          advise(after, rounds, offer) == advise(before, rounds, offer)
        }
      }
  }

  prove joked.serious_offers() == listing.serious_offers()
  prove if Plan.of(listing, similar) returns before and Plan.of(joked, similar) returns after {
    identical(after.forecast, before.forecast)
  }

  prove if Plan.of(listing, similar) returns before and Plan.of(joked, similar) returns after {
    every i, day in after.days { day.waiting == before.days[i].waiting }
  }

  prove if Plan.of(listing, similar) returns before and Plan.of(joked, similar) returns after {
    after.days == before.days
  }
}
