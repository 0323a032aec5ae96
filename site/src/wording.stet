// The advice, in words.
import ./advice { Advice }
import ./bargaining
import ./money { Amount, exact, spoken }
import ./plan { Day, Plan }
import ./rounds { Rounds }
import ./made_up_sales { MadeUpSale }

pub fn headline(advice: Advice) -> Text {
  claim says(result, advice)

  match advice {
    :accept => "Take it"
    :accept_at(price) => "Take it at {spoken(price)}"
    :counter(price) => "Counter at {spoken(price)}"
    :decline => "Decline"
  }
}

pub spec fn says(text: [u8], advice: Advice) -> Bool {
  (text == "Take it") == (advice is :accept)
    and (text == "Decline") == (advice is :decline)
    and text.starts_with("Take it") == advice.is_yes()
    and (if advice is :accept_at(price) { text == "Take it at " + spoken(price) })
    and if advice is :counter(price) { text == "Counter at " + spoken(price) }
}

pub fn awaiting(price: Amount) -> Text { "Waiting for an answer to {spoken(price)}" }

// Why the offer got that advice.
pub fn reason(plan: Plan, rounds: Rounds, offer: Amount, advice: Advice) -> Text {
  margin = plan.listing.costs.proceeds(offer) - plan.today().waiting
  comparison = if margin == 0 {
    "Their offer leaves you just as much as {alternative(plan)}."
  } else {
    "Their offer leaves you {exact(margin.abs())} {if margin > 0 { "more" } else { "less" }} than {alternative(plan)}."
  }

  step = match rounds.best_offer() {
    some(best) => about_a_later_offer(plan, rounds, best, offer, advice)
    none => about_a_first_offer(plan, offer, advice)
  }

  "{comparison} {step}"
}

// With no time left or no price that would do, waiting only leads to her fallback.
fn alternative(plan: Plan) -> Str {
  if plan.today().waiting > plan.listing.fallback {
    "you can expect from waiting"
  } else {
    unsold(plan)
  }
}

fn unsold(plan: Plan) -> Str {
  if plan.listing.fallback > 0 { "you'd get if it didn't sell" } else { "giving it away" }
}

// Why a poor price gives way to the one that's a cent under the small-sale limit.
fn about_the_dip(plan: Plan, poor: Amount, under: Amount) -> Text {
  costs = plan.listing.costs
  gain = exact(costs.proceeds(under) - costs.proceeds(poor))
  "From {spoken(costs.percentage_from())} the site takes its percentage, so {spoken(under)} leaves you {gain} more than {spoken(poor)}."
}

fn about_taking_less(plan: Plan, offer: Amount, price: Amount) -> Text {
  "{about_the_dip(plan, offer, price)} Buyers gladly pay less. Enter {spoken(price)} as their offer before you press “Sold for”."
}

fn about_a_first_offer(plan: Plan, offer: Amount, advice: Advice) -> Text {
  match (advice, plan.today().lowest) {
    (:accept, _) => "Say yes while they're keen."
    (:accept_at(price), _) => about_taking_less(plan, offer, price)
    (:counter(price), _) => {
      chance = percent(plan.buyers.chance_of_yes(offer, price))
      "Going by similar sales, {chance} of buyers would come up to {spoken(price)}."
    }
    (:decline, some(lowest)) => "You need {exact(lowest)} today, and few buyers come up that far."
    (:decline, none) => "Not even your full price would make up for that."
  }
}

// The made-up sales only say how far buyers come up from a first offer, so no chance is quoted.
fn about_a_later_offer(
  plan: Plan,
  rounds: Rounds,
  best: Amount,
  offer: Amount,
  advice: Advice,
) -> Text {
  asking = rounds.asking_price(plan.listing.price)
  counted = bargaining.counted_asking_price(plan, rounds)
  is_her_word = bargaining.is_taken_on_her_word(plan, offer, advice)
  match advice {
    :accept | :accept_at(_) if not is_her_word => about_a_first_offer(plan, offer, advice)
    :accept => about_her_word(asking, counted, offer)
    :accept_at(price) =>
      "{about_her_word(asking, counted, offer)} {about_taking_less(plan, offer, price)}"
    :counter(price) => {
      moves = "{their_move(best, offer)}, and {her_move(asking, price)}."
      if counted == asking { moves } else { "{moves} {about_the_dip(plan, asking, counted)}" }
    }
    :decline =>
      "Even your asking price of {spoken(asking)} would leave you less than {unsold(plan)}."
  }
}

// An offer can fall short of a poor asking price, and still meet what that counts as.
fn about_her_word(asking: Amount, counted: Amount, offer: Amount) -> Text {
  if offer >= asking {
    return "But it meets your asking price of {spoken(asking)}, and you gave your word."
  }

  "But you gave your word on {spoken(asking)}, and {spoken(counted)} leaves you more than that would."
}

fn their_move(best: Amount, offer: Amount) -> Text {
  if offer == best { return "They haven't moved from {spoken(best)}" }
  direction = if offer > best { "come up" } else { "gone down" }
  "They've {direction} {spoken((offer - best).abs())} from {spoken(best)}"
}

fn her_move(asking: Amount, price: Amount) -> Text {
  if price == asking { return "you stay at {spoken(asking)}" }
  "you come down {spoken(asking - price)} from {spoken(asking)}"
}

pub fn about_sales(plan: Plan, similar: [MadeUpSale]) -> Text {
  sort = "{plan.listing.kind.plural}, all {plan.listing.condition.phrase}"
  "{similar.size} made-up sales of {sort}, drew {plan.forecast.offers.size} offers between them."
}

pub fn about_listing(plan: Plan) -> Text {
  offers = plan.listing.serious_offers().size.with_noun("earlier offer", "earlier offers")
  days = plan.listing.days_listed.with_noun("day", "days")
  usual = plan.forecast.usual_offers_by_now.to_fixed(1)
  pace = compared(plan.forecast.pace, "less often", "just as often", "more often")
  height = compared(plan.forecast.height, "lower", "just as high", "higher")
  "It has had {offers} in {days}, where {usual} is usual. So expect offers {pace}, and {height}."
}

pub fn about_jokes(count: Size) -> Text {
  offers = count.with_noun("offer is", "offers are")
  they_were = if count == 1 { "it was" } else { "they were" }
  "{offers} left out, for being under a quarter of your listed price. If {they_were} serious, your price may be too high."
}

pub fn about_waiting(plan: Plan) -> Text {
  start = "At the deadline it's worth {exact(plan.listing.fallback)}."
  if plan.listing.days_left == 0 { return "{start} That's today, so waiting adds nothing." }
  step = "Each day before that adds the chance of an offer worth taking."
  days = plan.listing.days_left.with_noun("day", "days")
  offers = "about {plan.forecast.expected_offers().to_fixed(1)} offers"
  "{start} {step} With {days} and {offers} to come, that builds to {exact(plan.today().waiting)}."
}

fn compared(ratio: F64, less: Str, same: Str, more: Str) -> Text {
  points = ((ratio - 1.0) * 100.0).round()
  if points == 0.0 { return same }
  "{points.abs().to_fixed(0)}% {if points < 0.0 { less } else { more }}"
}

pub fn lowest_price(day: Day) -> Text { day.lowest.map(price => exact(price)) else "None" }

// A small chance isn't rounded to nothing. And no buyer is certain, even if a float has reached 1.
pub fn percent(chance: F64) -> Text {
  if 0.0 < chance < 0.01 { return "under 1%" }
  if chance > 0.99 { return "over 99%" }
  "{(chance * 100.0).to_fixed(0)}%"
}

expect [0.0, 0.004, 0.456, 0.998].map(percent) == ["0%", "under 1%", "46%", "over 99%"]

test "no chance is shown as a certainty" {
  expect percent(F64(each(980..=1000)) / 1000.0) != "100%"
}
