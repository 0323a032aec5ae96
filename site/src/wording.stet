// The advice, in words.
import ./advice { Advice }
import ./money { Amount, exact, spoken }
import ./plan { Day, Plan }

pub fn headline(advice: Advice) -> Text {
  match advice {
    :accept => "Take it"
    :counter(price) => "Counter at {spoken(price)}"
    :decline => "Decline"
  }
}

pub fn reason(plan: Plan, offer: Amount) -> Text {
  margin = plan.listing.costs.proceeds(offer) - plan.today().waiting
  comparison = if margin == 0 {
    "Their offer leaves you just as much as {alternative(plan)}."
  } else {
    "Their offer leaves you {exact(margin.abs())} {if margin > 0 { "more" } else { "less" }} than {alternative(plan)}."
  }

  "{comparison} {next_step(plan, offer)}"
}

// With no time left or no price that would do, waiting only leads to her fallback.
fn alternative(plan: Plan) -> Str {
  if plan.today().waiting > plan.listing.fallback {
    "you can expect from waiting"
  } else if plan.listing.fallback > 0 {
    "you'd get if it didn't sell"
  } else {
    "giving it away"
  }
}

fn next_step(plan: Plan, offer: Amount) -> Text {
  match (plan.advise(offer), plan.today().lowest) {
    (:accept, _) => "Say yes while they're keen."
    (:counter(price), _) => {
      chance = percent(plan.haggling.chance_of_yes(offer, price))
      "Going by similar sales, {chance} of buyers would come up to {spoken(price)}."
    }
    (:decline, some(lowest)) => "You need {exact(lowest)} today, and few buyers come up that far."
    (:decline, none) => "Even your full price wouldn't do, so raise it or cut your costs."
  }
}

pub fn lowest_price(day: Day) -> Text { day.lowest.map(price => exact(price)) else "None" }

// A chance that's neither nil nor certain isn't rounded to look as if it were.
pub fn percent(chance: F64) -> Text {
  if 0.0 < chance < 0.01 { return "under 1%" }
  if 0.99 < chance < 1.0 { return "over 99%" }
  "{(chance * 100.0).to_fixed(0)}%"
}

expect [0.0, 0.004, 0.456, 0.998].map(percent) == ["0%", "under 1%", "46%", "over 99%"]
