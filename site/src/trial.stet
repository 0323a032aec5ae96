// What she'd be told about an offer that she's only trying on the ruler.
import time { Date }
import ./advice { Advice }
import ./answers { Answers }
import ./bargaining
import ./listing { Price }
import ./money { Usd }
import ./plan { Plan }
import ./report { Report }
import ./rounds { Rounds }
import ./typed
import ./wording

pub type Trial {
  pub readonly price: Price,
  pub readonly proceeds: Usd,
  pub readonly advice: Advice,
  pub readonly headline: Text,
}

pub fn Trial.of(plan: Plan, rounds: Rounds, price: Price) -> Trial {
  advice = bargaining.advise(plan, rounds, price)
  proceeds = plan.listing.costs.proceeds(price)
  Trial { price, proceeds, advice, headline: wording.headline(advice) }
}

// A trial has the very headline and proceeds that she'd get by typing its price as the offer.
pub proof fn a_trial_is_what_typing_would_give(
  answers: Answers,
  today: Date,
  plan: Plan,
  price: Price,
  text: Text,
) {
  require answers.listing(today) == some(plan.listing)
  require answers.sale is none, typed.amount(text) == some(price)

  spec retyped = answers.changed(:enter(:offer, text), today)
  claim retyped.listing(today) == some(plan.listing) and retyped.offered() == some(price)
  claim if Report.of(retyped, today, plan) returns some(report)
      and Trial.of(plan, answers.rounds, price) returns trial {
    trial.price == report.offer
      and trial.advice == report.advice()
      and trial.headline == report.headline
      and trial.proceeds == report.their_receipt().kept()
  }
}
