// What she reads about the offer in hand. The views draw it as it is, so the claims here carry the
// brief's rules from her typed answers to the headline, the receipts and the reply.
import time { Date }
import ./advice { Advice }
import ./answers { Answers, means }
import ./bargaining { a_higher_offer_never_fares_worse }
import ./listing { Listing, Price }
import ./money { Amount, FeeRate, spoken }
import ./plan { Plan }
import ./receipt { Receipt }
import ./replies { Response, Tone }
import ./rounds { Rounds }
import ./typed
import ./wording

pub type Report {
  pub readonly offer: Price,
  pub readonly response: Response,
  pub readonly headline: Text,
  pub readonly reason: Text,
  // The offer's receipt comes first. If she names a price of her own, its receipt follows.
  pub readonly receipts: List<Receipt>,
}
  claim not @receipts.is_empty()

pub spec fn Report.their_receipt(self) -> Receipt { @receipts[0] }

// It's for the price that she names, and is the same as theirs if she names none.
pub spec fn Report.her_receipt(self) -> Receipt { @receipts[@receipts.size - 1] }

// A plan is slow to make and doesn't depend on the offer, so the caller keeps one. No proof can see
// that it's the one for these answers, so the `require` checks that on every call.
pub fn Report.of(answers: Answers, today: Date, plan: Plan) -> Report? {
  require answers.listing(today) == some(plan.listing)
  claim (result is none) == (answers.offered() is none)
  claim if result is some(report) {
    answers.offered() == some(report.offer)
      and report.advice() == bargaining.advise(plan, answers.rounds, report.offer)
  }

  claim if result is some(report) {
    (report.response is :stay_at(_))
      == (answers.rounds.all.last() is some(last)
        and report.advice() == :counter(min(last.counter, plan.listing.price)))
  }

  claim if result is some(report) {
    (report.response is :back_out)
      == (report.advice() is :decline
        and (report.offer >= plan.listing.price
          or (answers.rounds.all.last() is some(last) and report.offer >= last.counter)))
  }

  // The headline says what the advice is, and the receipts are for the offer and any price of hers.
  claim if result is some(report) { wording.says(report.headline, report.advice()) }
  claim if result is some(report) {
    report.receipts.size == (if report.advice() is :counter(_) | :accept_at(_) { 2 } else { 1 })
      and report.their_receipt().title == "Their offer"
      and report.their_receipt().itemizes(plan.listing.costs, report.offer)
      and report.her_receipt().itemizes(plan.listing.costs, report.advice().price(report.offer))
      and (if report.advice() is :accept_at(_) { report.her_receipt().title == "Your yes" })
      and (if report.advice() is :counter(_) { report.her_receipt().title == "Your counter" })
  }

  offer = try answers.offered()
  advice = bargaining.advise(plan, answers.rounds, offer)
  var receipts: List<Receipt> = [Receipt.of("Their offer", plan.listing.costs, offer)]
  match advice {
    :accept_at(price) => receipts.push(Receipt.of("Your yes", plan.listing.costs, price))
    :counter(price) => receipts.push(Receipt.of("Your counter", plan.listing.costs, price))
    :accept | :decline => {}
  }

  Report {
    offer,
    response: response_to(offer, advice, answers.rounds, plan.listing.price),
    headline: wording.headline(advice),
    reason: wording.reason(plan, answers.rounds, offer, advice),
    receipts,
  }
}

fn response_to(offer: Price, advice: Advice, rounds: Rounds, listed: Price) -> Response {
  asking = rounds.asking_price(listed)
  match advice {
    :accept => :accept
    :accept_at(price) => :accept_at(price)
    :counter(price) if price == asking and not rounds.all.is_empty() => :stay_at(price)
    :counter(price) => :counter(price)
    :decline if offer >= asking => :back_out
    :decline => :decline
  }
}

pub fn Report.advice(self) -> Advice { @response.advice() }

pub fn Report.reply(self, tone: Tone) -> Text {
  // It ends on her price if she names one, and otherwise on the one that the buyer offered.
  claim replies.ends_on(result, spoken(@advice().price(@offer)))

  replies.reply(@response, @offer, tone)
}

// Proceeds are exact to the cent, after the fees and postage that she typed.
pub proof fn receipts_have_her_costs(answers: Answers, today: Date, plan: Plan, report: Report) {
  require answers.listing(today) == some(plan.listing)
  require Report.of(answers, today, plan) == some(report)
  claim typed.amount(answers.offer) is some(offer) and report.their_receipt().price() == offer
  claim every receipt in report.receipts { has_her_costs(receipt, answers) }

  itemized_with_her_costs(answers, plan.listing, report.their_receipt(), report.offer)
  if report.advice() is :counter(price) | :accept_at(price) {
    itemized_with_her_costs(answers, plan.listing, report.her_receipt(), price)
  }
}

proof fn itemized_with_her_costs(
  answers: Answers,
  listing: Listing,
  receipt: Receipt,
  price: Amount,
) {
  require answers.describe(listing, listing.today), receipt.itemizes(listing.costs, price)
  claim has_her_costs(receipt, answers)
}

spec fn has_her_costs(receipt: Receipt, answers: Answers) -> Bool {
  [price, fee, flat_fee, postage, kept] = receipt.lines.map(line => line.amount) else return false
  typed_rate = if answers.fee_rate.is_blank() {
    some(FeeRate(0))
  } else {
    typed.rate(answers.fee_rate)
  }

  rate = typed_rate else return false

  // The site takes the small-sale fee or the percentage, and never both.
  is_left_blank = answers.small_sale_fee.is_blank() and answers.small_sale_under.is_blank()
  is_the_sites_fee = if not is_left_blank
      and typed.amount(answers.small_sale_under) is some(under)
      and price < under {
    typed.amount(answers.small_sale_fee) is some(small_sale_fee) and -fee == small_sale_fee
  } else {
    -5000 < -fee.units * 10_000 - price.units * rate.units <= 5000
  }

  is_the_sites_fee
    and means(answers.flat_fee, -flat_fee)
    and means(answers.postage, -postage)
    and kept == price + fee + flat_fee + postage
}

// A counter is above the offer that she typed, and no higher than the price that she typed or her
// last counter. It's the same price in the headline, on the receipt and in the reply.
pub proof fn a_counter_is_between_her_prices(
  answers: Answers,
  today: Date,
  plan: Plan,
  report: Report,
  tone: Tone,
) {
  require answers.listing(today) == some(plan.listing)
  require Report.of(answers, today, plan) == some(report)
  claim report.headline == "Take it"
    or report.headline == "Decline"
    or report.advice() is :counter(_) | :accept_at(_)
  claim if report.advice() is :counter(price) {
    typed.amount(answers.offer) is some(offer)
      and typed.amount(answers.price) is some(listed)
      and offer < price <= listed
      and (if answers.rounds.all.last() is some(last) { price <= last.counter })
      and report.headline == "Counter at " + spoken(price)
      and report.her_receipt().price() == price
      and replies.ends_on(report.reply(tone), spoken(price))
  }
}

// A yes at another price is at a cent under the limit that she typed, which is below the offer.
// It's the same price in the headline, on the receipt and in the reply, and it leaves her more.
pub proof fn a_yes_at_another_price_leaves_her_more(
  answers: Answers,
  today: Date,
  plan: Plan,
  report: Report,
  tone: Tone,
) {
  require answers.listing(today) == some(plan.listing)
  require Report.of(answers, today, plan) == some(report)
  claim if report.advice() is :accept_at(price) {
    typed.amount(answers.small_sale_under) is some(under)
      and price.units + 1 == under.units <= report.offer.units
      and report.headline == "Take it at " + spoken(price)
      and report.her_receipt().price() == price
      and report.her_receipt().kept() > report.their_receipt().kept()
      and replies.ends_on(report.reply(tone), spoken(price))
  }
}

// A counter's receipt never shows less than the offer's, and an offer of her full price is taken if
// its receipt shows the fallback that she typed.
pub proof fn she_never_refuses_good_money(
  answers: Answers,
  today: Date,
  plan: Plan,
  report: Report,
) {
  require answers.listing(today) == some(plan.listing)
  require Report.of(answers, today, plan) == some(report)

  spec kept = report.their_receipt().kept()
  claim if report.advice() is :counter(_) { report.her_receipt().kept() >= kept }
  claim means(answers.fallback, plan.listing.fallback)
  claim if typed.amount(answers.price) is some(listed)
      and report.offer >= listed
      and kept >= plan.listing.fallback {
    report.headline.starts_with("Take it")
  }
}

// With her other answers unchanged, typing a higher offer never makes the headline worse.
pub proof fn a_higher_offer_never_reads_worse(
  answers: Answers,
  today: Date,
  plan: Plan,
  higher: Text,
  first: Report,
) {
  require answers.listing(today) == some(plan.listing)
  require Report.of(answers, today, plan) == some(first)
  require typed.amount(higher) is some(offer) and offer >= first.offer

  spec raised = Answers { ..answers, offer: higher }
  claim raised.listing(today) == some(plan.listing) and raised.offered() is not none
  claim if Report.of(raised, today, plan) returns some(second) {
    (if first.headline.starts_with("Take it") { second.headline.starts_with("Take it") })
      and (if second.headline == "Decline" { first.headline == "Decline" })
  }

  if raised.offered() is some(offer) {
    a_higher_offer_never_fares_worse(plan, answers.rounds, first.offer, offer)
  }
}

// She's never told to take or ask for a price whose receipt shows a loss, or less than the fallback
// that she typed.
pub proof fn she_never_keeps_less_than_her_fallback(
  answers: Answers,
  today: Date,
  plan: Plan,
  report: Report,
) {
  require answers.listing(today) == some(plan.listing)
  require Report.of(answers, today, plan) == some(report)
  claim if report.headline != "Decline" {
    means(answers.fallback, plan.listing.fallback)
      and report.her_receipt().kept() >= plan.listing.fallback >= 0
  }
}
