// What the seller has typed about one item, and the listing that it describes. It's kept as she
// typed it, so a form that's half filled in is still there when she comes back. The item's rounds
// and its sale are kept with it.
import json { Json }
import time { Date }
import unicode
import ./amount_list
import ./clothes { Condition, Kind }
import ./costs { Costs, SmallSale }
import ./listing { DaysLeft, DaysListed, Listing, Price, is_joke }
import ./money { Amount, FeeRate, Usd }
import ./rounds { Round, Rounds }
import ./sold { Sold }
import ./typed

pub data Answers {
  name: Text = "",
  kind: Kind = :coat,
  condition: Condition = :good,
  offer: Text = "",
  price: Text = "",
  days_listed: Text = "",
  // This is when she gave `days_listed`, which goes up by itself from then on.
  counted_on: Date,
  earlier_offers: Text = "",
  fee_rate: Text = "",
  flat_fee: Text = "",
  postage: Text = "",
  small_sale_fee: Text = "",
  small_sale_under: Text = "",
  deadline: Text = "",
  fallback: Text = "",
  rounds: Rounds = Rounds(),
  sale: Sold? = none,
}

pub Answers is Json

// The page opens with this, so that there's something to look at.
pub fn Answers.example(today: Date) -> Answers {
  Answers {
    name: "Example coat",
    offer: "30",
    price: "50",
    days_listed: "12",
    counted_on: today,
    earlier_offers: "28",
    fee_rate: "10",
    flat_fee: "0.30",
    postage: "7.45",
    deadline: "{Kind.coat.season.last_day(today) else today}",
  }
}

// Her next item most likely sells on the same site, and has to go by the same day. It has no
// rounds and no sale.
pub fn Answers.for_next_item(self, today: Date) -> Answers {
  Answers {
    counted_on: today,
    fee_rate: @fee_rate,
    flat_fee: @flat_fee,
    postage: @postage,
    small_sale_fee: @small_sale_fee,
    small_sale_under: @small_sale_under,
    deadline: @deadline,
  }
}

pub fn Answers.title(self) -> Str {
  if @name.is_blank() { @kind.label } else { @name.trim() }
}

// The answers that are typed, and so can be wrong.
pub table Question | label: Str                    | complaint: Str {
  offer            | "Their offer"                 | "Enter an amount from $0.01 to $100,000."
  price            | "Listed price"                | "Enter an amount from $0.01 to $100,000."
  days_listed      | "Days listed"                 | "Enter a whole number from 0 to 9999."
  earlier_offers   | "Earlier offers"              | "Put a space between offers, and no comma inside one: 25, 28.50, 1200."
  fee_rate         | "Site's fee"                  | "Enter 0 to 100, such as 12.9."
  flat_fee         | "Flat fee"                    | "Enter an amount, such as 0.30."
  postage          | "Postage"                     | "Enter an amount, such as 7.45."
  small_sale_fee   | "Small-sale fee"              | "Enter an amount, such as 2.95, or leave both fields blank."
  small_sale_under | "On prices under"             | "Enter an amount, such as 15, or leave both fields blank."
  deadline         | "Gone by"                     | "Choose a day from today to a year from now."
  fallback         | "If it doesn't sell, I'd get" | "Enter an amount, such as 5."
}

pub fn Answers.text(self, question: Question, today: Date) -> Text {
  match question {
    :offer => @offer
    :price => @price
    :days_listed => @days_listed_text(today)
    :earlier_offers => @earlier_offers
    :fee_rate => @fee_rate
    :flat_fee => @flat_fee
    :postage => @postage
    :small_sale_fee => @small_sale_fee
    :small_sale_under => @small_sale_under
    :deadline => @deadline
    :fallback => @fallback
  }
}

fn Answers.days_listed_text(self, today: Date) -> Text {
  if today > @counted_on and read_days(@days_listed) is some(days) {
    "{days + time.days_between(@counted_on, today)}"
  } else {
    @days_listed
  }
}

fn Answers.enter(edit self, question: Question, text: Str, today: Date) {
  claim @text(question, today) == text
  claim every other: Question {
    other == question or @text(other, today) == old @text(other, today)
  }

  match question {
    :offer => @offer = text
    :price => @price = text
    :days_listed => (@days_listed, @counted_on) = (text, today)
    :earlier_offers => @earlier_offers = text
    :fee_rate => @fee_rate = text
    :flat_fee => @flat_fee = text
    :postage => @postage = text
    :small_sale_fee => @small_sale_fee = text
    :small_sale_under => @small_sale_under = text
    :deadline => @deadline = text
    :fallback => @fallback = text
  }
}

// One thing that she does to an item. It's applied to the newest saved answers, so a tab that's out
// of date can't undo what another tab did to the rest of them.
pub type Change =
  | enter(Question, Text)
  | rename(Text)
  | set_kind(Kind)
  | set_condition(Condition)
  | make(Move, seen: Standing)
  | put_back_on_sale(Sold)

pub type Move = record_counter(Amount) | take_back | walk_away | sell(Price)

// Where the haggle stands. A move is only made if that's still as she saw it, since another tab may
// have gone on to the next round, or the next buyer.
pub data Standing { offer: Price?, rounds: Rounds }

pub fn Answers.standing(self) -> Standing { Standing { offer: @offered(), rounds: @rounds } }

pub fn Answers.changed(self, change: Change, today: Date) -> Answers {
  // Nothing changes a sold item, or its receipt. Back on sale only takes away the sale that she
  // saw.
  claim if @sale is some(sale) {
    result == if change == :put_back_on_sale(sale) { Answers { ..self, sale: none } } else { self }
  }

  claim if @sale is none { result == @changed_while_on_sale(change, today) }

  sale = @sale else return @changed_while_on_sale(change, today)
  if change == :put_back_on_sale(sale) { Answers { ..self, sale: none } } else { self }
}

fn Answers.changed_while_on_sale(self, change: Change, today: Date) -> Answers {
  // It changes what it names, and no other answer.
  claim result.name == if change is :rename(name) { name } else { @name }
  claim result.kind == if change is :set_kind(kind) { kind } else { @kind }
  claim result.condition == if change is :set_condition(condition) { condition } else { @condition }
  claim every question: Question {
    match (change, question) {
      (:enter(asked, text), _) if asked == question => result.text(question, today) == text
      (:make(_, _), :offer) | (:make(:walk_away, _), :earlier_offers) => true
      else => result.text(question, today) == @text(question, today)
    }
  }

  claim change is :make(_, _) or result.rounds == @rounds
  claim change is :make(:sell(_), _) or result.sale == @sale
  claim if change is :make(_, seen) and seen != @standing() { result == self }

  var answers = copy self
  match change {
    :enter(question, text) => answers.enter(question, text, today)
    :rename(name) => answers.name = name
    :set_kind(kind) => answers.kind = kind
    :set_condition(condition) => answers.condition = condition
    :make(move, seen) => if seen == @standing() { answers.make(move, today) }
    // Another tab has done that already.
    :put_back_on_sale(_) => {}
  }

  answers
}

fn Answers.make(edit self, move: Move, today: Date) {
  match move {
    :record_counter(counter) => {
      (some(offer), some(listing)) = (@offered(), @listing(today)) else return
      if @rounds.record(offer, counter, listing.price) { @offer = "" }
    }
    :take_back => if @rounds.take_back() is some(last) { @offer = money.plain(last.offer) }
    :walk_away => self = @with_offer_filed()
    :sell(price) => if @sale_in_hand(today) is some(sale) and sale.price == price { @sale = sale }
  }
}

// The sale that she could make today. It needs all that the advice does, except that a yes can come
// after the deadline.
pub fn Answers.sale_in_hand(self, today: Date) -> Sold? {
  is_late = Date.parse(@deadline) is some(deadline) and deadline < today
  for question in Question.all {
    is_let_off = question == :offer or (question == :deadline and is_late)
    if not is_let_off and not @is_valid(question, today) { return none }
  }

  Sold { day: today, price: try @selling_price(try read_price(@price)), costs: try @read_costs() }
}

// It's the offer in hand, or her asking price if that field is empty and there's a round.
fn Answers.selling_price(self, listed: Price) -> Price? {
  if @offer.is_blank() and not @rounds.all.is_empty() { return @rounds.asking_price(listed) }
  @offered()
}

// Her asking price, if she has countered and there's no answer to it yet.
pub fn Answers.awaiting(self) -> Price? {
  last = try @rounds.all.last()
  if @offered() is not none { return none }
  @rounds.asking_price(read_price(@price) else last.counter)
}

pub fn Answers.is_valid(self, question: Question, today: Date) -> Bool {
  text = @text(question, today)
  match question {
    :offer | :price => read_price(text) is not none
    :days_listed => read_days(text) is not none
    :earlier_offers => read_offers(text) is not none
    :fee_rate => read_rate(text) is not none
    :flat_fee | :postage | :fallback => read_cost(text) is not none
    :small_sale_fee | :small_sale_under => not @has_small_sale() or typed.amount(text) is not none
    :deadline => read_deadline(text, today) is not none
  }
}

// Once she has typed in either of a small sale's fields, both are needed.
fn Answers.has_small_sale(self) -> Bool {
  not @small_sale_fee.is_blank() or not @small_sale_under.is_blank()
}

// Whether its field shows a complaint. One that looks empty only does if it's half of a small sale.
pub fn Answers.is_wrong(self, question: Question, today: Date) -> Bool {
  not @is_valid(question, today)
    and (question is :small_sale_fee | :small_sale_under or not @text(question, today).is_blank())
}

// The answers that she has to give or mend before there can be a plan, which needs no offer.
pub fn Answers.missing(self, today: Date) -> List<Question> {
  claim result.is_empty() == (@listing(today) is not none)

  // She can see what stops the advice: a field that complains, or an empty price or deadline.
  claim every question in result { @is_wrong(question, today) or question is :price | :deadline }

  Question.all.filter(question => question != :offer and not @is_valid(question, today))
}

pub fn Answers.listing(self, today: Date) -> Listing? {
  claim (result is not none)
    == every question: Question { question == :offer or @is_valid(question, today) }
  claim if result is some(listing) { @describe(listing, today) }

  Listing {
    kind: @kind,
    condition: @condition,
    price: try read_price(@price),
    days_listed: try read_days(@days_listed_text(today)),
    earlier_offers: try read_offers(@earlier_offers),
    costs: try @read_costs(),
    today,
    days_left: try read_deadline(@deadline, today),
    fallback: try read_cost(@fallback),
  }
}

fn Answers.read_costs(self) -> Costs? {
  Costs {
    fee_rate: try read_rate(@fee_rate),
    flat_fee: try read_cost(@flat_fee),
    postage: try read_cost(@postage),
    small_sale: if @has_small_sale() { some(try @read_small_sale()) } else { none },
  }
}

fn Answers.read_small_sale(self) -> SmallSale? {
  SmallSale { fee: try typed.amount(@small_sale_fee), under: try typed.amount(@small_sale_under) }
}

// The listing has what shows in each field, under that field's question. This doesn't go by the
// `read_` functions below, so that it checks them too.
pub spec fn Answers.describe(self, listing: Listing, today: Date) -> Bool {
  deadline = Date.parse(@text(:deadline, today)) else return false
  (days, offers) = (@text(:days_listed, today), @text(:earlier_offers, today))
  earlier = amount_list.amounts(if offers.is_blank() { "" } else { offers }) else return false

  listing.kind == @kind
    and listing.condition == @condition
    and typed.amount(@text(:price, today)) == some(listing.price)
    and listing.days_listed
      == (if days.is_blank() { some(0) } else { unicode.trim(days).parse_digits(10) })
    and listing.earlier_offers == earlier.filter(offer => offer != 0)
    and @describe_costs(listing.costs, today)
    and means(@text(:fallback, today), listing.fallback)
    and listing.today == today
    and listing.days_left == time.days_between(today, deadline)
}

pub spec fn Answers.describe_costs(self, costs: Costs, today: Date) -> Bool {
  rate = @text(:fee_rate, today)

  costs.fee_rate == (if rate.is_blank() { some(0) } else { typed.rate(rate) })
    and means(@text(:flat_fee, today), costs.flat_fee)
    and means(@text(:postage, today), costs.postage)
    and mean_small_sale(
      @text(:small_sale_fee, today),
      @text(:small_sale_under, today),
      costs.small_sale,
    )
}

// A blank cost counts as nothing.
pub spec fn means(text: Str, cost: Usd) -> Bool {
  if text.is_blank() { cost == 0 } else { typed.amount(text) is some(amount) and amount == cost }
}

// There's no small-sale fee just if both of its fields are blank.
spec fn mean_small_sale(fee: Str, under: Str, small_sale: SmallSale?) -> Bool {
  if fee.is_blank() and under.is_blank() { return small_sale is none }
  small_sale is some(small)
    and typed.amount(fee) == some(small.fee)
    and typed.amount(under) == some(small.under)
}

// How many of the earlier offers are left out of the forecast, whether or not there's advice.
pub fn Answers.joke_count(self) -> Size {
  claim every today: Date {
    if @listing(today) is some(listing) {
      result == listing.earlier_offers.size - listing.serious_offers().size
    }
  }

  (some(listed), some(offers)) = (read_price(@price), read_offers(@earlier_offers)) else return 0
  offers.count(offer => is_joke(offer, listed))
}

pub fn Answers.offered(self) -> Price? {
  claim every offer: Price {
    (result == some(offer)) == (typed.amount(@offer) == some(offer))
  }

  read_price(@offer)
}

pub fn Answers.first_offer(self) -> Price? {
  claim result == if @rounds.all.is_empty() { @offered() } else { some(@rounds.all[0].offer) }

  first = @rounds.all.first() else return @offered()
  first.offer
}

// An offer that came to nothing still says something about the ones to come. The forecast goes by
// first offers, so the buyer's later ones are dropped.
fn Answers.with_offer_filed(self) -> Answers {
  offer = @first_offer() else return self
  Answers {
    ..self,
    offer: "",
    rounds: Rounds(),
    earlier_offers: amount_list.with_added(empty_if_blank(@earlier_offers), offer),
  }
}

// Filing adds just the buyer's first offer, after the earlier ones, and ends the haggle. Nothing
// else changes, and it's filed only once.
pub proof fn filing_adds_just_that_offer(answers: Answers, offer: Price, listing: Listing) {
  require answers.sale is none
  require answers.first_offer() == some(offer), answers.listing(listing.today) == some(listing)

  spec filed = answers.changed(:make(:walk_away, answers.standing()), listing.today)
  claim filed.offer == "" and filed.rounds.all.is_empty() and filed.first_offer() is none
  claim filed.listing(listing.today) is some(after)
    and after.earlier_offers == listing.earlier_offers + [offer]
    and listing == Listing { ..after, earlier_offers: listing.earlier_offers }

  prove filed == answers.with_offer_filed()
  prove read_offers(filed.earlier_offers) == some(listing.earlier_offers + [offer])
}

// A counter is recorded just when there's advice, and it's above the offer and no higher than the
// listed price or her last counter. That adds one round, clears the offer and changes nothing else.
pub proof fn recording_adds_just_that_round(answers: Answers, counter: Amount, today: Date) {
  require answers.sale is none

  spec after = answers.changed(:make(:record_counter(counter), answers.standing()), today)
  claim if answers.listing(today) is some(listing)
      and answers.offered() is some(offer)
      and offer < counter <= listing.price
      and (if answers.rounds.all.last() is some(last) { counter <= last.counter }) {
    after.rounds.all == answers.rounds.all + [Round { offer, counter }]
      and after == Answers { ..answers, offer: "", rounds: after.rounds }
  } else {
    after == answers
  }
}

// Taking back removes just the last round, and its offer is the one in hand again.
pub proof fn taking_back_removes_the_last_round(answers: Answers, last: Round, today: Date) {
  require answers.sale is none, answers.rounds.all.last() == some(last)

  spec after = answers.changed(:make(:take_back, answers.standing()), today)
  claim after.rounds.all + [last] == answers.rounds.all and after.offered() == some(last.offer)
  claim answers == Answers { ..after, offer: answers.offer, rounds: answers.rounds }

  typed.plain_amounts_read_back(money.plain(last.offer), last.offer)
}

// A sale is made just when the price is the one in hand, and there's advice or only a passed
// deadline stops it. It has that day and her costs, and changes nothing else, so Back on sale
// brings back the item as it was.
pub proof fn selling_adds_just_the_sale(answers: Answers, price: Price, today: Date, later: Date) {
  require answers.sale is none

  spec after = answers.changed(:make(:sell(price), answers.standing()), today)
  spec is_late = Date.parse(answers.deadline) is some(deadline) and deadline < today
  spec may_sell = every question: Question {
    question == :offer or answers.is_valid(question, today) or (question == :deadline and is_late)
  }

  claim if may_sell
      and typed.amount(answers.price) is some(listed)
      and listed > 0
      and answers.is_in_hand(price, listed) {
    after.sale is some(sale)
      and sale.day == today
      and sale.price == price
      and answers.describe_costs(sale.costs, today)
  } else {
    after == answers
  }

  claim if after.sale is some(sale) { after.changed(:put_back_on_sale(sale), later) == answers }
}

// No deadline goes by and takes a sale with it. What she could sell for on one day, she can sell
// for on any later one, with the same costs, so long as the days listed are within their limit.
pub proof fn a_late_yes_is_still_a_sale(answers: Answers, price: Price, today: Date, later: Date) {
  require answers.sale is none, today <= later, answers.is_valid(:days_listed, later)

  spec selling = Change.make(:sell(price), answers.standing())
  claim if answers.changed(selling, today).sale is some(sale) {
    answers.changed(selling, later).sale == some(Sold { ..sale, day: later })
  }
}

pub spec fn Answers.is_in_hand(self, price: Price, listed: Price) -> Bool {
  if @offer.is_blank() and @rounds.all.last() is some(last) {
    price == min(last.counter, listed)
  } else {
    typed.amount(@offer) == some(price)
  }
}

// Each day that passes is one more day listed.
pub proof fn the_days_listed_keep_count(answers: Answers, first: Listing, later: Listing) {
  require answers.counted_on <= first.today <= later.today
  require answers.listing(first.today) == some(first), answers.listing(later.today) == some(later)
  claim later.days_listed - first.days_listed == time.days_between(first.today, later.today)
  claim later.days_listed + later.days_left == first.days_listed + first.days_left

  if read_days(answers.days_listed) is some(days) {
    days_read_back(days + time.days_between(answers.counted_on, first.today))
    days_read_back(days + time.days_between(answers.counted_on, later.today))
  }
}

proof fn days_read_back(days: Int) {
  require 0 <= days <= 100_000_000
  claim read_days("{days}") == DaysListed.of(days)
}

pub proof fn the_haggle_is_no_part_of_the_listing(
  answers: Answers,
  offer: Text,
  rounds: Rounds,
  today: Date,
) {
  claim Answers { ..answers, offer, rounds }.listing(today) == answers.listing(today)
}

fn read_price(text: Str) -> Price? { Price.of(try typed.amount(text)) }

fn read_cost(text: Str) -> Amount? {
  if text.is_blank() { some(0) } else { typed.amount(text) }
}

fn read_rate(text: Str) -> FeeRate? {
  if text.is_blank() { some(0) } else { typed.rate(text) }
}

fn read_days(text: Str) -> DaysListed? {
  if text.is_blank() { some(0) } else { DaysListed.of(try unicode.trim(text).parse_digits(10)) }
}

// Someone who types 0 here means that there were none.
fn read_offers(text: Str) -> List<Amount>? {
  (try amount_list.amounts(empty_if_blank(text))).filter(offer => offer > 0)
}

// A field can be blank with characters that aren't spaces, such as zero-width ones.
fn empty_if_blank(text: Str) -> Str {
  if text.is_blank() { "" } else { text }
}

fn read_deadline(text: Str, today: Date) -> DaysLeft? {
  DaysLeft.of(time.days_between(today, try Date.parse(text)))
}
