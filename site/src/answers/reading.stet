// Reads what she typed into a listing and an offer, and finds the answers that can't be used.
part of answers

pub fn Answers.listing(self, today: Date) -> Listing? {
  claim (result is not none)
    == every question: Question { question == :offer or @is_valid(question, today) }
  claim if result is some(listing) { @describe(listing, today) }

  @listing_with(try read_deadline(@deadline, today), today)
}

// Reads all of the listing but its deadline.
fn Answers.listing_with(self, days_left: DaysLeft, today: Date) -> Listing? {
  Listing {
    kind: @kind,
    condition: @condition,
    price: try read_price(@price),
    days_listed: try read_days(@days_listed_text(today)),
    earlier_offers: try read_offers(@earlier_offers),
    costs: try @read_costs(),
    today,
    days_left,
    fallback: try read_cost(@fallback),
  }
}

fn Answers.read_costs(self) -> Costs? {
  Costs {
    fee_rate: try read_rate(@fee_rate),
    flat_fee: try read_cost(@flat_fee),
    postage: try read_cost(@postage),
    small_sale: if @has_small_sale() { some(try @read_small_sale()) } else { none },
  }
}

fn Answers.read_small_sale(self) -> SmallSale? {
  SmallSale { fee: try typed.amount(@small_sale_fee), under: try typed.amount(@small_sale_under) }
}

// Once she has typed in either of a small sale's fields, both are needed.
fn Answers.has_small_sale(self) -> Bool {
  not @small_sale_fee.is_blank() or not @small_sale_under.is_blank()
}

pub fn Answers.offered(self) -> Price? {
  claim every offer: Price {
    (result == some(offer)) == (typed.amount(@offer) == some(offer))
  }

  read_price(@offer)
}

pub fn Answers.is_valid(self, question: Question, today: Date) -> Bool {
  text = @text(question, today)
  match question {
    :offer | :price => read_price(text) is not none
    :days_listed => read_days(text) is not none
    :earlier_offers => read_offers(text) is not none
    :fee_rate => read_rate(text) is not none
    :flat_fee | :postage | :fallback => read_cost(text) is not none
    :small_sale_fee | :small_sale_under => not @has_small_sale() or typed.amount(text) is not none
    :deadline => read_deadline(text, today) is not none
  }
}

// Whether its field shows a complaint. One that looks empty only does if it's half of a small sale.
pub fn Answers.is_wrong(self, question: Question, today: Date) -> Bool {
  not @is_valid(question, today)
    and (question is :small_sale_fee | :small_sale_under or not @text(question, today).is_blank())
}

// The answers that she has to give or mend before there can be a plan, which needs no offer.
pub fn Answers.missing(self, today: Date) -> List<Question> {
  claim result.is_empty() == (@listing(today) is not none)

  // She can see what stops the advice: a field that complains, or an empty price or deadline.
  claim every question in result { @is_wrong(question, today) or question is :price | :deadline }

  Question.all.filter(question => question != :offer and not @is_valid(question, today))
}

// How many of the earlier offers are left out of the forecast, whether or not there's advice.
pub fn Answers.joke_count(self) -> Size {
  claim every today: Date {
    if @listing(today) is some(listing) {
      result == listing.earlier_offers.size - listing.serious_offers().size
    }
  }

  (some(listed), some(offers)) = (read_price(@price), read_offers(@earlier_offers)) else return 0
  offers.count(offer => is_joke(offer, listed))
}

fn read_price(text: Str) -> Price? { Price.of(try typed.amount(text)) }

fn read_cost(text: Str) -> Amount? {
  if text.is_blank() { some(0) } else { typed.amount(text) }
}

fn read_rate(text: Str) -> FeeRate? {
  if text.is_blank() { some(0) } else { typed.rate(text) }
}

fn read_days(text: Str) -> DaysListed? {
  if text.is_blank() { some(0) } else { DaysListed.of(try unicode.trim(text).parse_digits(10)) }
}

// Someone who types 0 here means that there were none.
fn read_offers(text: Str) -> List<Amount>? {
  (try amount_list.amounts(empty_if_blank(text))).filter(offer => offer > 0)
}

// A field can be blank with characters that aren't spaces, such as zero-width ones.
fn empty_if_blank(text: Str) -> Str {
  if text.is_blank() { "" } else { text }
}

fn read_deadline(text: Str, today: Date) -> DaysLeft? {
  DaysLeft.of(time.days_between(today, try Date.parse(text)))
}

// The listing has what shows in each field, under that field's question. This doesn't go by the
// `read_` functions below, so that it checks them too.
pub spec fn Answers.describe(self, listing: Listing, today: Date) -> Bool {
  deadline = Date.parse(@text(:deadline, today)) else return false
  (days, offers) = (@text(:days_listed, today), @text(:earlier_offers, today))
  earlier = amount_list.amounts(if offers.is_blank() { "" } else { offers }) else return false

  listing.kind == @kind
    and listing.condition == @condition
    and typed.amount(@text(:price, today)) == some(listing.price)
    and listing.days_listed
      == (if days.is_blank() { some(0) } else { unicode.trim(days).parse_digits(10) })
    and listing.earlier_offers == earlier.filter(offer => offer != 0)
    and @describe_costs(listing.costs, today)
    and means(@text(:fallback, today), listing.fallback)
    and listing.today == today
    and listing.days_left == time.days_between(today, deadline)
}

pub spec fn Answers.describe_costs(self, costs: Costs, today: Date) -> Bool {
  rate = @text(:fee_rate, today)

  costs.fee_rate == (if rate.is_blank() { some(0) } else { typed.rate(rate) })
    and means(@text(:flat_fee, today), costs.flat_fee)
    and means(@text(:postage, today), costs.postage)
    and mean_small_sale(
      @text(:small_sale_fee, today),
      @text(:small_sale_under, today),
      costs.small_sale,
    )
}

// A blank cost counts as nothing.
pub spec fn means(text: Str, cost: Usd) -> Bool {
  if text.is_blank() { cost == 0 } else { typed.amount(text) is some(amount) and amount == cost }
}

// There's no small-sale fee just if both of its fields are blank.
spec fn mean_small_sale(fee: Str, under: Str, small_sale: SmallSale?) -> Bool {
  if fee.is_blank() and under.is_blank() { return small_sale is none }
  small_sale is some(small)
    and typed.amount(fee) == some(small.fee)
    and typed.amount(under) == some(small.under)
}

// Each day that passes is one more day listed.
pub proof fn the_days_listed_keep_count(answers: Answers, first: Listing, later: Listing) {
  require answers.counted_on <= first.today <= later.today
  require answers.listing(first.today) == some(first), answers.listing(later.today) == some(later)
  claim later.days_listed - first.days_listed == time.days_between(first.today, later.today)
  claim later.days_listed + later.days_left == first.days_listed + first.days_left

  if read_days(answers.days_listed) is some(days) {
    days_read_back(days + time.days_between(answers.counted_on, first.today))
    days_read_back(days + time.days_between(answers.counted_on, later.today))
  }
}

proof fn days_read_back(days: Int) {
  require 0 <= days <= 100_000_000
  claim read_days("{days}") == DaysListed.of(days)
}

pub proof fn the_haggle_is_no_part_of_the_listing(
  answers: Answers,
  offer: Text,
  rounds: Rounds,
  today: Date,
) {
  claim Answers { ..answers, offer, rounds }.listing(today) == answers.listing(today)
}
