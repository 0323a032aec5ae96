// The haggle's moves: Record counter, Take back, They walked away and Sold for. Each is followed by
// what's proved about it.
part of answers

pub type Move = record_counter(Amount) | take_back | walk_away | sell(Price)

// Where the haggle stands. A move is only made if that's still as she saw it, since another tab may
// have gone on to the next round, or the next buyer.
pub data Standing { offer: Price?, rounds: Rounds }

pub fn Answers.standing(self) -> Standing { Standing { offer: @offered(), rounds: @rounds } }

fn Answers.make(edit self, move: Move, today: Date) {
  match move {
    :record_counter(counter) => @record_counter(counter, today)
    :take_back => @take_back()
    :walk_away => self = @with_offer_filed()
    :sell(price) => @sell(price, today)
  }
}

fn Answers.record_counter(edit self, counter: Amount, today: Date) {
  (some(offer), some(listing)) = (@offered(), @listing(today)) else return
  if @rounds.record(offer, counter, listing.price) { @offer = "" }
}

// A counter is recorded just when there's advice, and it's above the offer and no higher than the
// listed price or her last counter. That adds one round, clears the offer and changes nothing else.
pub proof fn recording_adds_just_that_round(answers: Answers, counter: Amount, today: Date) {
  require answers.sale is none

  spec after = answers.changed(:make(:record_counter(counter), answers.standing()), today)
  claim if answers.listing(today) is some(listing)
      and answers.offered() is some(offer)
      and offer < counter <= listing.price
      and (if answers.rounds.all.last() is some(last) { counter <= last.counter }) {
    after.rounds.all == answers.rounds.all + [Round { offer, counter }]
      and after == Answers { ..answers, offer: "", rounds: after.rounds }
  } else {
    after == answers
  }
}

// Her asking price, if she has countered and there's no answer to it yet.
pub fn Answers.awaiting(self) -> Price? {
  last = try @rounds.all.last()
  if @offered() is not none { return none }

  // The rail shows this even if the listed price can't be read. Her last counter then stands.
  listed = read_price(@price) else return last.counter
  @rounds.asking_price(listed)
}

fn Answers.take_back(edit self) {
  if @rounds.take_back() is some(last) { @offer = money.plain(last.offer) }
}

// Taking back removes just the last round, and its offer is the one in hand again.
pub proof fn taking_back_removes_the_last_round(answers: Answers, last: Round, today: Date) {
  require answers.sale is none, answers.rounds.all.last() == some(last)

  spec after = answers.changed(:make(:take_back, answers.standing()), today)
  claim after.rounds.all + [last] == answers.rounds.all and after.offered() == some(last.offer)
  claim answers == Answers { ..after, offer: answers.offer, rounds: answers.rounds }

  typed.plain_amounts_read_back(money.plain(last.offer), last.offer)
}

// This is They walked away. An offer that came to nothing still says something about the ones to
// come. The forecast goes by first offers, so the buyer's later ones are dropped.
fn Answers.with_offer_filed(self) -> Answers {
  offer = @first_offer() else return self
  Answers {
    ..self,
    offer: "",
    rounds: Rounds(),
    earlier_offers: amount_list.with_added(empty_if_blank(@earlier_offers), offer),
  }
}

pub fn Answers.first_offer(self) -> Price? {
  claim result == if @rounds.all.is_empty() { @offered() } else { some(@rounds.all[0].offer) }

  first = @rounds.all.first() else return @offered()
  first.offer
}

// Filing adds just the buyer's first offer, after the earlier ones, and ends the haggle. Nothing
// else changes, and it's filed only once.
pub proof fn filing_adds_just_that_offer(answers: Answers, offer: Price, listing: Listing) {
  require answers.sale is none
  require answers.first_offer() == some(offer), answers.listing(listing.today) == some(listing)

  spec filed = answers.changed(:make(:walk_away, answers.standing()), listing.today)
  claim filed.offer == "" and filed.rounds.all.is_empty() and filed.first_offer() is none
  claim filed.listing(listing.today) is some(after)
    and after.earlier_offers == listing.earlier_offers + [offer]
    and listing == Listing { ..after, earlier_offers: listing.earlier_offers }

  prove filed == answers.with_offer_filed()
  prove read_offers(filed.earlier_offers) == some(listing.earlier_offers + [offer])
}

// `price` is the one on the button that she pressed, which another tab may have changed since.
fn Answers.sell(edit self, price: Price, today: Date) {
  if @sale_in_hand(today) is some(sale) and sale.price == price { @sale = sale }
}

// The sale that she could make today. It needs all that the advice does, except that a yes can come
// after the deadline, when she has no days left.
pub fn Answers.sale_in_hand(self, today: Date) -> Sale? {
  days_left = if @is_late(today) { DaysLeft(0) } else { try read_deadline(@deadline, today) }
  listing = try @listing_with(days_left, today)
  Sale { day: today, price: try @selling_price(listing.price), costs: listing.costs }
}

fn Answers.is_late(self, today: Date) -> Bool {
  Date.parse(@deadline) is some(deadline) and deadline < today
}

// It's the offer in hand, or her asking price if that field is empty and there's a round.
fn Answers.selling_price(self, listed: Price) -> Price? {
  if @offer.is_blank() and not @rounds.all.is_empty() { return @rounds.asking_price(listed) }
  @offered()
}

// A sale is made just when the price is the one in hand, and there's advice or only a passed
// deadline stops it. It has that day and her costs, and changes nothing else, so Back on sale
// brings back the item as it was.
pub proof fn selling_adds_just_the_sale(answers: Answers, price: Price, today: Date, later: Date) {
  require answers.sale is none

  spec after = answers.changed(:make(:sell(price), answers.standing()), today)
  spec is_late = Date.parse(answers.deadline) is some(deadline) and deadline < today
  spec may_sell = every question: Question {
    question == :offer or answers.is_valid(question, today) or (question == :deadline and is_late)
  }

  claim if may_sell
      and typed.amount(answers.price) is some(listed)
      and listed > 0
      and answers.is_in_hand(price, listed) {
    after.sale is some(sale)
      and sale.day == today
      and sale.price == price
      and answers.describe_costs(sale.costs, today)
  } else {
    after == answers
  }

  claim if after.sale is some(sale) { after.changed(:put_back_on_sale(sale), later) == answers }
}

pub spec fn Answers.is_in_hand(self, price: Price, listed: Price) -> Bool {
  if @offer.is_blank() and @rounds.all.last() is some(last) {
    price == min(last.counter, listed)
  } else {
    typed.amount(@offer) == some(price)
  }
}

// No deadline goes by and takes a sale with it. What she could sell for on one day, she can sell
// for on any later one, with the same costs, so long as the days listed are within their limit.
pub proof fn a_late_yes_is_still_a_sale(answers: Answers, price: Price, today: Date, later: Date) {
  require answers.sale is none, today <= later, answers.is_valid(:days_listed, later)

  spec selling = Change.make(:sell(price), answers.standing())
  claim if answers.changed(selling, today).sale is some(sale) {
    answers.changed(selling, later).sale == some(Sale { ..sale, day: later })
  }
}
