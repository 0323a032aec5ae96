// What the seller has typed about one item. It's kept as she typed it, so a form that's half filled
// in is still there when she comes back. The item's rounds and its sale are kept with it.
//
// answers/reading.stet reads it into a listing, and answers/moves.stet makes the haggle's moves.
import json { Json }
import time { Date }
import unicode
import ./amount_list
import ./clothes { Condition, Kind }
import ./costs { Costs, SmallSale }
import ./listing { DaysLeft, DaysListed, Listing, Price, is_joke }
import ./money { Amount, FeeRate, Usd }
import ./rounds { Round, Rounds }
import ./sale { Sale }
import ./typed

part answers/reading, answers/moves

pub data Answers {
  name: Text = "",
  kind: Kind = :coat,
  condition: Condition = :good,
  offer: Text = "",
  price: Text = "",
  days_listed: Text = "",
  // This is when she gave `days_listed`, which goes up by itself from then on.
  counted_on: Date,
  earlier_offers: Text = "",
  fee_rate: Text = "",
  flat_fee: Text = "",
  postage: Text = "",
  small_sale_fee: Text = "",
  small_sale_under: Text = "",
  deadline: Text = "",
  fallback: Text = "",
  rounds: Rounds = Rounds(),
  sale: Sale? = none,
}

pub Answers is Json

// The page opens with this, so that there's something to look at.
pub fn Answers.example(today: Date) -> Answers {
  Answers {
    name: "Example coat",
    offer: "30",
    price: "50",
    days_listed: "12",
    counted_on: today,
    earlier_offers: "28",
    fee_rate: "10",
    flat_fee: "0.30",
    postage: "7.45",
    deadline: "{Kind.coat.season.last_day(today) else today}",
  }
}

// Her next item most likely sells on the same site, and has to go by the same day. It has no
// rounds and no sale.
pub fn Answers.for_next_item(self, today: Date) -> Answers {
  Answers {
    counted_on: today,
    fee_rate: @fee_rate,
    flat_fee: @flat_fee,
    postage: @postage,
    small_sale_fee: @small_sale_fee,
    small_sale_under: @small_sale_under,
    deadline: @deadline,
  }
}

pub fn Answers.title(self) -> Str {
  if @name.is_blank() { @kind.label } else { @name.trim() }
}

// The answers that are typed, and so can be wrong.
pub table Question | label: Str                    | complaint: Str {
  offer            | "Their offer"                 | "Enter an amount from $0.01 to $100,000."
  price            | "Listed price"                | "Enter an amount from $0.01 to $100,000."
  days_listed      | "Days listed"                 | "Enter a whole number from 0 to 9999."
  earlier_offers   | "Earlier offers"              | "Put a space between offers, and no comma inside one: 25, 28.50, 1200."
  fee_rate         | "Site's fee"                  | "Enter 0 to 100, such as 12.9."
  flat_fee         | "Flat fee"                    | "Enter an amount, such as 0.30."
  postage          | "Postage"                     | "Enter an amount, such as 7.45."
  small_sale_fee   | "Small-sale fee"              | "Enter an amount, such as 2.95, or leave both fields blank."
  small_sale_under | "On prices under"             | "Enter an amount, such as 15, or leave both fields blank."
  deadline         | "Gone by"                     | "Choose a day from today to a year from now."
  fallback         | "If it doesn't sell, I'd get" | "Enter an amount, such as 5."
}

pub fn Answers.text(self, question: Question, today: Date) -> Text {
  match question {
    :offer => @offer
    :price => @price
    :days_listed => @days_listed_text(today)
    :earlier_offers => @earlier_offers
    :fee_rate => @fee_rate
    :flat_fee => @flat_fee
    :postage => @postage
    :small_sale_fee => @small_sale_fee
    :small_sale_under => @small_sale_under
    :deadline => @deadline
    :fallback => @fallback
  }
}

fn Answers.days_listed_text(self, today: Date) -> Text {
  if today > @counted_on and read_days(@days_listed) is some(days) {
    "{days + time.days_between(@counted_on, today)}"
  } else {
    @days_listed
  }
}

fn Answers.enter(edit self, question: Question, text: Str, today: Date) {
  claim @text(question, today) == text
  claim every other: Question {
    other == question or @text(other, today) == old @text(other, today)
  }

  match question {
    :offer => @offer = text
    :price => @price = text
    :days_listed => (@days_listed, @counted_on) = (text, today)
    :earlier_offers => @earlier_offers = text
    :fee_rate => @fee_rate = text
    :flat_fee => @flat_fee = text
    :postage => @postage = text
    :small_sale_fee => @small_sale_fee = text
    :small_sale_under => @small_sale_under = text
    :deadline => @deadline = text
    :fallback => @fallback = text
  }
}

// One thing that she does to an item. It's applied to the newest saved answers, so a tab that's out
// of date can't undo what another tab did to the rest of them.
pub type Change =
  | enter(Question, Text)
  | rename(Text)
  | set_kind(Kind)
  | set_condition(Condition)
  | make(Move, seen: Standing)
  | put_back_on_sale(Sale)

pub fn Answers.changed(self, change: Change, today: Date) -> Answers {
  // Nothing changes a sold item, or its receipt. Back on sale only takes away the sale that she
  // saw.
  claim if @sale is some(sale) {
    result == if change == :put_back_on_sale(sale) { Answers { ..self, sale: none } } else { self }
  }

  claim if @sale is none { result == @changed_while_on_sale(change, today) }

  sale = @sale else return @changed_while_on_sale(change, today)
  if change == :put_back_on_sale(sale) { Answers { ..self, sale: none } } else { self }
}

fn Answers.changed_while_on_sale(self, change: Change, today: Date) -> Answers {
  // It changes what it names, and no other answer.
  claim result.name == if change is :rename(name) { name } else { @name }
  claim result.kind == if change is :set_kind(kind) { kind } else { @kind }
  claim result.condition == if change is :set_condition(condition) { condition } else { @condition }
  claim every question: Question {
    match (change, question) {
      (:enter(asked, text), _) if asked == question => result.text(question, today) == text
      (:make(_, _), :offer) | (:make(:walk_away, _), :earlier_offers) => true
      else => result.text(question, today) == @text(question, today)
    }
  }

  claim change is :make(_, _) or result.rounds == @rounds
  claim change is :make(:sell(_), _) or result.sale == @sale
  claim if change is :make(_, seen) and seen != @standing() { result == self }

  var answers = copy self
  match change {
    :enter(question, text) => answers.enter(question, text, today)
    :rename(name) => answers.name = name
    :set_kind(kind) => answers.kind = kind
    :set_condition(condition) => answers.condition = condition
    :make(move, seen) => if seen == @standing() { answers.make(move, today) }
    // Another tab has done that already.
    :put_back_on_sale(_) => {}
  }

  answers
}
