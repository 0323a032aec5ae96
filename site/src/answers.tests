import ./helpers { coat, date }

fn typed_coat() -> Answers {
  Answers {
    price: "$50",
    days_listed: "12",
    counted_on: date("2027-01-08"),
    earlier_offers: "28",
    fee_rate: "10",
    flat_fee: ".30",
    postage: "7.45",
    deadline: "2027-02-28",
  }
}

test "each answer goes to its place in the listing" {
  expect typed_coat().listing(date("2027-01-08")) == coat()
  other = Answers {
    ..typed_coat(),
    kind: :bag,
    condition: :worn,
    fallback: "4",
    earlier_offers: "0",
  }

  expect other.listing(date("2027-01-08"))
    == Listing { ..coat(), kind: :bag, condition: :worn, fallback: 4, earlier_offers: [] }
}

test "a week later it has been listed a week longer, and has a week less" {
  today = date("2027-01-15")
  expect typed_coat().listing(today) == Listing { ..coat(), today, days_listed: 19, days_left: 44 }
}

test "the deadline is from today to a year ahead" {
  expect typed_coat().missing(date("2027-02-28")) == []
  expect typed_coat().missing(date("2027-03-01")) == [:deadline]
  expect Answers { ..typed_coat(), deadline: "2028-01-08" }.missing(date("2027-01-08")) == []
  far = Answers { ..typed_coat(), deadline: each("2028-01-10", "9999-12-31", "0002-01-01", "") }
  expect far.missing(date("2027-01-08")) == [:deadline]
}

test "only the price and the deadline can't be left blank" {
  today = date("2027-01-08")
  expect Answers { counted_on: today }.missing(today) == [:price, :deadline]
}

fn with_small_sale(fee: Str, under: Str) -> Answers {
  Answers { ..typed_coat(), small_sale_fee: fee, small_sale_under: under }
}

test "a small-sale fee needs both of its amounts, or neither" {
  today = date("2027-01-08")
  expect with_small_sale("$2.95", "15.").listing(today)?.costs.small_sale
    == SmallSale { fee: 2.95, under: 15 }
  expect with_small_sale("0", "0").missing(today) == []
  expect with_small_sale(" ", "\u{200b}").listing(today) == coat()
  expect with_small_sale(each("2.95", "0"), each("", " ", "-1")).missing(today)
    == [:small_sale_under]
  expect with_small_sale(each("", "2,95"), "15").missing(today) == [:small_sale_fee]
  expect with_small_sale("oops", "").missing(today) == [:small_sale_fee, :small_sale_under]
}

test "an offer joins the earlier ones, however those were typed, and only once" {
  answers = Answers {
    ..typed_coat(),
    offer: "$1,200.50",
    earlier_offers: each("28", "28, ", " 28 "),
  }

  filed = answers.with_offer_filed().with_offer_filed()
  expect filed.offer == "" and filed.earlier_offers == "28, 1200.50"
  expect Answers { ..answers, earlier_offers: " " }.with_offer_filed().earlier_offers == "1200.50"
}

test "days listed that pass the limit stop the advice, and don't wrap or panic" {
  answers = Answers { ..typed_coat(), days_listed: " 9998 " }
  expect answers.listing(date("2027-01-09"))?.days_listed == some(9999)
  expect answers.missing(date("2027-01-10")) == [:days_listed]
}

test "a clock that's set back doesn't take days off" {
  expect typed_coat().listing(date("2027-01-07"))?.days_listed == some(12)
}

// What can come along with a number that's copied from a message or a web page.
table Space | text: Str {
  ordinary  | " "
  tab       | "\t"
  no_break  | "\u{a0}"
  narrow    | "\u{202f}"
  figure    | "\u{2007}"
  thin      | "\u{2009}"
}

fn gap(spaces: [Space]) -> Text { spaces.map(space => space.text).join("") }

fn with_answer(question: Question, text: Str) -> Answers {
  with_small_sale("2.95", "15").changed(:enter(question, text), date("2027-01-08"))
}

test "spaces of any kind around a number leave it that number" (before: [Space], after: [Space]) {
  // It's read the next day, so the days listed have to count on from it too.
  tomorrow = date("2027-01-09")
  for question in Question.all.filter(question => question != :deadline) {
    padded = with_answer(question, "{gap(before)}25{gap(after)}")
    plain = with_answer(question, "25")
    expect padded.is_valid(question, tomorrow)
    expect padded.listing(tomorrow) == plain.listing(tomorrow)
    expect padded.offered() == plain.offered()
  }
}

test "no space joins two digits into one number, and only a plain one parts them" {
  (question, space) = (each(Question.all), each(Space.all))
  today = date("2027-01-08")
  answers = with_answer(question, "1{space.text}00")
  if question == :earlier_offers and space is :ordinary | :tab {
    expect answers.listing(today)?.earlier_offers == some([1])
  } else {
    expect answers.is_wrong(question, today)
  }
}

test "earlier offers are read, and added to, whatever spaces follow their commas" (
  start: [Space],
  offers: [(Price, Space, List<Space>)],
) {
  today = date("2027-01-08")
  entries = offers.map(((offer, space, more)) => "{money.plain(offer)},{space.text}{gap(more)}")
  answers = Answers { ..typed_coat(), offer: "30", earlier_offers: gap(start) + entries.join("") }
  expected: List<Amount> = offers.map(entry => Amount(entry.0))
  expect answers.listing(today)?.earlier_offers == some(expected)
  expect answers.with_offer_filed().listing(today)?.earlier_offers == some(expected + [30])
}
