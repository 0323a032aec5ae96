// No claim says which item the desk reports on, or what the views draw. So this types made-up
// answers into the middle item of a closet, and holds what the page then shows to the brief's
// rules.
import random
import test_tabs { BrowserTab, css }
import ./costs { Costs, SmallSale }
import ./helpers { date, plan_for }
import ./listing { DaysLeft, Listing }
import ./money { Usd }
import ./pages { figure, headline_for, open_page }

with test_tabs

// The amounts are in cents, and the rate is in hundredths of a percent.
data Typed {
  kind: Kind,
  condition: Condition,
  price: Int,
  rate: Int,
  flat_fee: Int,
  postage: Int,
  // The fee, and the price that it's charged under.
  small_sale: (Int, Int)? = none,
  fallback: Int,
  days_left: DaysLeft,
}

test "what she reads follows from what she typed" {
  set_time_limit(120s)
  number = each(0..8)
  var rng = random.new(number)
  headlines = try_offers(Typed {
    kind: Kind.all[number],
    condition: Condition.all[number % 4],
    price: rng.between(3000, if number % 2 == 0 { 9000 } else { 300_000 }),
    rate: rng.between(0, 2500),
    flat_fee: rng.between(1, 99),
    postage: rng.between(100, 900),
    fallback: rng.between(0, 900),
    days_left: rng.between(30, 366),
  })

  expect headlines.first() == "Decline" and headlines.last() == "Take it"
  expect headlines.any(headline => headline.starts_with("Counter at"))
}

test "what she reads follows from a small-sale fee that she typed" {
  headlines = try_offers(Typed {
    kind: :shirt,
    condition: :like_new,
    price: 2150,
    rate: 1290,
    flat_fee: 30,
    postage: 145,
    small_sale: (295, 1505),
    fallback: 400,
    days_left: 60,
  })

  expect headlines.first() == "Decline" and headlines.last() == "Take it"
  expect headlines.any(headline => headline.starts_with("Counter at"))
}

// It returns the headline for each offer, from the lowest up.
fn try_offers(typed: Typed) -> List<Text> {
  tab = open_page()
  tab.click("Brief")
  tab.click("Add item")
  tab.type("Name", "Middle")
  tab.click("Add item")
  tab.click(css(".title", text: "Middle"))
  enter_all(tab, typed)

  plan = plan_for(listing_of(typed))
  waiting = plan.today().waiting.units
  var headlines = List<Text>()
  for percent in [10, 40, 55, 70, 85, 100, 120] {
    offered = max(1, typed.price * percent / 100)
    headline = headline_for(tab, in_dollars(offered))
    expect amounts_in(tab, ".receipt:first-child dd") == expected_receipt(typed, offered)
    expect cents(figure(tab, "Take it now")) == expected_proceeds(typed, offered)
    expect cents(figure(tab, "Waiting is worth")) == waiting
    expect (headline == "Take it") == (expected_proceeds(typed, offered) >= waiting)
    if headline == "Decline" { expect headlines.all(lower => lower == "Decline") }

    if headline.strip_prefix("Counter at ") is some(asked) {
      expect offered < cents(asked) <= typed.price
      expect expected_proceeds(typed, cents(asked)) >= waiting >= typed.fallback
      expect amounts_in(tab, ".receipt:last-child dd") == expected_receipt(typed, cents(asked))
      expect tab.value("Message") == "Thanks! Could you do {asked}?"
    } else {
      expect tab.count(css(".receipt")) == 1
      expect tab.value("Message").contains("It's yours!") == (headline == "Take it")
    }

    headlines.push(headline)
  }

  headlines
}

fn enter_all(tab: BrowserTab, typed: Typed) {
  tab.type("Kind", typed.kind.label)
  tab.click(typed.condition.label)
  tab.type("Listed price", in_dollars(typed.price))
  tab.type("Site's fee", in_dollars(typed.rate))
  tab.type("Flat fee", in_dollars(typed.flat_fee))
  tab.type("Postage", in_dollars(typed.postage))
  if typed.small_sale is some((fee, under)) {
    tab.type("Small-sale fee", in_dollars(fee))
    tab.type("On prices under", in_dollars(under))
  }

  tab.type("If it doesn't sell, I'd get", in_dollars(typed.fallback))
  tab.type("Gone by", "{listing_of(typed).deadline()}")
}

fn listing_of(typed: Typed) -> Listing {
  Listing {
    kind: typed.kind,
    condition: typed.condition,
    price: Usd.units(typed.price),
    days_listed: 0,
    earlier_offers: [],
    costs: Costs {
      fee_rate: money.Percent.units(typed.rate),
      flat_fee: Usd.units(typed.flat_fee),
      postage: Usd.units(typed.postage),
      small_sale: typed.small_sale.map(((fee, under)) => SmallSale {
        fee: Usd.units(fee),
        under: Usd.units(under),
      }),
    },
    today: date("2027-01-08"),
    days_left: typed.days_left,
    fallback: Usd.units(typed.fallback),
  }
}

fn expected_receipt(typed: Typed, price: Int) -> List<Int> {
  fee = expected_fee(typed, price)
  [price, -fee, -typed.flat_fee, -typed.postage, expected_proceeds(typed, price)]
}

fn expected_fee(typed: Typed, price: Int) -> Int {
  share = price * typed.rate
  match typed.small_sale {
    some((small_fee, under)) if price < under => small_fee
    else => share / 10_000 + if share % 10_000 >= 5000 { 1 } else { 0 }
  }
}

fn expected_proceeds(typed: Typed, price: Int) -> Int {
  price - expected_fee(typed, price) - typed.flat_fee - typed.postage
}

fn in_dollars(hundredths: Int) -> Text { "{hundredths / 100}.{(hundredths % 100).zero_pad(2)}" }

fn amounts_in(tab: BrowserTab, selector: Str) -> List<Int> {
  tab.texts(css(selector)).map(text => cents(text))
}

fn cents(shown: Str) -> Int {
  number = shown.replace("−", "-").replace("$", "").replace(",", "")
  (Usd.read(number) else panic("that isn't an amount")).units
}
