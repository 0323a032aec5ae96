import test_tabs { BrowserTab, css }
import ../pages {
  figure, headline, headline_for, kept_on_receipts, open_page, reason, receipts, record,
  rounds_listed, small_sale_fields, takings, waiting_and_lowest,
}

with test_tabs

fn open_cheap_coat() -> BrowserTab {
  tab = open_page()
  tab.type("Listed price", "18")
  tab.type("Site's fee", "20")
  for label in ["Earlier offers", "Flat fee", "Postage"] { tab.type(label, "") }
  tab
}

fn set_fee(tab: BrowserTab, fee: Str = "2.95", under: Str = "15") {
  tab.type("Small-sale fee", fee)
  tab.type("On prices under", under)
}

test "both fields start blank, and then there's only the percentage" {
  tab = open_cheap_coat()
  expect small_sale_fields(tab) == ["", ""]
  expect waiting_and_lowest(tab) == ["$8.81", "$11.01"]
  expect headline_for(tab, "11.10") == "Take it"
  expect receipts(tab) == ["$11.10 −$2.22 $0.00 $0.00 $8.88"]
}

test "waiting, the lowest price, the advice and the ruler allow for the fee" {
  tab = open_cheap_coat()
  set_fee(tab)
  expect waiting_and_lowest(tab) == ["$8.33", "$11.28"]
  expect headline_for(tab, "11.10") == "Counter at $13"
  expect receipts(tab) == ["$11.10 −$2.95 $0.00 $0.00 $8.15", "$13.00 −$2.95 $0.00 $0.00 $10.05"]
  expect headline_for(tab, "11.28") == "Take it"
  expect tab.texts(css(".ruler span"))
    == ["Decline under $8.36", "Counter in between", "Take $11.28 or more"]
  tab.type("Try another offer", "14")
  expect tab.has_text(css(".trial"), "at $14 you'd keep $11.05")
}

test "a receipt has whichever fee its price pays" {
  tab = open_cheap_coat()
  set_fee(tab)
  for (offer, receipt) in [
    ("12", "$12.00 −$2.95 $0.00 $0.00 $9.05"),
    ("15", "$15.00 −$3.00 $0.00 $0.00 $12.00"),
    ("18", "$18.00 −$3.60 $0.00 $0.00 $14.40"),
    ("2", "$2.00 −$2.95 $0.00 $0.00 −$0.95"),
  ] {
    tab.type("Their offer", offer)
    expect receipts(tab) == [receipt]
  }

  expect headline(tab) == "Decline"
  expect tab.texts(css(".receipt dt")) == ["Price", "Site's fee", "Flat fee", "Postage", "You keep"]
}

test "on the last day, an offer has to leave her fallback after the fee" {
  tab = open_cheap_coat()
  set_fee(tab)
  tab.click("Today")
  tab.type("If it doesn't sell, I'd get", "5")
  expect waiting_and_lowest(tab) == ["$5.00", "$7.95"]
  expect headline_for(tab, "7") == "Counter at $9"
  expect receipts(tab)[0] == "$7.00 −$2.95 $0.00 $0.00 $4.05"
  expect headline_for(tab, "7.95") == "Take it"
  expect receipts(tab) == ["$7.95 −$2.95 $0.00 $0.00 $5.00"]
}

test "a haggle and its sale allow for the fee, which is saved and passed to the next item" {
  tab = open_cheap_coat()
  set_fee(tab)
  expect headline_for(tab, "10") == "Counter at $13"
  tab.click("Record counter")
  expect headline_for(tab, "11") == "Counter at $12"
  tab.click("Record counter")
  tab.click("Sold for $12")
  tab.reload()
  expect receipts(tab) == ["$12.00 −$2.95 $0.00 $0.00 $9.05"]
  expect takings(tab) == "1 sold, and $9.05 kept"
  expect tab.is_disabled("Small-sale fee") and tab.is_disabled("On prices under")
  tab.click("Add item")
  expect small_sale_fields(tab) == ["2.95", "15"]
}

test "the flat fee and postage come off a small sale too, even if its fee is 0" {
  tab = open_page()
  set_fee(tab)
  expect headline(tab) == "Counter at $37"
  expect receipts(tab)[0] == "$30.00 −$3.00 −$0.30 −$7.45 $19.25"
  tab.type("Their offer", "12")
  expect receipts(tab) == ["$12.00 −$2.95 −$0.30 −$7.45 $1.30"]
  tab.type("Small-sale fee", "0")
  expect receipts(tab) == ["$12.00 $0.00 −$0.30 −$7.45 $4.25"]
}

test "half a fee, or one that can't be read, gets a complaint and no advice" {
  tab = open_page()
  for (fee, under, label, example) in [
    ("2.95", "", "On prices under", "15"),
    ("", "15", "Small-sale fee", "2.95"),
    ("2,95", "15", "Small-sale fee", "2.95"),
  ] {
    set_fee(tab, fee: fee, under: under)
    expect tab.texts(css(".wrong"))
      == ["Enter an amount, such as {example}, or leave both fields blank."]
    expect tab.attribute(label, "aria-invalid") == "true"
    expect tab.texts(css(".answer > *"))
      == ["Nearly there", "Fill in or correct “{label}” to get advice."]
    expect receipts(tab) == [] and not tab.is_visible("Sold for $30")
  }

  set_fee(tab, fee: "", under: "")
  expect headline(tab) == "Counter at $37" and tab.count(css(".wrong")) == 0
}

test "the reason says why an offer in the dip is taken" {
  tab = open_cheap_coat()
  set_fee(tab, fee: "0")
  tab.type("Listed price", "16")
  tab.type("If it doesn't sell, I'd get", "12")
  if each(false, true) {
    tab.type("Their offer", "9")
    record(tab, "16")
  }

  expect headline_for(tab, "15") == "Take it at $14.99"
  expect reason(tab).ends_with(
    "less than you can expect from waiting. From $15 the site takes its percentage, so $14.99 leaves you $2.99 more than $15. {enter_it}"
  )
}

const enter_it = "Buyers gladly pay less. Enter $14.99 as their offer before you press “Sold for”."

// $14 leaves her $13, $14.99 leaves her $13.99, $15 leaves her $12, and $15.62 her fallback.
fn open_on_the_last_day(listed: Str) -> BrowserTab {
  tab = open_cheap_coat()
  set_fee(tab, fee: "1")
  tab.type("Listed price", listed)
  tab.click("Today")
  tab.type("If it doesn't sell, I'd get", "12.50")
  tab
}

test "a small sale that leaves her fallback is taken, though the dip above it doesn't" {
  tab = open_on_the_last_day("16")
  expect headline_for(tab, "14") == "Take it"
  expect waiting_and_lowest(tab) == ["$12.50", "$13.50"]
  expect headline_for(tab, "13") == "Counter at $14"
  expect headline_for(tab, "15") == "Take it at $14.99"
    and kept_on_receipts(tab) == ["$12.00", "$13.99"]
  expect headline_for(tab, "15.61") == "Take it at $14.99"
  expect headline_for(tab, each("15.62", "16")) == "Take it" and kept_on_receipts(tab).size == 1
}

test "a full price under the dip is taken, and so is every higher offer" {
  tab = open_on_the_last_day("14")
  expect ["14", "15", "16"].map(offer => headline_for(tab, offer))
    == ["Take it", "Take it at $14.99", "Take it"]
}

test "small sales count toward waiting, whatever the dip leaves" {
  tab = open_cheap_coat()
  set_fee(tab, fee: "0")
  tab.type("If it doesn't sell, I'd get", "12.01")
  expect waiting_and_lowest(tab) == ["$12.62", "$12.62"]
  expect headline_for(tab, "14") == "Take it"

  // $15 leaves less than $14.99 does, but more than waiting, so it isn't poor.
  set_fee(tab)
  tab.type("If it doesn't sell, I'd get", "")
  expect waiting_and_lowest(tab) == ["$8.33", "$11.28"]
  expect headline_for(tab, "15") == "Take it" and kept_on_receipts(tab) == ["$12.00"]
}

fn open_with_free_small_sales() -> BrowserTab {
  tab = open_cheap_coat()
  set_fee(tab, fee: "0")
  tab.type("Listed price", "27")
  tab
}

test "she doesn't stay at an asking price that leaves less than their offer" {
  tab = open_with_free_small_sales()
  tab.type("Their offer", "13")
  record(tab, "15")
  expect headline_for(tab, "13") == "Counter at $14.99"
    and kept_on_receipts(tab) == ["$13.00", "$14.99"]
  expect headline_for(tab, "14") == "Take it"
  expect headline_for(tab, "15") == "Take it at $14.99"
}

test "a first offer that's worse than waiting is taken at the price under the limit" {
  tab = open_with_free_small_sales()
  expect figure(tab, "Waiting is worth") == "$13.53"
  expect headline_for(tab, "16") == "Take it at $14.99"
  expect headline_for(tab, "17") == "Take it"
}

test "a yes at the lower price is in the reply and a receipt, and all else goes by the offer" {
  tab = open_on_the_last_day("16")
  tab.type("Their offer", "15")
  expect tab.texts(css(".receipt h3")) == ["Their offer", "Your yes"]
  expect receipts(tab) == ["$15.00 −$3.00 $0.00 $0.00 $12.00", "$14.99 −$1.00 $0.00 $0.00 $13.99"]
  expect reason(tab)
    == "Their offer leaves you $0.50 less than you'd get if it didn't sell. From $15 the site takes its percentage, so $14.99 leaves you $1.99 more than $15. {enter_it}"
  for tone in ["Friendly", "Brief", "Firm"] {
    tab.click(tone)
    expect (tab.value("Message").cut_last('$').1 else "").starts_with("14.99. ")
  }

  expect tab.count(css(".tag.accept")) == 1 and tab.value("I countered at") == ""
  expect figure(tab, "Take it now") == "$12.00" and tab.is_visible("Sold for $15")
  expect headline_for(tab, "14.99") == "Take it"
  tab.click("Sold for $14.99")
  expect kept_on_receipts(tab) == ["$13.99"]
}

test "a phone shows a yes at the lower price as a yes, and she can still sell at the offer" {
  tab = open_on_the_last_day("16")
  tab.type("Their offer", "15")
  tab.resize(390, 800)
  expect tab.texts(css(".advice-link.accept")) == ["Take it at $14.99"]
  tab.click("Sold for $15")
  expect kept_on_receipts(tab) == ["$12.00"] and takings(tab) == "1 sold, and $12.00 kept"
}

test "the ruler and the chart of the next offer count a yes at the lower price as a yes" {
  tab = open_on_the_last_day("16")
  expect tab.texts(css(".ruler span")).last() == "Take $13.50 or more"
  tab.type("Try another offer", "15")
  expect tab.has_text(css(".trial"), "at $15 you'd keep $12.00, and be told “Take it at $14.99”.")

  // With this fallback $15 isn't poor, and the offers that are taken are the same ones.
  counts = tab.texts(css(".evidence b.accept"))
  tab.type("Small-sale fee", "2")
  tab.type("If it doesn't sell, I'd get", "12")
  expect headline_for(tab, "15") == "Take it" and tab.texts(css(".evidence b.accept")) == counts
}

test "coming down from a poor asking price is explained, and isn't worded as staying" {
  tab = open_with_free_small_sales()
  tab.type("Their offer", "13")
  record(tab, "16")
  expect headline_for(tab, "13") == "Counter at $14.99"
  expect reason(tab).ends_with(
    "They haven't moved from $13, and you come down $1.01 from $16. From $15 the site takes its percentage, so $14.99 leaves you $2.19 more than $16."
  )
  expect tab.value("Message").contains("let it go for $14.99.")
  tab.click("Record counter")
  expect headline_for(tab, "13") == "Counter at $14.99"
  expect tab.value("Message").contains("I'm staying at $14.99.")
}

test "a poor asking price is still the one that she waits on, can record and sells at" {
  tab = open_with_free_small_sales()
  tab.type("Their offer", "13")
  record(tab, "16")
  expect headline(tab) == "Waiting for an answer to $16" and tab.is_visible("Sold for $16")
  expect headline_for(tab, "13") == "Counter at $14.99"
  record(tab, "16")
  expect rounds_listed(tab) == "$13 $16, $13 $16"
  tab.click("Sold for $16")
  expect kept_on_receipts(tab) == ["$12.80"]
}

test "her word on a poor asking price holds from the price under the limit" {
  tab = open_with_free_small_sales()
  tab.type("Listed price", "50")
  tab.type("Their offer", "13")
  record(tab, "16")
  word = "But you gave your word on $16, and $14.99 leaves you more than that would."
  expect headline_for(tab, "14.98") == "Counter at $14.99"
  expect headline_for(tab, "14.99") == "Take it" and reason(tab).ends_with(word)
  expect headline_for(tab, "15") == "Take it at $14.99" and reason(tab).contains(word)
  expect headline_for(tab, "16") == "Take it at $14.99" and reason(tab).ends_with(enter_it)
  expect reason(tab).contains("But it meets your asking price of $16, and you gave your word.")
  expect tab.texts(css(".ruler span")) == ["Counter under $14.99", "Take $14.99 or more"]
}

test "the largest and smallest fees and limits are all drawn" {
  set_time_limit(120s)
  tab = open_cheap_coat()
  tab.type("Listed price", "100,000")
  tab.type("Gone by", "2028-01-08")
  for (fee, under, offer, kept, advice) in [
    ("100,000", "100,000", "0.01", "−$99,999.99", "Decline"),
    ("100,000", "100,000", "100,000", "$80,000.00", "Take it"),
    ("0", "100,000", "99,999.99", "$99,999.99", "Take it"),
    ("0", "100,000", "100,000", "$80,000.00", "Take it"),
    ("100,000", "0.01", "0.01", "$0.01", "Decline"),
    ("100,000", "0", "0.01", "$0.01", "Decline"),
  ] {
    set_fee(tab, fee: fee, under: under)
    expect headline_for(tab, offer) == advice and receipts(tab)[0].ends_with(" {kept}")
    expect [".ruler", ".price-chart", ".bars"].all(part => tab.count(css(part)) == 1)
  }
}

test "the largest poor offer is taken at a cent less" {
  tab = open_cheap_coat()
  tab.type("Listed price", "100,000")
  tab.type("Gone by", "2028-01-08")
  tab.type("If it doesn't sell, I'd get", "99,999.99")
  set_fee(tab, fee: "0", under: "100,000")
  expect headline_for(tab, "100,000") == "Take it at $99,999.99"
  expect kept_on_receipts(tab) == ["$80,000.00", "$99,999.99"]
}
