import test_tabs { BrowserTab, css }
import ../pages {
  figure, headline, headline_for, kept_on_receipts, open_page, reason, record, rounds_listed,
  waiting_and_lowest,
}

with test_tabs

test "a recorded counter outlasts a reload, and the next offer is advised from it" {
  tab = open_page()
  expect tab.value("I countered at") == "37"
  tab.click("Record counter")
  expect tab.is_focused("Their offer")
  tab.reload()
  expect tab.value("Their offer") == ""
  expect tab.texts(css(".rounds li")) == ["They offered $30, and you asked $37."]
  expect headline(tab) == "Waiting for an answer to $37"
  expect tab.texts(css(".rail small")) == ["$37 awaits an answer"]

  expect headline_for(tab, "32") == "Counter at $35"
  expect kept_on_receipts(tab) == ["$21.05", "$23.75"]
  expect tab.value("Message").ends_with("let it go for $35. Would that work for you?")
  expect waiting_and_lowest(tab) == ["$21.27", "$32.24"]
  expect tab.value("Earlier offers") == "28"
  expect tab.texts(css(".rail small")) == ["$32 offered"]
}

test "she only comes down if they come up by a dollar, and otherwise says that she's staying" {
  tab = open_page()
  tab.click("Record counter")
  expect headline_for(tab, "31") == "Counter at $36"
  expect headline_for(tab, "32.23") == "Counter at $35"
  expect headline_for(tab, "32.24") == "Take it"
  for tone in ["Friendly", "Brief", "Firm"] {
    tab.click(tone)
    for offer in ["30.50", "30", "10"] {
      expect headline_for(tab, offer) == "Counter at $37"
      expect tab.value("Message").contains("I'm staying at $37.")
    }

    tab.type("Their offer", "31")
    expect not tab.value("Message").contains("staying")
  }
}

test "a first counter at the listed price isn't worded as staying" {
  tab = open_page()
  tab.type("If it doesn't sell, I'd get", "37.25")
  expect headline_for(tab, "45") == "Counter at $50"
  expect tab.value("Message").contains("let it go for $50.")
}

test "the reason for a later counter says how far each side has moved" {
  tab = open_page()
  tab.click("Record counter")
  for (offer, short_by, moves) in [
    ("32.23", "$0.01", "They've come up $2.23 from $30, and you come down $2 from $37."),
    ("30.50", "$1.57", "They've come up $0.50 from $30, and you stay at $37."),
    ("30", "$2.02", "They haven't moved from $30, and you stay at $37."),
    ("10", "$20.02", "They've gone down $20 from $30, and you stay at $37."),
  ] {
    tab.type("Their offer", offer)
    expect reason(tab)
      == "Their offer leaves you {short_by} less than you can expect from waiting. {moves}"
  }
}

test "she matches each move from their best offer, and can take rounds back" {
  tab = open_page()
  expect headline_for(tab, "20") == "Decline"
  record(tab, "40")
  for offer in ["24", "22"] {
    expect headline_for(tab, offer) == "Counter at $36"
    tab.click("Record counter")
  }

  expect rounds_listed(tab) == "$20 $40, $24 $36, $22 $36"
  expect headline_for(tab, "25") == "Counter at $35"
  expect headline_for(tab, "29") == "Counter at $33"

  tab.click("Take back")
  tab.click("Take back")
  expect tab.value("Their offer") == "24" and rounds_listed(tab) == "$20 $40"
  tab.type("Listed price", "36")
  expect headline_for(tab, "21") == "Counter at $35"
}

test "with its only round taken back, an offer is a first one again" {
  tab = open_page()
  tab.type("Their offer", "$29.50")
  record(tab, "45")
  tab.click("Take back")
  expect tab.value("Their offer") == "29.50" and tab.is_focused("Their offer")
  expect rounds_listed(tab) == "" and not tab.is_visible("Take back")
  expect headline_for(tab, "20") == "Decline"
}

test "she keeps her word, unless that leaves less than her fallback" {
  tab = open_page()
  record(tab, "31")
  expect headline_for(tab, "30.50") == "Counter at $31"
  expect headline_for(tab, "31") == "Take it"
  expect reason(tab).ends_with("But it meets your asking price of $31, and you gave your word.")
  expect figure(tab, "Lowest price today") == "$32.24"
  tab.type("Their offer", "32.24")
  expect reason(tab).ends_with("Say yes while they're keen.")
  tab.type("If it doesn't sell, I'd get", "25")
  for offer in ["30.50", "31", "36.38"] { expect headline_for(tab, offer) == "Decline" }
  expect reason(tab).ends_with(
    "Even your asking price of $31 would leave you less than you'd get if it didn't sell."
  )
  expect headline_for(tab, "36.39") == "Take it"
}

test "the price that awaits an answer is her asking price" {
  tab = open_page()
  tab.resize(390, 800)
  record(tab, "40")
  tab.type("Listed price", "36")
  expect headline(tab) == "Waiting for an answer to $36"
  expect tab.texts(css(".advice-link")) == ["Waiting for an answer to $36"]
  tab.type("Listed price", "")
  expect headline(tab) == "Nearly there"
  expect tab.texts(css(".rail small")) == ["$40 awaits an answer"]
}

test "rounds change neither the forecast, the lowest prices nor the chart of the next offer" {
  tab = open_page()
  before = tab.texts(css(".figure, .weeks, .working"))
  record(tab, "31")
  tab.type("Their offer", "30")
  expect tab.texts(css(".figure, .weeks, .working")) == before
}

test "each item has its own rounds, and a new one has none" {
  tab = open_page()
  tab.click("Record counter")
  tab.click("Add item")
  expect rounds_listed(tab) == ""
  tab.click(css(".title", text: "Example coat"))
  expect rounds_listed(tab) == "$30 $37"
}

test "when a buyer walks away, only their first offer is filed, and the next starts afresh" {
  tab = open_page()
  tab.click("Record counter")
  tab.type("Their offer", "32")
  record(tab, "35")
  tab.type("Their offer", each("", "33", "oops"))
  tab.click("They walked away")
  expect rounds_listed(tab) == "" and tab.value("Their offer") == ""
  expect tab.value("Earlier offers") == "28, 30"
  expect tab.is_visible("Added $30 to your earlier offers.")
  expect figure(tab, "Lowest price today") == "$33.21"
  expect headline_for(tab, "32") == "Counter at $40"
}

test "while the advice is stopped, a buyer can only walk away from rounds" {
  tab = open_page()
  has_round = each(false, true)
  if has_round { tab.click("Record counter") }
  tab.type("Gone by", "2027-01-07")
  expect tab.is_visible("They walked away") == has_round
}
