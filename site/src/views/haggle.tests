import test_tabs { css }
import ../pages { headline, headline_for, open_page, record, rounds_listed }

with test_tabs

test "a recorded counter outlasts a reload, and the next offer is advised from it" {
  tab = open_page()
  expect tab.value("I countered at") == "37"
  tab.click("Record counter")
  expect tab.is_focused("Their offer")
  tab.reload()
  expect tab.value("Their offer") == ""
  expect tab.texts(css(".rounds li")) == ["They offered $30, and you countered at $37."]
  expect headline(tab) == "Waiting for an answer to $37"
  expect tab.texts(css(".rail small")) == ["$37 awaits an answer"]

  expect headline_for(tab, "32") == "Counter at $35"
  expect tab.texts(css(".receipt dl > :last-child dd")) == ["$21.05", "$23.75"]
  expect tab.value("Message").ends_with("let it go for $35. Would that work for you?")
  expect tab.texts(css(".figure"))[1..3] == ["$21.27", "$32.24"]
  expect tab.value("Earlier offers") == "28"
  expect tab.texts(css(".rail small")) == ["$32 offered"]
}

test "she matches each move from their best offer, and can take rounds back" {
  tab = open_page()
  expect headline_for(tab, "20") == "Decline"
  record(tab, "40")
  for offer in ["24", "22"] {
    expect headline_for(tab, offer) == "Counter at $36"
    tab.click("Record counter")
  }

  expect rounds_listed(tab) == "$20 $40, $24 $36, $22 $36"
  expect headline_for(tab, "25") == "Counter at $35"
  expect headline_for(tab, "29") == "Counter at $33"

  tab.click("Take back")
  tab.click("Take back")
  expect tab.value("Their offer") == "24" and rounds_listed(tab) == "$20 $40"
  tab.type("Listed price", "36")
  expect headline_for(tab, "21") == "Counter at $35"
}

test "with its only round taken back, an offer is a first one again" {
  tab = open_page()
  tab.type("Their offer", "$29.50")
  record(tab, "45")
  tab.click("Take back")
  expect tab.value("Their offer") == "29.50" and tab.is_focused("Their offer")
  expect rounds_listed(tab) == "" and not tab.is_visible("Take back")
  expect headline_for(tab, "20") == "Decline"
}

test "she keeps her word, unless that leaves less than her fallback" {
  tab = open_page()
  record(tab, "31")
  expect headline_for(tab, "30.50") == "Counter at $31"
  expect headline_for(tab, "31") == "Take it"
  expect tab.texts(css(".figure"))[2] == "$32.24"
  tab.type("If it doesn't sell, I'd get", "25")
  for offer in ["30.50", "31", "36.38"] { expect headline_for(tab, offer) == "Decline" }
  expect headline_for(tab, "36.39") == "Take it"
}

test "the price that awaits an answer is her asking price" {
  tab = open_page()
  tab.resize(390, 800)
  record(tab, "40")
  tab.type("Listed price", "36")
  expect headline(tab) == "Waiting for an answer to $36"
  expect tab.texts(css(".advice-link")) == ["Waiting for an answer to $36"]
  tab.type("Listed price", "")
  expect headline(tab) == "Nearly there"
  expect tab.texts(css(".rail small")) == ["$40 awaits an answer"]
}

test "each item has its own rounds, and a new one has none" {
  tab = open_page()
  tab.click("Record counter")
  tab.click("Add item")
  expect rounds_listed(tab) == ""
  tab.click(css(".title", text: "Example coat"))
  expect rounds_listed(tab) == "$30 $37"
}
