// How haggles and sales are saved, and shared between tabs.
import test_tabs { BrowserTab, css }
import ./pages { change_unheard, headline, open_page, record, rounds_listed, sell_the_coat, takings }

with test_tabs

fn saved(tab: BrowserTab) -> Text { tab.stored(:unsent, "closet") else panic("nothing is saved") }

// Has the tab go on showing what it does now, while another does these things to the closet.
fn miss(tab: BrowserTab, steps: fn(BrowserTab)) {
  other = open_page(browser: "other")
  other.store(:unsent, "closet", saved(tab))
  steps(other)
  tab.store(:unsent, "closet", saved(other), is_heard: false)
}

test "a closet from before there were haggles opens, and can have one" {
  tab = open_page()
  tab.store(
    :unsent,
    "closet",
    `{"items":[{"id":0,"answers":{"name":"Camel coat","kind":"coat","condition":"good","offer":"30","price":"50","days_listed":"12","counted_on":"2027-01-08","earlier_offers":"28","fee_rate":"10","flat_fee":"0.30","postage":"7.45","deadline":"2027-02-28","fallback":""}}],"next_id":1}`,
  )
  tab.reload()
  expect tab.value("Name") == "Camel coat" and headline(tab) == "Counter at $37"
  expect rounds_listed(tab) == "" and tab.count(css(".takings, .alert")) == 0
  sell_the_coat(tab)
  tab.reload()
  expect takings(tab) == "1 sold, and $23.75 kept"
}

test "a sale's cents and its fee come back exactly" {
  tab = open_page()
  tab.type("Site's fee", "12.95")
  tab.type("Their offer", "99,999.99")
  tab.click("Sold for $99,999.99")
  tab.reload()
  expect tab.texts(css(".receipt dd"))
    == ["$99,999.99", "−$12,950.00", "−$0.30", "−$7.45", "$87,042.24"]
}

test "saved rounds that couldn't have been recorded aren't trusted" {
  tab = open_page()
  sell_the_coat(tab)
  change_unheard(tab, `"counter":35`, each(`"counter":32`, `"counter":38`))
  tab.reload()
  expect tab.has_text(css(".alert"), "couldn't be read")
}

test "two tabs take turns in one haggle, and one's sale locks the other" {
  (first, second) = (open_page(), open_page())
  first.click("Record counter")
  second.type("Their offer", "32")
  expect first.value("I countered at") == "35"
  first.click("Record counter")
  second.click("Sold for $35")
  expect rounds_listed(first) == "$30 $37, $32 $35" and first.is_disabled("Postage")
}

test "a tab that missed a round makes no move" {
  set_time_limit(120s)
  tab = open_page()
  tab.click("Record counter")
  tab.type("Their offer", "32")
  miss(tab, other => {
    record(other, "36")
    other.type("Their offer", "32")
  })

  before = saved(tab)
  tab.click(each("Record counter", "Take back", "They walked away", "Sold for $32"))
  expect saved(tab) == before and rounds_listed(tab) == "$30 $37, $32 $36"
}

test "a tab that missed a lower listed price doesn't record or sell above it" {
  tab = open_page()
  tab.type("Name", "Camel coat")
  change_unheard(tab, `"price":"50"`, `"price":"36"`)
  record(tab, "37")
  expect rounds_listed(tab) == ""
  expect tab.texts(css(".wrong")) == ["A counter can't be above your asking price of $36."]

  record(tab, "36")
  change_unheard(tab, `"price":"36"`, `"price":"34"`)
  tab.click("Sold for $36")
  expect tab.count(css(".sale")) == 0 and tab.is_visible("Sold for $34")
}

test "a tab that missed a sale can't change the item" {
  tab = open_page()
  tab.type("Name", "Camel coat")
  miss(tab, other => other.click("Sold for $30"))
  before = saved(tab)
  if each(false, true) { tab.type("Postage", "1") } else { tab.click("They walked away") }
  expect saved(tab) == before and tab.value("Postage") == "7.45"
  expect takings(tab) == "1 sold, and $19.25 kept"
}

test "a tab that's out of date doesn't undo a later sale" {
  tab = open_page()
  tab.click("Sold for $30")
  miss(tab, other => {
    other.click("Back on sale")
    sell_the_coat(other)
  })

  tab.click("Back on sale")
  expect tab.texts(css(".sale h2")) == ["Sold for $35"]
}
