// How the closet is saved and read back, including one that's damaged or from an older version.
import test_tabs { css }
import ./pages {
  add_item, change_unheard, headline, open_page, receipts, rounds_listed, sell_the_coat,
  small_sale_fields, takings, titles,
}

with test_tabs

test "each item keeps its own answers through a reload, even half typed" {
  tab = open_page()
  add_item(tab, "Red dress")
  tab.type("Listed price", "1,2")
  tab.reload()
  expect titles(tab) == ["Example coat", "Red dress"]
  expect tab.value("Listed price") == "1,2"
  tab.click(css(".title", text: "Example coat"))
  expect tab.value("Listed price") == "50" and tab.is_visible("Counter at $37")
}

test "a sale's cents and its fee come back exactly" {
  tab = open_page()
  tab.type("Site's fee", "12.95")
  tab.type("Their offer", "99,999.99")
  tab.click("Sold for $99,999.99")
  tab.reload()
  expect tab.texts(css(".receipt dd"))
    == ["$99,999.99", "−$12,950.00", "−$0.30", "−$7.45", "$87,042.24"]
}

// A test can't kill the browser, so this looks in the one area that Stet puts back after that.
test "what she types is kept where it outlasts a killed browser" {
  tab = open_page()
  tab.type("Name", "Camel coat")
  expect (tab.stored(:unsent, "closet") else "").contains("Camel coat")
}

test "the advice follows what she types, even if it can't be saved" {
  tab = open_page()
  tab.set_storage_full(true)
  tab.type("Listed price", "35")
  tab.type("Their offer", "34")
  expect tab.value("Listed price") == "35" and tab.is_visible("Take it")
  expect tab.has_text(css("body"), "Your changes couldn't be saved on this device.")
}

test "she's told if her saved closet can't be read" {
  tab = open_page()
  tab.store(each(:unsent, :local), "closet", each("nonsense", `{"items":[],"next_id":0}`))
  tab.reload()
  expect tab.has_text(css(".alert"), "couldn't be read") and titles(tab) == ["Example coat"]
  tab.type("Name", "Camel coat")
  expect tab.count(css(".alert")) == 0
}

test "a saved closet whose ids could clash isn't trusted" {
  tab = open_page()
  add_item(tab, "Red dress")
  (before, after) = each((`"id":1`, `"id":0`), (`"next_id":2`, `"next_id":1`))
  change_unheard(tab, before, after)
  tab.reload()
  expect tab.has_text(css(".alert"), "couldn't be read") and titles(tab) == ["Example coat"]
}

test "saved rounds that couldn't have been recorded aren't trusted" {
  tab = open_page()
  sell_the_coat(tab)
  change_unheard(tab, `"counter":35`, each(`"counter":32`, `"counter":38`))
  tab.reload()
  expect tab.has_text(css(".alert"), "couldn't be read")
}

test "a closet that the first version saved is carried on" {
  tab = open_page()
  item = `{"id":4,"answers":{"name":"Red dress","price":"40","counted_on":"2027-01-01"}}`
  tab.store(:local, "closet", `{"items":[` + item + `],"next_id":5}`)
  tab.reload()
  expect titles(tab) == ["Red dress"] and tab.value("Days listed") == "7"
  add_item(tab, "Boots")
  tab.reload()
  expect titles(tab) == ["Red dress", "Boots"]
  tab.click(css(".title", text: "Red dress"))
  expect tab.value("Listed price") == "40"
  tab.click("Remove")
  tab.reload()
  expect titles(tab) == ["Boots"]
}

test "a closet from before there were haggles opens, and can have one" {
  tab = open_page()
  tab.store(
    :unsent,
    "closet",
    `{"items":[{"id":0,"answers":{"name":"Camel coat","kind":"coat","condition":"good","offer":"30","price":"50","days_listed":"12","counted_on":"2027-01-08","earlier_offers":"28","fee_rate":"10","flat_fee":"0.30","postage":"7.45","deadline":"2027-02-28","fallback":""}}],"next_id":1}`,
  )
  tab.reload()
  expect tab.value("Name") == "Camel coat" and headline(tab) == "Counter at $37"
  expect rounds_listed(tab) == "" and tab.count(css(".takings, .alert")) == 0
  sell_the_coat(tab)
  tab.reload()
  expect takings(tab) == "1 sold, and $23.75 kept"
}

// The version before small-sale fees saved this, when the example coat sold for $12.
const closet_before_small_sales = `{"items":[{"id":0,"answers":{"name":"Example coat","kind":"coat","condition":"good","offer":"12","price":"50","days_listed":"12","counted_on":"2027-01-08","earlier_offers":"28","fee_rate":"10","flat_fee":"0.30","postage":"7.45","deadline":"2027-02-28","fallback":"","rounds":{"all":[]},"sale":{"day":"2027-01-08","price":12.00,"costs":{"fee_rate":10.00,"flat_fee":0.30,"postage":7.45}}}}],"next_id":1}`

test "a closet from before small-sale fees opens with both fields blank, and its sale as it was" {
  tab = open_page()
  tab.store(:unsent, "closet", closet_before_small_sales)
  tab.reload()
  expect small_sale_fields(tab) == ["", ""]
  expect receipts(tab) == ["$12.00 −$1.20 −$0.30 −$7.45 $3.05"]
  expect takings(tab) == "1 sold, and $3.05 kept"
}
