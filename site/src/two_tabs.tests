// How two tabs share the closet, including when one of them is out of date.
import test_tabs { BrowserTab, css }
import ./pages {
  add_item, change_unheard, open_page, record, rounds_listed, sell_the_coat, takings, titles,
}

with test_tabs

fn saved(tab: BrowserTab) -> Text { tab.stored(:unsent, "closet") else panic("nothing is saved") }

// Has the tab go on showing what it does now, while another does these things to the closet.
fn miss(tab: BrowserTab, steps: fn(BrowserTab)) {
  other = open_page(browser: "other")
  other.store(:unsent, "closet", saved(tab))
  steps(other)
  tab.store(:unsent, "closet", saved(other), is_heard: false)
}

test "two tabs share the closet, and each stays on its own item" {
  (first, second) = (open_page(), open_page())
  add_item(first, "Red dress")
  second.type("Their offer", "41")
  first.type("Their offer", "12")
  expect second.texts(css(".rail small")) == ["$41 offered", "$12 offered"]
  second.click(css(".title", text: "Red dress"))
  second.click("Remove")
  expect titles(first) == ["Example coat"] and first.value("Their offer") == "41"
}

test "two tabs take turns in one haggle, and one's sale locks the other" {
  (first, second) = (open_page(), open_page())
  first.click("Record counter")
  second.type("Their offer", "32")
  expect first.value("I countered at") == "35"
  first.click("Record counter")
  second.click("Sold for $35")
  expect rounds_listed(first) == "$30 $37, $32 $35" and first.is_disabled("Postage")
}

test "a tab that missed another's change doesn't undo it" {
  tab = open_page()
  tab.type("Name", "Camel coat")
  change_unheard(tab, `"price":"50"`, `"price":"60"`)
  match each(0..4) {
    0 => tab.type("Postage", "5")
    1 => tab.type("Name", "Wool coat")
    2 => tab.type("Kind", "Boots")
    else => tab.click("Worn")
  }

  tab.reload()
  expect tab.value("Listed price") == "60"
}

test "Undo puts back the item as it was last saved" {
  tab = open_page()
  tab.type("Name", "Camel coat")
  change_unheard(tab, `"price":"50"`, `"price":"60"`)
  tab.click("Remove")
  tab.click("Undo")
  expect tab.value("Listed price") == "60"
}

test "a tab that's out of date files its offer after the ones that it missed" {
  tab = open_page()
  tab.type("Name", "Camel coat")
  change_unheard(tab, `"earlier_offers":"28"`, `"earlier_offers":"28, 26"`)
  tab.click("They walked away")
  expect tab.value("Earlier offers") == "28, 26, 30"
  expect tab.is_visible("Added $30 to your earlier offers.")
}

test "a tab that's out of date doesn't file the next buyer's offer" {
  tab = open_page()
  tab.type("Name", "Camel coat")
  change_unheard(tab, `"offer":"30"`, `"offer":"35"`)
  tab.click("They walked away")
  expect tab.value("Earlier offers") == "28" and tab.value("Their offer") == "35"
  expect not tab.is_visible("Added $30 to your earlier offers.")
}

test "a tab that missed a round makes no move" {
  set_time_limit(120s)
  tab = open_page()
  tab.click("Record counter")
  tab.type("Their offer", "32")
  miss(tab, other => {
    record(other, "36")
    other.type("Their offer", "32")
  })

  before = saved(tab)
  tab.click(each("Record counter", "Take back", "They walked away", "Sold for $32"))
  expect saved(tab) == before and rounds_listed(tab) == "$30 $37, $32 $36"
}

test "a tab that missed a lower listed price doesn't record or sell above it" {
  tab = open_page()
  tab.type("Name", "Camel coat")
  change_unheard(tab, `"price":"50"`, `"price":"36"`)
  record(tab, "37")
  expect rounds_listed(tab) == ""
  expect tab.texts(css(".wrong")) == ["A counter can't be above your asking price of $36."]

  record(tab, "36")
  change_unheard(tab, `"price":"36"`, `"price":"34"`)
  tab.click("Sold for $36")
  expect tab.count(css(".sale")) == 0 and tab.is_visible("Sold for $34")
}

test "a tab that missed a sale can't change the item" {
  tab = open_page()
  tab.type("Name", "Camel coat")
  miss(tab, other => other.click("Sold for $30"))
  before = saved(tab)
  if each(false, true) { tab.type("Postage", "1") } else { tab.click("They walked away") }
  expect saved(tab) == before and tab.value("Postage") == "7.45"
  expect takings(tab) == "1 sold, and $19.25 kept"
}

test "a tab that's out of date doesn't undo a later sale" {
  tab = open_page()
  tab.click("Sold for $30")
  miss(tab, other => {
    other.click("Back on sale")
    sell_the_coat(other)
  })

  tab.click("Back on sale")
  expect tab.texts(css(".sale h2")) == ["Sold for $35"]
}
