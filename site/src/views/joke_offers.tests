import test_tabs { BrowserTab, css }
import ../pages { headline_for, open_page, record, waiting_and_lowest }

with test_tabs

fn note(tab: BrowserTab) -> Text { tab.texts(css(".jokes small")).join("") }

test "a joke offer stays in the list, and counts for nothing" {
  tab = open_page()
  if each(true, false) {
    tab.type("Their offer", "1")
    tab.click("They walked away")
    expect tab.value("Earlier offers") == "28, 1"
  } else {
    tab.type("Earlier offers", "28, 12.49")
  }

  expect headline_for(tab, "29") == "Counter at $36"
  expect waiting_and_lowest(tab) == ["$21.27", "$32.24"]
  expect tab.has_text(css(".evidence"), "It has had 1 earlier offer in 12 days")
  expect note(tab)
    == "1 offer is left out, for being under a quarter of your listed price. If it was serious, your price may be too high."
}

test "a buyer who opened with a joke counts for nothing, however far they came up" {
  tab = open_page()
  tab.type("Their offer", "10")
  record(tab, "40")
  expect headline_for(tab, "30") == "Counter at $33"
  tab.click("They walked away")
  expect tab.value("Earlier offers") == "28, 10" and note(tab).starts_with("1 offer is left out")
  expect waiting_and_lowest(tab) == ["$21.27", "$32.24"]
}

test "an offer of just a quarter of the listed price counts" {
  tab = open_page()
  tab.type("Earlier offers", "28, 12.50")
  expect waiting_and_lowest(tab) == ["$19.35", "$30.11"]
  expect tab.has_text(css(".evidence"), "It has had 2 earlier offers in 12 days")
  expect note(tab) == ""
}

test "the note goes by today's listed price, and takes a 0 to mean no offer" {
  tab = open_page()
  tab.type("Earlier offers", "0, 5, 12.50, 28")
  expect note(tab).starts_with("1 offer is left out")
  tab.type("Listed price", "50.01")
  expect note(tab).starts_with("2 offers are left out") and note(tab).contains("they were serious")
  tab.type("Listed price", each("20", ""))
  expect note(tab) == ""
}

test "the note stays while the advice is stopped, but a sold item has none" {
  tab = open_page()
  tab.type("Earlier offers", "1")
  tab.type("Postage", "abc")
  expect note(tab).starts_with("1 offer is left out")
  tab.type("Postage", "")
  tab.click("Sold for $30")
  expect note(tab) == ""
}
