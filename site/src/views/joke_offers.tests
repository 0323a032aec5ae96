import test_tabs { BrowserTab, css }
import ../pages { headline_for, open_page }

with test_tabs

fn waiting_and_lowest(tab: BrowserTab) -> List<Text> { tab.texts(css(".figure"))[1..3] }

test "a joke offer stays in the list, and counts for nothing" {
  tab = open_page()
  if each(true, false) {
    tab.type("Their offer", "1")
    tab.click("They walked away")
    expect tab.value("Earlier offers") == "28, 1"
  } else {
    tab.type("Earlier offers", "28, 12.49")
  }

  expect headline_for(tab, "29") == "Counter at $36"
  expect waiting_and_lowest(tab) == ["$21.27", "$32.24"]
  expect tab.has_text(css(".evidence"), "It has had 1 earlier offer in 12 days")
}

test "an offer of just a quarter of the listed price counts" {
  tab = open_page()
  tab.type("Earlier offers", "28, 12.50")
  expect waiting_and_lowest(tab) == ["$19.35", "$30.11"]
  expect tab.has_text(css(".evidence"), "It has had 2 earlier offers in 12 days")
}
