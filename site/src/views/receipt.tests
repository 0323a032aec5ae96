import test_tabs { css }
import ../pages { open_page }

with test_tabs

test "there's a receipt for the offer, and one for the counter" {
  tab = open_page()
  expect tab.texts(css(".receipt h3")) == ["Their offer", "Your counter"]
  expect tab.texts(css(".receipt:first-child dt"))
    == ["Price", "Site's fee", "Flat fee", "Postage", "You keep"]
  expect tab.texts(css(".receipt:first-child dd"))
    == ["$30.00", "−$3.00", "−$0.30", "−$7.45", "$19.25"]
  expect tab.texts(css(".receipt:last-child dd"))
    == ["$37.00", "−$3.70", "−$0.30", "−$7.45", "$25.55"]
}

test "an awkward fee is rounded once, and a loss shows as one" {
  tab = open_page()
  tab.type("Site's fee", "12.9")
  tab.type("Their offer", "5")

  // 12.9% of $5 is 64.5 cents.
  expect tab.texts(css(".receipt dd")) == ["$5.00", "−$0.65", "−$0.30", "−$7.45", "−$3.40"]
}
