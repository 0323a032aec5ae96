import test_tabs { css }
import ../pages { open_page }

with test_tabs

test "each step of the working has its figures" {
  tab = open_page()
  expect tab.texts(css(".evidence li p")) == [
    "60 made-up sales of coats, all in good condition, drew 171 offers between them.",
    "It has had 1 earlier offer in 12 days, where 1.5 is usual. So expect offers 9% less often, and 2% lower.",
    "At the deadline it's worth $0.00. Each day before that adds the chance of an offer worth taking. With 51 days and about 3.3 offers to come, that builds to $21.27.",
  ]
}

test "a listing's own offers are described whichever way they point" {
  tab = open_page()
  tab.type("Days listed", "0")
  tab.type("Earlier offers", "")
  expect tab.has_text(css(".evidence"), "So expect offers just as often, and just as high.")
  tab.type("Earlier offers", "48")
  expect tab.has_text(css(".evidence"), "So expect offers 25% more often, and 10% higher.")
}

test "the likely offers are sorted by the advice that they'd get" {
  tab = open_page()
  expect tab.texts(css(".evidence b")) == ["decline 20", "counter 84", "take 67"]

  // The twelfth bar has the offers of $23, which are declined, and of $24, which are countered.
  // The tallest bar has 27 offers.
  parts = tab.bounding_boxes(css(".bar:nth-child(12) :is(.counter, .decline)"))
  full = tab.bounding_box(css(".bar:nth-child(12)")).height
  expect parts.map(part => (part.height / full * 27.0).round()) == [8.0, 2.0]
  taken = tab.bounding_boxes(css(".bar .accept")).sum(part => part.height)
  expect (taken / full * 27.0).round() == 67.0
}

test "the made-up sales can be sorted, and follow the kind of clothes" {
  tab = open_page()
  tab.click("See the made-up sales")
  tab.click("Days to sell")
  first_row = css(".evidence tbody tr:first-child td")
  expect tab.texts(first_row) == ["Feb 10", "$63", "3", "2", "$63"]
  tab.type("Kind", "Shorts")
  expect tab.has_text(css(".evidence"), "sales of shorts")
  expect tab.texts(first_row)[1] != "$63"
}

test "the bars' axis runs to the end of the last whole band" {
  tab = open_page()
  tab.type("Listed price", "52")
  expect tab.count(css(".bar")) == 18
  expect tab.texts(css(".evidence .axis span")) == ["$0", "$27", "$54"]
}
