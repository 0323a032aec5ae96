import test_tabs { BrowserTab, becomes_true, css, open_tab, wait }
import ./pages { figure, figures, headline, headline_for, open_page, record, waiting_and_lowest }

with test_tabs

test "README.md's example gives the same figures in any season" {
  tab = open_page(day: each("2027-01-08", "2027-03-01", "2027-07-20", "2027-12-31", "2028-02-29"))
  tab.click("Add item")
  tab.type("Kind", "Jeans")
  tab.type("Listed price", "50")
  tab.click("6 weeks")
  expect headline_for(tab, "30") == "Counter at $39"
  expect figure(tab, "Take it now") == "$19.25"
  expect waiting_and_lowest(tab) == ["$24.43", "$35.76"]
  expect headline_for(tab, "36") == "Take it" and headline_for(tab, "20") == "Decline"
}

test "nothing is cut off on a phone" {
  tab = open_page()
  tab.resize(360, 740)
  tab.click("See the made-up sales")
  expect not tab.overflows_horizontally(css("html"))
  for box in tab.bounding_boxes(css("table")) { expect box.x + box.width <= 344.0 }
}

fn expect_it_fits(tab: BrowserTab) {
  expect not tab.overflows_horizontally(css("html"))
  for box in tab.bounding_boxes(css(".findings :is(button, li, h2), .takings")) {
    expect box.x + box.width <= 344.0
  }

  (hanger, words) = (tab.bounding_box(css("[role=tab]")), tab.bounding_box(css(".rail small")))
  expect hanger.x <= words.x and words.x + words.width <= hanger.x + hanger.width
}

test "a haggle and a sale fit a phone, even at the largest prices" {
  set_time_limit(120s)
  tab = open_page()
  tab.resize(360, 740)
  tab.type("Listed price", "100,000")
  tab.type("Their offer", "11,111.11")
  record(tab, "99,999.99")
  expect headline(tab) == "Waiting for an answer to $99,999.99"
  expect_it_fits(tab)

  tab.type("Their offer", "11,111.12")
  record(tab, "100,000")
  expect tab.count(css(".wrong")) == 1
  expect_it_fits(tab)

  tab.click("Sold for $11,111.12")
  expect 0.0 <= tab.bounding_box(css(".sale h2")).y < 700.0
  expect_it_fits(tab)
}

test "the small-sale fields fit a phone, side by side, with their hint and complaints" {
  tab = open_page()
  tab.resize(320, 740)
  tab.type("Small-sale fee", "2,95")
  expect tab.count(css(".wrong")) == 2 and tab.has_text(css(".questions"), "Leave both blank")
  expect not tab.overflows_horizontally(css("html"))
  (fee, under) = (tab.bounding_box("Small-sale fee"), tab.bounding_box("On prices under"))
  expect fee.y == under.y and fee.x + fee.width < under.x and under.x + under.width <= 304.0
  expect tab.attribute(each("Small-sale fee", "On prices under"), "inputmode") == "decimal"
}

const costs: List<Text> = ["Site's fee", "Flat fee", "Postage", "Small-sale fee", "On prices under"]

test "her costs can be read whole on a narrow phone" {
  tab = open_page()
  for i, amount in ["13.25", "10.30", "12.95", "12.95", "99.99"] { tab.type(costs[i], amount) }
  tab.focus("Name")
  for width in [320, 360, 375] {
    tab.resize(width, 740)
    expect costs.filter(label => tab.overflows_horizontally(label)) == []
    expect not tab.overflows_horizontally(css("html"))
  }
}

test "no field cuts off an amount up to 99.99, at any width from 320 pixels" {
  set_time_limit(120s)
  tab = open_page()
  labels = costs + ["Their offer", "Listed price", "If it doesn't sell, I'd get"]

  // The extra digit leaves room for a device whose font is wider than this one.
  for label in labels { tab.type(label, "099.99") }
  tab.focus("Name")
  for width in List.filled_by(25, i => 320 + 5 * i) + [600, 991, 992, 1440] {
    tab.resize(width, 740)
    expect (width, labels.filter(label => tab.overflows_horizontally(label))) == (width, [])
  }
}

test "on a phone, the advice stays in sight while she answers, and leads back to the tag" {
  tab = open_page()
  tab.resize(390, 800)
  tab.click("Worn")
  expect tab.texts(css(".advice-link")) == ["Take it"]
  expect 0.0 < tab.bounding_box(css(".advice-link")).y < 800.0
  tab.click(css(".advice-link"))
  expect 0.0 <= tab.bounding_box(css(".tag")).y < 100.0
}

test "scrolling changes no answer, whichever control her finger lands on" {
  set_time_limit(120s)
  tab = open_page()

  // The window is a phone's width, and tall enough for a finger to reach every control.
  tab.resize(390, 2600)
  tab.type("Their offer", "29.50")
  (saved, page) = (tab.stored(:unsent, "closet"), tab.bounding_box(css("main")))
  expect saved is not none
  for control in tab.bounding_boxes(css(":is(input, select, button):not(details *)")) {
    x = control.x - page.x + control.width / 4.0
    y = control.y - page.y + control.height / 2.0
    tab.finger_down(css("main"), x, y)
    tab.finger_move(css("main"), x + 5.0, y - 60.0)
    tab.finger_up()
    expect tab.stored(:unsent, "closet") == saved
    tab.scroll_by(css("main"), 0.0, -1000.0)
  }
}

test "a new item comes into sight on a full rail" {
  tab = open_page()
  tab.resize(390, 800)
  for name in ["A", "B", "C", "D"] {
    tab.click("Add item")
    expect becomes_true(1s, () => tab.is_focused("Name"))
    expect 0.0 < tab.bounding_box("Name").y < 800.0
    tab.type("Name", name)
  }

  rail = tab.bounding_box(css("[role=tablist]"))
  expect tab.bounding_box(css("[role=tab][aria-selected=true]")).overlaps(rail)
}

test "two weeks later, the same offer is worth taking" {
  tab = open_page()
  tab.type("Name", "Camel coat")
  tab.close()
  wait(24h * 14)
  later = open_tab("/")
  expect later.value("Days listed") == "26"
  expect headline(later) == "Take it"
  expect figures(later) == [
    "Take it now: $19.25",
    "Waiting is worth: $17.00",
    "Lowest price today: $27.50",
    "Chance of better: 59%",
  ]
}

test "the largest and smallest answers are all drawn" {
  tab = open_page()
  price = each("0.01", "100,000")
  for cost in ["Site's fee", "Flat fee", "Postage"] { tab.type(cost, "") }
  tab.type("Listed price", price)
  tab.type("Their offer", price)
  tab.type("Days listed", "9999")
  tab.type("Gone by", "2028-01-08")
  expect headline(tab) == "Take it"
  expect [".ruler", ".receipt", ".price-chart", ".bars"].all(part => tab.count(css(part)) == 1)

  tab.type("Their offer", "")
  tab.press_in("Try another offer", "end")
  expect tab.has_text(css(".trial"), "at ${price} you'd keep ${price}")
}

test "random use never breaks the page" {
  set_time_limit(120s)
  open_page().run_random_steps(60)
}
