import test_tabs { BrowserTab, css, open_tab, wait }
import ../clothes
import ../helpers { date, is_near }
import ../pages { headline_for, note_under, open_page, reason, record, summary }

with test_tabs

fn table_rows(tab: BrowserTab) -> List<Text> {
  tab.texts(css(".weeks td")).filter(cell => cell != "").chunks(4).map(cells => cells.join(" | "))
}

test "the table has every week, and the last day" {
  tab = open_page()
  expect table_rows(tab) == [
    "Today | $32.24 | $21.27 | 0%",
    "Jan 15 | $30.89 | $20.05 | 24%",
    "Jan 22 | $29.21 | $18.54 | 45%",
    "Jan 29 | $27.01 | $16.56 | 62%",
    "Feb 5 | $24.40 | $14.21 | 73%",
    "Feb 12 | $21.09 | $11.23 | 81%",
    "Feb 19 | $16.64 | $7.23 | 87%",
    "Feb 26 | $10.66 | $1.84 | 91%",
    "Feb 28, last day | $8.61 | $0.00 | 92%",
  ]
  expect summary(tab).contains("is 92%. $30 becomes enough on Jan 19.")
}

const warning = "These prices are today's estimates. They'll be lower if no offer comes, so check this page again when one does."

test "the table has a warning by it, if there are later days with prices" {
  tab = open_page()
  expect tab.texts(css(".weeks .caution")) == [warning]
  tab.click("Today")
  expect not tab.is_visible(warning)
  tab.type("Gone by", "2027-01-09")
  tab.type("Their offer", "")
  expect tab.is_visible(warning)
  tab.type("If it doesn't sell, I'd get", "40")
  expect table_rows(tab).size == 2 and table_rows(tab).all(row => row.contains("None"))
  expect not tab.is_visible(warning)
}

test "after four quiet weeks, the lowest price is below the table's $24.40, as it warned" {
  tab = open_page()
  tab.type("Name", "Camel coat")
  tab.close()
  wait(24h * 28)
  expect table_rows(open_tab("/"))[0].starts_with("Today | $21.27 |")
}

test "it says when an offer is already enough, or never will be" {
  tab = open_page()
  tab.type("Their offer", "33")
  expect summary(tab).contains("$33 is already enough.")
  tab.type("Their offer", "8.60")
  expect summary(tab).contains("$8.60 wouldn't be enough even on the last day.")
}

test "it says when no price is worth taking, and when there's no day left to wait" {
  tab = open_page()
  expect tab.count(css(".ruler")) == 1
  tab.type("If it doesn't sell, I'd get", "40")
  expect summary(tab)
    == "No price up to the listed one is worth taking. $30 wouldn't be enough even on the last day."
  expect tab.count(css(".ruler")) == 0

  tab.type("If it doesn't sell, I'd get", "")
  tab.click("Today")
  expect summary(tab)
    == "Today is your last day, so there's nothing to wait for. $30 is already enough."
  expect tab.texts(css(".evidence li p")).last()
    == "At the deadline it's worth $0.00. That's today, so waiting adds nothing."
}

test "it says that she gave her word, if that's why an offer is taken" {
  tab = open_page()
  record(tab, "31")
  expect headline_for(tab, "31") == "Take it"
  expect summary(tab).ends_with("is 92%. $31 will do, because you gave your word.")
  tab.type("Their offer", "33")
  expect summary(tab).ends_with("is 92%. $33 is already enough.")
}

test "the summary never disagrees with the headline about whether an offer will do today" {
  set_time_limit(120s)
  tab = open_page()
  tab.type("If it doesn't sell, I'd get", each("", "20"))
  if each(false, true) {
    tab.type("Small-sale fee", "0")
    tab.type("On prices under", "30")
  }

  for counter in [none, some("40"), some("31"), some("20")] {
    if counter is some(price) {
      tab.type("Their offer", "5")
      record(tab, price)
    }

    for offer in ["8", "20", "29.99", "30", "31", "33", "60"] {
      is_yes = headline_for(tab, offer).starts_with("Take it")
      is_her_word = reason(tab).contains("you gave your word")
      expect summary(tab).ends_with("you gave your word.") == is_her_word
      expect summary(tab).ends_with("is already enough.") == (is_yes and not is_her_word)
    }
  }
}

test "the chart draws the table's prices, on a scale from $0 to $50" {
  tab = open_page()
  points = (tab.attribute(css("polyline.lowest"), "points") else "").words().list()
  expect points.size == 52
  expect [points[0], points[14], points[51]] == ["0.00,35.52", "27.45,41.58", "100.00,82.78"]
  expect tab.attribute(css(".price-chart .offered"), "y1") == "40%"
  expect tab.texts(css(".price-chart .price")) == ["$32.24", "$29.21", "$24.40", "$16.64", "$8.61"]
  expect tab.texts(css(".price-chart .date")) == ["Jan 8", "Jan 22", "Feb 5", "Feb 19", "Feb 28"]
}

test "the chart shades the days after the season ends" {
  tab = open_page()
  expect not tab.is_visible("Out of season")

  // March 1 is day 52 of these 104.
  tab.type("Gone by", "2027-04-22")
  expect tab.is_visible("Out of season")
  expect tab.attribute(css("rect.off-season"), "x") == "50%"
  expect tab.attribute(css("rect.off-season"), "width") == "50%"
}

test "on the last day there's one row and no chart" {
  tab = open_page()
  tab.click("Today")
  expect table_rows(tab) == ["Today | $8.61 | $0.00 | 0%"]
  expect tab.count(css(".price-chart")) == 0
}

test "a long plan is in pages, and a short one after it starts from today again" {
  tab = open_page()
  tab.type("Gone by", "2027-07-09")
  tab.click("Next page")
  expect table_rows(tab).map(row => Text(row.cut('|').0)) == ["Jul 2 ", "Jul 9, last day "]
  tab.click("2 weeks")
  expect table_rows(tab).size == 3
}

test "an offer above the listed price stretches the chart, and its dots with it" {
  tab = open_page()
  tab.type("Their offer", "100")
  expect tab.attribute(css(".price-chart .offered"), "y1") == "0%"
  expect tab.attribute(css(".price-chart .listed"), "y1") == "50%"
  expect tab.count(css(".price-chart circle")) == 9
  height = tab.attribute(css(".price-chart circle:first-of-type"), "cy") else ""
  expect is_near(height.replace("%", "").to_float() else 0.0, 100.0 - 32.24)
}

test "a day next year isn't written as if it were today" {
  tab = open_page()
  tab.type("Gone by", "2028-01-08")
  tab.type("Their offer", "8.61")
  expect summary(tab).contains("$8.61 becomes enough on Jan 8, 2028.")
  expect note_under(tab, "Chance of better") == "a higher offer by Jan 8, 2028"
}

test "the first and last days that she can choose each get a name of their own" {
  tab = open_page()
  tab.type("Their offer", "8.61")
  var names = Set<Text>()
  for ahead in [1, 2, 363, 364, 365, 366] {
    tab.type("Gone by", "{clothes.after(date("2027-01-08"), ahead)}")
    name = note_under(tab, "Chance of better").replace("a higher offer by ", "")
    expect not names.has(name)
    expect summary(tab).contains("becomes enough on {name}.")
    names.add(name)
  }
}
