import test_tabs { css, open_tab, wait }
import ../calendar { Calendar }
import ../helpers { date }
import ../pages { figure, headline, open_page }

with test_tabs

test "the page opens on an example, which runs to the end of the season" {
  tab = open_page()
  expect tab.value("Listed price") == "50"
  expect tab.value("Gone by") == "2027-02-28"
  expect tab.texts(css(".questions [aria-pressed=true]")) == ["Good", "Season's end"]
}

test "the quick dates count from today, and follow the kind of clothes" {
  tab = open_page()
  tab.click("2 weeks")
  expect tab.value("Gone by") == "2027-01-22"
  tab.click("6 weeks")
  expect tab.value("Gone by") == "2027-02-19"
  tab.type("Kind", "Dress")
  tab.click("Season's end")
  expect tab.value("Gone by") == "2027-08-31"
  tab.type("Kind", "Jeans")
  expect not tab.is_visible("Season's end")
}

test "a mistake stays in its field, with a complaint, until it's mended" {
  tab = open_page()
  tab.type("Postage", "7,45")
  expect tab.value("Postage") == "7,45"
  expect tab.texts(css(".wrong")) == ["Enter an amount, such as 7.45."]
  tab.type("Postage", "")
  expect tab.count(css(".wrong")) == 0
}

test "the days listed go up at midnight" {
  tab = open_page(at: 24h - 1m)
  wait(58s)
  expect tab.value("Days listed") == "12"
  wait(4s)
  expect tab.value("Days listed") == "13"
  tab.type("Days listed", "3")
  expect tab.value("Days listed") == "3"
}

test "today is her own day, and not the one in Greenwich" {
  tab = open_page(zone: "Pacific/Auckland")
  tab.click("Today")
  expect tab.value("Gone by") == "2027-01-09"
}

test "a field that holds only a no-break space counts as blank" {
  tab = open_page()
  tab.type("Earlier offers", "\u{a0}")
  expect headline(tab).starts_with("Counter at")
  tab.click("They walked away")
  expect tab.value("Earlier offers") == "30"
}

// No timer runs while a laptop sleeps, so all that the page can see is that the date has leapt.
// This goes by the test's clock, which moves at the end of each `wait`.
data LeapingCalendar { at: Moment, to: Date }

LeapingCalendar is Calendar {
  fn today(self) -> Date {
    if Clock.now() < @at { date("2027-01-08") } else { @to }
  }
}

fn leap(after: Duration, to: Str) -> LeapingCalendar {
  LeapingCalendar { at: Clock.now() + after, to: date(to) }
}

test "after a week asleep, her answers count from the new day"
    with Calendar = leap(5s, "2027-01-15") {
  tab = open_tab("/")
  wait(5s)
  wait(2s)
  tab.click("2 weeks")
  tab.type("Days listed", "3")
  wait(1m)
  expect "{tab.value("Gone by")}, {tab.value("Days listed")}" == "2027-01-29, 3"
}

test "the page is never two seconds behind a calendar that leaps, either way"
    with Calendar = leap(each(1s, 31s, 61s), each("2027-01-07", "2027-01-09", "2027-02-01")) {
  tab = open_tab("/")
  expect tab.attribute("Gone by", "min") == "2027-01-08"
  while Calendar.today() == date("2027-01-08") { wait(1s) }
  wait(1500ms)
  expect tab.attribute("Gone by", "min") == "{Calendar.today()}"
}

test "a number that's pasted with no-break spaces around it is read" {
  tab = open_page()
  for label in ["Their offer", "Listed price", "Days listed", "Site's fee"] {
    tab.type(label, "\u{a0}{tab.value(label)}\u{a0}")
  }

  expect tab.texts(css(".wrong")) == []
  expect headline(tab) == "Counter at $37"
  expect figure(tab, "Waiting is worth") == "$21.27"
  tab.type("Earlier offers", "28,\u{a0}25")
  expect figure(tab, "Lowest price today") == "$32.32"
}

test "a no-break space between two digits gets a complaint" {
  tab = open_page()
  tab.type(each("Earlier offers", "Their offer"), "1\u{a0}200")
  expect tab.count(css(".wrong")) == 1 and tab.count(css(".receipt")) == 0
}
