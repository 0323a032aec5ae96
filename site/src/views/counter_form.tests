import test_tabs { css }
import ../pages { headline, open_page, record, rounds_listed }

with test_tabs

const field = "I countered at"

test "a counter that's unreadable, too low or too high is refused with a complaint" {
  tab = open_page()
  for (counter, complaint) in [
    ("30", "A counter has to be above their offer of $30."),
    ("50.01", "A counter can't be above your asking price of $50."),
    ("abc", "Enter the price that you asked for, such as 37."),
    ("", "Enter the price that you asked for, such as 37."),
  ] {
    record(tab, counter)
    expect tab.texts(css(".wrong")) == [complaint] and tab.is_focused(field)
    expect rounds_listed(tab) == "" and tab.value("Their offer") == "30"
  }

  record(tab, "37")
  tab.type("Their offer", "32")
  record(tab, "37.01")
  expect tab.texts(css(".wrong")) == ["A counter can't be above your asking price of $37."]
  expect rounds_listed(tab) == "$30 $37"
  tab.type(field, "\u{a0}$37 ")
  expect tab.count(css(".wrong")) == 0
  tab.press_in(field, "enter")
  expect rounds_listed(tab) == "$30 $37, $32 $37"
}

test "the field starts at the advised counter, or empty if there's none" {
  tab = open_page()
  for (offer, counter) in [("32", "40"), ("20", ""), ("23.89", "32.24"), ("35", "")] {
    tab.type(field, "45")
    tab.type("Their offer", offer)
    expect tab.value(field) == counter
  }
}

test "her own price changes neither the advice nor the reply, and outlasts a change to them" {
  tab = open_page()
  reply = tab.value("Message")
  tab.type(field, "45")
  expect headline(tab) == "Counter at $37" and tab.value("Message") == reply
  tab.type("Listed price", "60")
  expect headline(tab) != "Counter at $37" and tab.value(field) == "45"
}

test "until she types in it, the field follows the advice" {
  tab = open_page()
  tab.type("Listed price", "60")
  expect tab.value(field) != "37" and headline(tab) == "Counter at ${tab.value(field)}"
}
