import test_tabs { BrowserTab, css, open_tab, wait }
import ../pages {
  headline, headline_for, kept_on_receipts, open_page, record, rounds_listed, sell_the_coat,
  takings, waiting_and_lowest,
}

with test_tabs

fn endings(tab: BrowserTab) -> List<Text> { tab.texts(css(".haggle > div button")) }

test "a sold item shows its day, rounds and receipt, and still does past its deadline" {
  var tab = open_page()
  sell_the_coat(tab)
  expect tab.is_focused(css(".sale h2"))
  if each(false, true) {
    tab.close()
    wait(24h * 66)
    tab = open_tab("/")
  }

  expect tab.texts(css(".sale hgroup > *")) == ["Sold for $35", "on January 8, 2027"]
  expect tab.texts(css(".rail small")) == ["Sold for $35"]
  expect rounds_listed(tab) == "$30 $37, $32 $35"
  expect tab.texts(css(".receipt dd")) == ["$35.00", "−$3.50", "−$0.30", "−$7.45", "$23.75"]
  expect tab.value("Days listed") == "12" and tab.count(css(".wrong")) == 0
}

test "a sold item gives no advice, and can only be removed or put back on sale" {
  tab = open_page()
  tab.resize(390, 800)
  advice = css(".tag, .ruler, .message, .haggle, .weeks, .working, .advice-link")
  expect tab.count(advice) == 7
  tab.click("Sold for $30")
  expect tab.count(advice) == 0
  expect tab.count(css(".desk :is(input, select, textarea, button):not([disabled])")) == 2
  expect not tab.is_disabled("Remove") and not tab.is_disabled("Back on sale")
}

test "she can sell at the offer in hand whatever the advice, or else at her asking price" {
  tab = open_page()
  expect headline_for(tab, "8.50") == "Decline"
  expect endings(tab) == ["Sold for $8.50", "They walked away"]
  for offer in ["", "oops"] {
    tab.type("Their offer", offer)
    expect endings(tab) == []
  }

  tab.type("Their offer", "30")
  record(tab, "40")
  tab.type("Listed price", "36")
  for (offer, price) in [("", "$36"), (" ", "$36"), ("25", "$25"), ("60", "$60")] {
    tab.type("Their offer", offer)
    expect endings(tab) == ["Sold for {price}", "They walked away"]
  }

  for offer in ["oops", "0"] {
    tab.type("Their offer", offer)
    expect endings(tab) == ["They walked away"]
  }
}

test "cutting the listed price in a haggle offers a sale at that price, even below their bid" {
  tab = open_page()
  record(tab, "37")
  tab.type("Listed price", "25")
  expect headline(tab) == "Waiting for an answer to $25"
  expect tab.texts(css(".rounds li")) == ["They offered $30, and you asked $37."]
  tab.click("Sold for $25")
  expect kept_on_receipts(tab) == ["$14.75"]
}

test "Back on sale brings back the offer and the rounds as they were" {
  tab = open_page()
  tab.click("Record counter")
  tab.type("Their offer", "$32.00")
  tab.click("Sold for $32")
  tab.reload()
  tab.click("Back on sale")
  expect tab.value("Their offer") == "$32.00" and tab.is_focused("Their offer")
  expect rounds_listed(tab) == "$30 $37" and headline(tab) == "Counter at $35"
}

test "whatever stops the advice stops recording, and selling too unless it's a passed deadline" {
  tab = open_page()
  tab.click("Record counter")
  tab.type("Their offer", "32")
  for (label, text, can_sell) in [
    ("Listed price", "", false),
    ("Postage", "7,45", false),
    ("Earlier offers", "abc", false),
    ("Gone by", "", false),
    ("Gone by", "2028-01-10", false),
    ("Gone by", "2027-01-07", true),
  ] {
    before = tab.value(label)
    tab.type(label, text)
    expect not tab.is_visible("Record counter") and tab.is_visible("Sold for $32") == can_sell
    expect rounds_listed(tab) == "$30 $37"
    tab.type(label, before)
    expect tab.is_visible("Record counter") and tab.is_visible("Sold for $32")
  }
}

test "an item that's added from a sold one has no sale and no rounds" {
  tab = open_page()
  sell_the_coat(tab)
  tab.click("Add item")
  expect tab.texts(css(".rail small")) == ["Sold for $35", "No offer"]
  expect rounds_listed(tab) == "" and tab.is_focused("Name")
}

fn sell_both(tab: BrowserTab) {
  sell_the_coat(tab)
  tab.click("Add item")
  tab.type("Name", "Scarf")
  tab.type("Listed price", "20")
  tab.type("Their offer", "8")
  tab.click("Sold for $8")
}

test "the closet adds up what she kept, and it reads the same past the deadline" {
  tab = open_page()
  expect takings(tab) == ""
  sell_both(tab)
  expect takings(tab) == "2 sold, and $23.20 kept"
  tab.close()

  wait(24h * 66)
  later = open_tab("/")
  expect takings(later) == "2 sold, and $23.20 kept"
  expect kept_on_receipts(later) == ["$23.75"]
  later.click(css(".title", text: "Scarf"))
  expect later.texts(css(".sale hgroup > *")) == ["Sold for $8", "on January 8, 2027"]
  expect later.texts(css(".receipt dd")) == ["$8.00", "−$0.80", "−$0.30", "−$7.45", "−$0.55"]
}

test "an item that's back on sale or removed doesn't count, until Undo brings back its sale" {
  tab = open_page()
  sell_both(tab)
  tab.click(css(".title", text: "Example coat"))
  tab.click("Back on sale")
  expect rounds_listed(tab) == "$30 $37, $32 $35"
  expect headline(tab) == "Waiting for an answer to $35"
  expect takings(tab) == "1 sold, and −$0.55 kept"

  tab.type("Listed price", "")
  expect not tab.is_visible("Record counter") and endings(tab) == ["They walked away"]
  tab.type("Listed price", "50")
  expect rounds_listed(tab) == "$30 $37, $32 $35"

  tab.click(css(".title", text: "Scarf"))
  tab.click("Remove")
  expect takings(tab) == ""
  tab.click("Undo")
  expect tab.texts(css(".sale h2")) == ["Sold for $8"]
  expect takings(tab) == "1 sold, and −$0.55 kept"
}

fn open_on_the_morning_after(has_round: Bool) -> BrowserTab {
  tab = open_page()
  tab.click("Today")
  if has_round { record(tab, "37") }
  tab.close()
  wait(24h)
  open_tab("/")
}

test "a yes that comes after the deadline is a sale of that day" {
  tab = open_on_the_morning_after(true)
  expect headline(tab) == "Nearly there"
  expect endings(tab) == ["Sold for $37", "They walked away"]
  tab.click("Sold for $37")
  tab.reload()
  expect tab.texts(css(".sale hgroup > *")) == ["Sold for $37", "on January 9, 2027"]
  expect kept_on_receipts(tab) == ["$25.55"] and tab.count(css(".wrong")) == 0

  tab.click("Back on sale")
  expect rounds_listed(tab) == "$30 $37" and tab.value("Gone by") == "2027-01-08"
  expect headline(tab) == "Nearly there" and tab.count(css(".wrong")) == 1
  tab.type("Postage", "abc")
  expect endings(tab) == ["They walked away"]
}

test "a first offer can be sold after the deadline, but gets no advice or counter" {
  tab = open_on_the_morning_after(false)
  expect headline(tab) == "Nearly there" and not tab.is_visible("Record counter")
  expect endings(tab) == ["Sold for $30"]
  tab.click("Sold for $30")
  expect takings(tab) == "1 sold, and $19.25 kept"
}

test "a buyer who walks away after the deadline still has their first offer filed" {
  tab = open_on_the_morning_after(true)
  tab.click("They walked away")
  expect tab.value("Earlier offers") == "28, 30"
  expect tab.value("Their offer") == "" and rounds_listed(tab) == ""
  tab.type("Gone by", "2027-02-28")
  expect waiting_and_lowest(tab) == ["$21.88", "$32.92"]
}

test "taking back the only round after the deadline leaves just Sold for" {
  tab = open_on_the_morning_after(true)
  tab.click("Take back")
  expect tab.value("Their offer") == "30" and rounds_listed(tab) == ""
  expect tab.value("Earlier offers") == "28" and headline(tab) == "Nearly there"
  expect tab.texts(css(".haggle button")) == ["Sold for $30"]
}
