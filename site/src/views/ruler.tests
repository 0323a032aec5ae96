import test_tabs { BrowserTab, TabStorageArea, becomes_true, css, open_tab, wait }
import ../pages { figure, headline, open_page, record }

with test_tabs

const ruler = "Try another offer"

fn trial(tab: BrowserTab) -> Text { tab.texts(css(".ruler [role=status] p")).join("") }

fn line(price: Str, kept: Str, advice: Str) -> Text {
  "Trial: at {price} you'd keep {kept}, and be told “{advice}”."
}

// These three are for a ruler that ends at $50.
fn is_at(tab: BrowserTab, selector: Str, dollars: F64) -> Bool {
  (tape, mark) = (tab.bounding_box(css(".tape")), tab.bounding_box(css(selector)))
  (mark.x + mark.width / 2.0 - tape.x - tape.width * dollars / 50.0).abs() < 1.0
}

fn drag_to(tab: BrowserTab, dollars: F64) {
  width = tab.bounding_box(css(".tape")).width
  tab.point_at(css(".tape"), width * 0.6, 10.0)
  tab.pointer_down()
  tab.point_at(css(".tape"), width * dollars / 50.0, 10.0)
  tab.pointer_up()
}

fn slide_to(tab: BrowserTab, dollars: F64) {
  width = tab.bounding_box(css(".tape")).width
  tab.finger_down(css(".tape"), width * 0.6, 10.0)
  tab.finger_move(css(".tape"), width * dollars / 50.0, 10.0)
  tab.finger_up()
}

test "the ruler's labels and colors change where the advice does" {
  tab = open_page()
  expect tab.texts(css(".ruler span"))
    == ["Decline under $23.89", "Counter in between", "Take $32.24 or more"]
  tape = tab.bounding_box(css(".tape"))
  for (zone, dollars) in [(".zone.counter", 23.89), (".zone.accept", 32.24)] {
    expect (tab.bounding_box(css(zone)).x - tape.x - tape.width * dollars / 50.0).abs() < 1.0
  }

  expect is_at(tab, ".pin", 30.0)

  tab.type("Their offer", "23.88")
  expect headline(tab) == "Decline"
  tab.type("Their offer", "23.89")
  expect headline(tab) == "Counter at $32.24"
}

test "dragging the pin tries another offer, until the page is reloaded" {
  tab = open_page()
  reply = tab.value("Message")
  drag_to(tab, 40.0)
  expect trial(tab) == line("$40", "$28.25", "Take it")
  expect is_at(tab, ".pin", 40.0) and is_at(tab, ".real-offer", 30.0)
  expect tab.texts(css(".real-offer")) == ["Their offer, $30"]
  expect tab.value("Their offer") == "30"
  expect headline(tab) == "Counter at $37"
  expect figure(tab, "Take it now") == "$19.25"
  expect tab.value("Message") == reply and reply.contains("let it go for $37.")

  tab.press_in(ruler, "left")
  expect trial(tab) == line("$39", "$27.35", "Take it")
  tab.reload()
  expect trial(tab) == "" and tab.value("Their offer") == "30"
}

test "the offer that's filed is the buyer's, and not one that she tried" {
  tab = open_page()
  drag_to(tab, 40.0)
  tab.click("They walked away")
  expect tab.value("Earlier offers") == "28, 30"
  expect figure(tab, "Lowest price today") == "$33.21"
  expect trial(tab) == ""
}

test "a finger that slides along the ruler tries another offer, until she ends the trial" {
  tab = open_page()
  tab.resize(390, 800)
  tab.type("Their offer", "29.50")
  slide_to(tab, 26.0)
  expect trial(tab) == line("$26", "$15.65", "Counter at $35")
  expect tab.value("Their offer") == "29.50"

  tab.click("End trial")
  expect trial(tab) == "" and not tab.is_visible("End trial")
  expect is_at(tab, ".pin", 29.5) and tab.is_focused(ruler)
  expect tab.value("Their offer") == "29.50"
}

test "the keys try other offers, until she changes an answer" {
  tab = open_page()
  for expected in [
    line("$31", "$20.15", "Counter at $38"),
    line("$32", "$21.05", "Counter at $40"),
    line("$33", "$21.95", "Take it"),
  ] {
    tab.press_in(ruler, "right")
    expect trial(tab) == expected
  }

  tab.press_in(ruler, "home")
  expect trial(tab) == line("$1", "−$6.85", "Decline")
  tab.type("Listed price", "45")
  expect trial(tab) == "" and tab.value("Their offer") == "30"
}

test "a trial needs no offer, and ends when she opens another item" {
  tab = open_page()
  tab.type("Their offer", "")
  drag_to(tab, 20.0)
  expect trial(tab) == line("$20", "$10.25", "Decline")
  expect headline(tab) == "Got an offer?"
  expect not tab.is_visible("Copy reply") and not tab.is_visible("They walked away")
  expect tab.count(css(".real-offer")) == 0

  tab.click("Add item")
  tab.click(css(".title", text: "Example coat"))
  expect trial(tab) == "" and is_at(tab, ".pin", 0.0)
}

test "the ends of the ruler are offers that could be made" {
  tab = open_page()
  tab.type("Listed price", "49.50")
  tab.press_in(ruler, "end")
  expect trial(tab) == line("$49.50", "$36.80", "Take it")
  tab.press_in(ruler, "home")
  expect trial(tab) == line("$1", "−$6.85", "Decline")
}

test "scrolling past the ruler with a finger leaves the buyer's offer and the pin alone" {
  tab = open_page()
  tab.resize(390, 800)
  tab.type("Their offer", "29.50")
  is_trying = each(false, true)
  if is_trying { slide_to(tab, 40.0) }
  tab.finger_down(ruler, 40.0, 20.0)
  tab.finger_move(ruler, 42.0, -150.0)
  tab.finger_up()
  expect trial(tab) == if is_trying { line("$40", "$28.25", "Take it") } else { "" }
  expect is_at(tab, ".pin", if is_trying { 40.0 } else { 29.5 })
  tab.reload()
  expect tab.value("Their offer") == "29.50"
}

test "a screen reader has the trial's place to listen to before there's a trial" {
  tab = open_page()
  expect tab.count(css(".ruler:has([role=status])")) == 1 and trial(tab) == ""
}

// All that's drawn outside the ruler, and all that's saved.
fn the_rest(tab: BrowserTab) -> List<Text> {
  var seen = tab.texts(css(".rail, .tag, .figure, .note, .pair, .asking, .weeks, .working"))
  seen.append([tab.value("Their offer"), tab.value("Message")])
  for area in TabStorageArea.all {
    for name in tab.stored_keys(area) {
      seen.push("{area.name} {name} {tab.stored(area, name) else ""}")
    }
  }

  seen
}

test "a trial changes nothing else, and says what typing that offer would" {
  tab = open_page()
  tab.type("Their offer", "29.50")
  for dollars in [1, 8, 9, 23, 24, 32, 33, 50] {
    before = the_rest(tab)
    tab.type(ruler, "{dollars}")
    tried = trial(tab)
    expect the_rest(tab) == before

    tab.type("Their offer", "{dollars}")
    expect tried == line("${dollars}", figure(tab, "Take it now"), headline(tab))
    expect trial(tab) == ""
  }
}

test "changing any answer ends a trial, and changing it back doesn't bring it back" {
  tab = open_page()
  for (label, text) in [
    ("Name", "Camel coat"),
    ("Kind", "Jeans"),
    ("Their offer", "30.00"),
    ("Listed price", "45"),
    ("Days listed", "3"),
    ("Earlier offers", "25"),
    ("Site's fee", "5"),
    ("Flat fee", "1"),
    ("Postage", "oops"),
    ("Small-sale fee", "2.95"),
    ("On prices under", "15"),
    ("Gone by", "2027-02-01"),
    ("If it doesn't sell, I'd get", "99"),
  ] {
    before = tab.value(label)
    tab.type(ruler, "40")
    expect trial(tab) == line("$40", "$28.25", "Take it")
    tab.type(label, text)
    expect trial(tab) == ""
    tab.type(label, before)
    expect trial(tab) == ""
  }

  tab.type(ruler, "40")
  tab.click("Worn")
  expect trial(tab) == ""
}

test "another tab doesn't see a trial, and ends it by changing an answer" {
  tab = open_page()
  tab.type(ruler, "40")
  other = open_tab("/")
  expect trial(other) == "" and other.value("Their offer") == "30"
  expect trial(tab) == line("$40", "$28.25", "Take it")
  other.type("Their offer", "31")
  expect becomes_true(1s, () => trial(tab) == "")
}

test "a trial outlasts a change of tone, and follows the new day's plan at midnight" {
  tab = open_page(at: 24h - 1m)
  tab.type(ruler, "32")
  tab.click("Brief")
  expect trial(tab) == line("$32", "$21.05", "Counter at $40")
  wait(62s)
  expect trial(tab) == line("$32", "$21.05", "Take it")
}

fn starts_at(tab: BrowserTab, zone: Str, dollars: F64) -> Bool {
  tape = tab.bounding_box(css(".tape"))
  (tab.bounding_box(css(zone)).x - tape.x - tape.width * dollars / 50.0).abs() < 1.0
}

test "after a round there's no part for declining, and a trial gets the haggle's advice" {
  tab = open_page()
  tab.type(ruler, "40")
  tab.click("Record counter")
  expect trial(tab) == ""
  expect tab.texts(css(".ruler span")) == ["Counter under $32.24", "Take $32.24 or more"]
  expect tab.count(css(".zone.decline")) == 0
  expect starts_at(tab, ".zone.counter", 0.0) and starts_at(tab, ".zone.accept", 32.24)
  tab.type(ruler, "10")
  expect trial(tab) == line("$10", "$1.25", "Counter at $37")
}

test "the ruler accepts from her asking price, or from what leaves her fallback" {
  tab = open_page()
  record(tab, "31")
  expect tab.texts(css(".ruler span")) == ["Counter under $31.00", "Take $31.00 or more"]
  expect starts_at(tab, ".zone.accept", 31.0)
  tab.type("If it doesn't sell, I'd get", "25")
  expect tab.texts(css(".ruler span")) == ["Decline under $36.39", "Take $36.39 or more"]
  expect starts_at(tab, ".zone.decline", 0.0) and starts_at(tab, ".zone.accept", 36.39)
}
