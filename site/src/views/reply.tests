import test_tabs { css }
import ../pages { figures, headline_for, open_page, reason, record }

with test_tabs

test "the reply follows the advice, and is what gets copied" {
  tab = open_page()
  tab.click("Brief")
  for (offer, message) in [
    ("30", "Thanks! Could you do $37?"),
    ("20", "Thanks, but I'll pass at $20."),
    ("35.5", "$35.50 works. It's yours!"),
  ] {
    tab.type("Their offer", offer)
    tab.click("Copy reply")
    expect tab.value("Message") == message
    expect tab.copied() == message
  }
}

test "every tone asks for the counter and not the offer, and the tone is remembered" {
  tab = open_page()
  expect tab.value("Message")
    .contains("I can't quite do $30, but I'd be happy to let it go for $37.")
  tab.click("Firm")
  tab.reload()
  expect tab.value("Message").contains("I can't accept $30, but it's yours for $37.")
}

test "when a buyer walks away, the plan learns from their offer and waits for the next" {
  tab = open_page()
  tab.click("They walked away")
  expect tab.value("Earlier offers") == "28, 30"
  expect tab.value("Their offer") == "" and tab.is_focused("Their offer")
  expect figures(tab) == ["Waiting is worth: $22.14", "Lowest price today: $33.21"]
  expect tab.count(css(".message")) == 0
}

test "declining her own price gets an apology, and doesn't call it low or invite another offer" {
  tab = open_page()
  price = each("8", "31")
  if price == "8" {
    tab.type("Listed price", "8")
  } else {
    tab.type("If it doesn't sell, I'd get", "25")
    record(tab, "31")
  }

  expect headline_for(tab, price) == "Decline"
  for tone in ["Friendly", "Brief", "Firm"] {
    tab.click(tone)
    message = tab.value("Message")
    expect not message.contains("low") and not message.contains("another")
    expect message.contains("sorry") and message.ends_with("can't sell it for ${price} after all.")
  }
}

test "if her asking price would lose money, only an offer that meets it gets an apology" {
  tab = open_page()
  tab.type("Their offer", "5")
  record(tab, "8")
  why = "Even your asking price of $8 would leave you less than giving it away."
  expect headline_for(tab, "6") == "Decline" and reason(tab).ends_with(why)
  expect tab.value("Message").ends_with("you're very welcome to make another offer.")
  expect headline_for(tab, "8") == "Decline" and reason(tab).ends_with(why)
  expect tab.value("Message")
    .ends_with("sorry, but it turns out that I can't sell it for $8 after all.")
  expect tab.texts(css(".ruler span")) == ["Decline under $8.61", "Take $8.61 or more"]
}

type RefusingCopier {}

RefusingCopier is Copier {
  fn write(self, _text: Str) -> Copier.write { :refused }
}

const copied = "Copied. Paste it to your buyer."
const not_copied = "This browser wouldn't copy it. Select the reply, and copy it yourself."

test "she's told when the reply has been copied" {
  tab = open_page()
  tab.click("Copy reply")
  expect tab.is_visible(copied) and not tab.is_visible(not_copied)
}

test "she's told if the browser refuses to copy" with Copier = RefusingCopier {} {
  tab = open_page()
  tab.click("Copy reply")
  expect tab.is_visible(not_copied) and not tab.is_visible(copied)
  expect tab.value("Message").contains("let it go for $37.")
}

test "if the browser refuses, the keyboard can reach the reply" with Copier = RefusingCopier {} {
  tab = open_page()
  tab.press_in("Copy reply", "enter")
  tab.press("shift+tab")
  expect tab.is_focused("Message")
  expect tab.value("Message").ends_with("let it go for $37. Would that work for you?")
}
