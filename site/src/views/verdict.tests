// The figures for the example coat, here and in the other page tests, were worked out from the
// made-up sales by a separate calculation.
import test_tabs { BrowserTab, css }
import ../pages { figure, figures, open_page }

with test_tabs

fn answer(tab: BrowserTab) -> List<Text> { tab.texts(css(".answer > *")) }

test "thirty dollars for a fifty-dollar coat gets a counter" {
  tab = open_page()
  expect answer(tab) == [
    "Counter at $37",
    "Their offer leaves you $2.02 less than you can expect from waiting. Going by similar sales, 28% of buyers would come up to $37.",
  ]
  expect figures(tab) == [
    "Take it now: $19.25",
    "Waiting is worth: $21.27",
    "Lowest price today: $32.24",
    "Chance of better: 82%",
  ]
}

test "the lowest price that's shown is accepted, and a cent less isn't" {
  tab = open_page()
  tab.type("Their offer", "32.24")
  expect answer(tab) == [
    "Take it",
    "Their offer leaves you just as much as you can expect from waiting. Say yes while they're keen.",
  ]
  tab.type("Their offer", "32.23")
  expect answer(tab)[0].starts_with("Counter at")
}

test "a lowball is declined" {
  tab = open_page()
  tab.type("Their offer", "20")
  expect answer(tab) == [
    "Decline",
    "Their offer leaves you $11.02 less than you can expect from waiting. You need $32.24 today, and few buyers come up that far.",
  ]
}

test "on the last day an offer only has to beat the fallback" {
  tab = open_page()
  tab.click("Today")
  expect answer(tab)[1]
    == "Their offer leaves you $19.25 more than giving it away. Say yes while they're keen."
  tab.type("If it doesn't sell, I'd get", "40")
  expect answer(tab) == [
    "Decline",
    "Their offer leaves you $20.75 less than you'd get if it didn't sell. Not even your full price would make up for that.",
  ]
  expect figures(tab) == [
    "Take it now: $19.25",
    "Waiting is worth: $40.00",
    "Lowest price today: None",
    "Chance of better: 0%",
  ]
}

test "no old advice is left showing while an answer is missing or wrong" {
  tab = open_page()
  tab.type("Listed price", "")
  tab.type("Gone by", "2027-01-07")
  expect answer(tab)
    == ["Nearly there", "Fill in or correct “Listed price” and “Gone by” to get advice."]
  expect figures(tab) == []
}

test "without an offer there's still a lowest price" {
  tab = open_page()
  tab.type("Their offer", each("", "0", "thirty"))
  expect answer(tab)[0] == "Got an offer?"
  expect figures(tab) == ["Waiting is worth: $21.27", "Lowest price today: $32.24"]
}

test "a better offer isn't promised, however busy the listing" {
  tab = open_page()
  tab.type("Kind", "Jeans")
  tab.type("Gone by", "2028-01-01")
  tab.type("Days listed", "2")
  tab.paste("Earlier offers", " 30".repeat(9))
  tab.type("Their offer", "10")
  expect figure(tab, "Chance of better") == "over 99%"
}
