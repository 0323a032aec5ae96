import test_tabs { css, wait }
import ../pages { add_item, open_page, titles }

with test_tabs

test "a new item keeps her costs and deadline, and nothing else" {
  tab = open_page()
  tab.click("Add item")
  expect tab.is_focused("Name")
  expect ["Site's fee", "Flat fee", "Postage", "Gone by"].map(label => tab.value(label))
    == ["10", "0.30", "7.45", "2027-02-28"]
  expect ["Their offer", "Listed price", "Days listed", "Earlier offers"].all(
    label => tab.value(label) == ""
  )
  expect tab.is_visible("Fill in or correct “Listed price” to get advice.")
}

test "changing or removing the middle item leaves its neighbors alone" {
  tab = open_page()
  add_item(tab, "Red dress")
  add_item(tab, "Boots")
  tab.click(css(".title", text: "Red dress"))
  tab.type("Their offer", "12")
  expect tab.texts(css(".rail small")) == ["$30 offered", "$12 offered", "No offer"]
  tab.click("Remove")
  tab.reload()
  expect titles(tab) == ["Example coat", "Boots"]
  expect tab.texts(css(".rail small")) == ["$30 offered", "No offer"]
}

test "Undo puts a removed item back in its place" {
  tab = open_page()
  add_item(tab, "Red dress")
  tab.click(css(".title", text: "Example coat"))
  tab.click("Remove")
  expect titles(tab) == ["Red dress"]
  tab.click("Undo")
  expect titles(tab) == ["Example coat", "Red dress"] and tab.is_visible("Counter at $37")
}

test "a double click removes one item, and removing the last leaves a blank one" {
  tab = open_page()
  add_item(tab, "Red dress")
  tab.double_click("Remove")
  expect titles(tab) == ["Example coat"]
  wait(1s)
  tab.click("Remove")
  expect titles(tab) == ["Coat"] and tab.value("Postage") == ""
}

test "Undo of the only item takes away the blank one, unless she has begun on it" {
  tab = open_page()
  tab.click("Remove")
  has_begun = each(false, true)
  if has_begun { tab.type("Name", "Red dress") }
  tab.click("Undo")
  expect titles(tab).join(", ")
    == if has_begun { "Example coat, Red dress" } else { "Example coat" }
}
