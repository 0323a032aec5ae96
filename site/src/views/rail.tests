import test_tabs { BrowserTab, css, wait }
import ../pages { open_page }

with test_tabs

fn titles(tab: BrowserTab) -> List<Text> { tab.texts(css(".rail .title")) }

fn add(tab: BrowserTab, name: Str) {
  tab.click("Add item")
  tab.type("Name", name)
}

test "a new item keeps her costs and deadline, and nothing else" {
  tab = open_page()
  tab.click("Add item")
  expect tab.is_focused("Name")
  expect ["Site's fee", "Flat fee", "Postage", "Gone by"].map(label => tab.value(label))
    == ["10", "0.30", "7.45", "2027-02-28"]
  expect ["Their offer", "Listed price", "Days listed", "Earlier offers"].all(
    label => tab.value(label) == ""
  )
  expect tab.is_visible("Fill in or correct “Listed price” to get advice.")
}

test "each item keeps its own answers through a reload, even half typed" {
  tab = open_page()
  add(tab, "Red dress")
  tab.type("Listed price", "1,2")
  tab.reload()
  expect titles(tab) == ["Example coat", "Red dress"]
  expect tab.value("Listed price") == "1,2"
  tab.click(css(".title", text: "Example coat"))
  expect tab.value("Listed price") == "50" and tab.is_visible("Counter at $37")
}

test "changing or removing the middle item leaves its neighbors alone" {
  tab = open_page()
  add(tab, "Red dress")
  add(tab, "Boots")
  tab.click(css(".title", text: "Red dress"))
  tab.type("Their offer", "12")
  expect tab.texts(css(".rail small")) == ["$30 offered", "$12 offered", "No offer"]
  tab.click("Remove")
  tab.reload()
  expect titles(tab) == ["Example coat", "Boots"]
  expect tab.texts(css(".rail small")) == ["$30 offered", "No offer"]
}

test "Undo puts a removed item back in its place" {
  tab = open_page()
  add(tab, "Red dress")
  tab.click(css(".title", text: "Example coat"))
  tab.click("Remove")
  expect titles(tab) == ["Red dress"]
  tab.click("Undo")
  expect titles(tab) == ["Example coat", "Red dress"] and tab.is_visible("Counter at $37")
}

test "a double click removes one item, and removing the last leaves a blank one" {
  tab = open_page()
  add(tab, "Red dress")
  tab.double_click("Remove")
  expect titles(tab) == ["Example coat"]
  wait(1s)
  tab.click("Remove")
  expect titles(tab) == ["Coat"] and tab.value("Postage") == ""
}

test "two tabs share the closet, and each stays on its own item" {
  (first, second) = (open_page(), open_page())
  add(first, "Red dress")
  second.type("Their offer", "41")
  first.type("Their offer", "12")
  expect second.texts(css(".rail small")) == ["$41 offered", "$12 offered"]
  second.click(css(".title", text: "Red dress"))
  second.click("Remove")
  expect titles(first) == ["Example coat"] and first.value("Their offer") == "41"
}

test "she's told if her saved closet can't be read" {
  tab = open_page()
  tab.store(:local, "closet", each("nonsense", `{"items":[],"next_id":0}`))
  tab.reload()
  expect tab.has_text(css(".alert"), "couldn't be read") and titles(tab) == ["Example coat"]
}
