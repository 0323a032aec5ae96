import test_tabs { BrowserTab, css, wait }
import ../pages { change_unheard, open_page }

with test_tabs

fn titles(tab: BrowserTab) -> List<Text> { tab.texts(css(".rail .title")) }

fn add(tab: BrowserTab, name: Str) {
  tab.click("Add item")
  tab.type("Name", name)
}

test "a new item keeps her costs and deadline, and nothing else" {
  tab = open_page()
  tab.click("Add item")
  expect tab.is_focused("Name")
  expect ["Site's fee", "Flat fee", "Postage", "Gone by"].map(label => tab.value(label))
    == ["10", "0.30", "7.45", "2027-02-28"]
  expect ["Their offer", "Listed price", "Days listed", "Earlier offers"].all(
    label => tab.value(label) == ""
  )
  expect tab.is_visible("Fill in or correct “Listed price” to get advice.")
}

test "each item keeps its own answers through a reload, even half typed" {
  tab = open_page()
  add(tab, "Red dress")
  tab.type("Listed price", "1,2")
  tab.reload()
  expect titles(tab) == ["Example coat", "Red dress"]
  expect tab.value("Listed price") == "1,2"
  tab.click(css(".title", text: "Example coat"))
  expect tab.value("Listed price") == "50" and tab.is_visible("Counter at $37")
}

test "changing or removing the middle item leaves its neighbors alone" {
  tab = open_page()
  add(tab, "Red dress")
  add(tab, "Boots")
  tab.click(css(".title", text: "Red dress"))
  tab.type("Their offer", "12")
  expect tab.texts(css(".rail small")) == ["$30 offered", "$12 offered", "No offer"]
  tab.click("Remove")
  tab.reload()
  expect titles(tab) == ["Example coat", "Boots"]
  expect tab.texts(css(".rail small")) == ["$30 offered", "No offer"]
}

test "Undo puts a removed item back in its place" {
  tab = open_page()
  add(tab, "Red dress")
  tab.click(css(".title", text: "Example coat"))
  tab.click("Remove")
  expect titles(tab) == ["Red dress"]
  tab.click("Undo")
  expect titles(tab) == ["Example coat", "Red dress"] and tab.is_visible("Counter at $37")
}

test "a double click removes one item, and removing the last leaves a blank one" {
  tab = open_page()
  add(tab, "Red dress")
  tab.double_click("Remove")
  expect titles(tab) == ["Example coat"]
  wait(1s)
  tab.click("Remove")
  expect titles(tab) == ["Coat"] and tab.value("Postage") == ""
}

test "two tabs share the closet, and each stays on its own item" {
  (first, second) = (open_page(), open_page())
  add(first, "Red dress")
  second.type("Their offer", "41")
  first.type("Their offer", "12")
  expect second.texts(css(".rail small")) == ["$41 offered", "$12 offered"]
  second.click(css(".title", text: "Red dress"))
  second.click("Remove")
  expect titles(first) == ["Example coat"] and first.value("Their offer") == "41"
}

test "a tab that missed another's change doesn't undo it" {
  tab = open_page()
  tab.type("Name", "Camel coat")
  change_unheard(tab, `"price":"50"`, `"price":"60"`)
  match each(0..4) {
    0 => tab.type("Postage", "5")
    1 => tab.type("Name", "Wool coat")
    2 => tab.type("Kind", "Boots")
    else => tab.click("Worn")
  }

  tab.reload()
  expect tab.value("Listed price") == "60"
}

test "a tab that's out of date files its offer after the ones that it missed" {
  tab = open_page()
  tab.type("Name", "Camel coat")
  change_unheard(tab, `"earlier_offers":"28"`, `"earlier_offers":"28, 26"`)
  tab.click("They walked away")
  expect tab.value("Earlier offers") == "28, 26, 30"
  expect tab.is_visible("Added $30 to your earlier offers.")
}

test "a tab that's out of date doesn't file the next buyer's offer" {
  tab = open_page()
  tab.type("Name", "Camel coat")
  change_unheard(tab, `"offer":"30"`, `"offer":"35"`)
  tab.click("They walked away")
  expect tab.value("Earlier offers") == "28" and tab.value("Their offer") == "35"
  expect not tab.is_visible("Added $30 to your earlier offers.")
}

test "Undo puts back the item as it was last saved" {
  tab = open_page()
  tab.type("Name", "Camel coat")
  change_unheard(tab, `"price":"50"`, `"price":"60"`)
  tab.click("Remove")
  tab.click("Undo")
  expect tab.value("Listed price") == "60"
}

test "she's told if her saved closet can't be read" {
  tab = open_page()
  tab.store(each(:unsent, :local), "closet", each("nonsense", `{"items":[],"next_id":0}`))
  tab.reload()
  expect tab.has_text(css(".alert"), "couldn't be read") and titles(tab) == ["Example coat"]
  tab.type("Name", "Camel coat")
  expect tab.count(css(".alert")) == 0
}

test "a saved closet whose ids could clash isn't trusted" {
  tab = open_page()
  add(tab, "Red dress")
  (before, after) = each((`"id":1`, `"id":0`), (`"next_id":2`, `"next_id":1`))
  change_unheard(tab, before, after)
  tab.reload()
  expect tab.has_text(css(".alert"), "couldn't be read") and titles(tab) == ["Example coat"]
}

test "the advice follows what she types, even if it can't be saved" {
  tab = open_page()
  tab.set_storage_full(true)
  tab.type("Listed price", "35")
  tab.type("Their offer", "34")
  expect tab.value("Listed price") == "35" and tab.is_visible("Take it")
  expect tab.has_text(css("body"), "Your changes couldn't be saved on this device.")
}

test "Undo of the only item takes away the blank one, unless she has begun on it" {
  tab = open_page()
  tab.click("Remove")
  has_begun = each(false, true)
  if has_begun { tab.type("Name", "Red dress") }
  tab.click("Undo")
  expect titles(tab).join(", ")
    == if has_begun { "Example coat, Red dress" } else { "Example coat" }
}

// A test can't kill the browser, so this looks in the one area that Stet puts back after that.
test "what she types is kept where it outlasts a killed browser" {
  tab = open_page()
  tab.type("Name", "Camel coat")
  expect (tab.stored(:unsent, "closet") else "").contains("Camel coat")
}

test "a closet that the first version saved is carried on" {
  tab = open_page()
  item = `{"id":4,"answers":{"name":"Red dress","price":"40","counted_on":"2027-01-01"}}`
  tab.store(:local, "closet", `{"items":[` + item + `],"next_id":5}`)
  tab.reload()
  expect titles(tab) == ["Red dress"] and tab.value("Days listed") == "7"
  add(tab, "Boots")
  tab.reload()
  expect titles(tab) == ["Red dress", "Boots"]
  tab.click(css(".title", text: "Red dress"))
  expect tab.value("Listed price") == "40"
  tab.click("Remove")
  tab.reload()
  expect titles(tab) == ["Boots"]
}
