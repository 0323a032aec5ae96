import test_tabs { BrowserTab, css }
import ../pages { open_page }

with test_tabs

test "the ruler's labels and colors change where the advice does" {
  tab = open_page()
  expect tab.texts(css(".ruler span"))
    == ["Decline under $23.89", "Counter in between", "Take $32.24 or more"]
  tape = tab.bounding_box(css(".tape"))
  for (zone, dollars) in [(".zone.counter", 23.89), (".zone.accept", 32.24)] {
    expect (tab.bounding_box(css(zone)).x - tape.x - tape.width * dollars / 50.0).abs() < 1.0
  }

  pin = tab.bounding_box(css(".pin"))
  expect (pin.x + pin.width / 2.0 - tape.x - tape.width * 30.0 / 50.0).abs() < 1.0

  tab.type("Their offer", "23.88")
  expect tab.texts(css(".answer h2")) == ["Decline"]
  tab.type("Their offer", "23.89")
  expect tab.texts(css(".answer h2")) == ["Counter at $32.24"]
}

test "dragging the pin, or pressing an arrow, tries another offer" {
  tab = open_page()
  width = tab.bounding_box(css(".tape")).width
  tab.point_at(css(".tape"), width * 0.6, 10.0)
  tab.pointer_down()
  tab.point_at(css(".tape"), width * 0.8, 10.0)
  tab.pointer_up()
  expect tab.value("Their offer") == "40" and tab.is_visible("Take it")
  tab.press_in("Try another offer", "left")
  expect tab.value("Their offer") == "39"
}

test "the ends of the ruler are offers that could be made" {
  tab = open_page()
  tab.type("Listed price", "49.50")
  tab.press_in("Try another offer", "end")
  expect tab.value("Their offer") == "49.50"
  tab.press_in("Try another offer", "home")
  expect tab.value("Their offer") == "1"
}

test "scrolling past the ruler with a finger leaves the buyer's offer alone" {
  tab = open_page()
  tab.resize(390, 800)
  tab.type("Their offer", "29.50")
  tab.finger_down("Try another offer", 40.0, 20.0)
  tab.finger_move("Try another offer", 42.0, -150.0)
  tab.finger_up()
  tab.reload()
  expect tab.value("Their offer") == "29.50"
}

test "a finger that slides along the ruler tries another offer" {
  tab = open_page()
  tab.resize(390, 800)
  width = tab.bounding_box("Try another offer").width
  tab.finger_down("Try another offer", width * 0.6, 20.0)
  tab.finger_move("Try another offer", width * 0.5, 20.0)
  tab.finger_up()
  expect tab.value("Their offer") == "25"
}

// It drags the pin along a ruler that ends at $50, and lets go.
fn drag_to(tab: BrowserTab, dollars: F64) {
  width = tab.bounding_box(css(".tape")).width
  tab.point_at(css(".tape"), width * 0.6, 10.0)
  tab.pointer_down()
  tab.point_at(css(".tape"), width * dollars / 50.0, 10.0)
  tab.pointer_up()
}

test "the offer that's filed is the buyer's, and not one that she tried" {
  tab = open_page()
  drag_to(tab, 40.0)
  tab.click("They walked away")
  expect tab.value("Earlier offers") == "28, 30"
  expect tab.texts(css(".figure"))[1] == "$33.21"
}
