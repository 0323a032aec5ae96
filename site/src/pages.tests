// Helpers that the page tests share: opening the page, reading it, and common steps.
import clock { FakeClock }
import test_tabs { BrowserTab, css, open_blank_tab }
import ./helpers { date }

// Opens the page on a day, at a time in UTC.
pub fn open_page(
  day: Str = "2027-01-08",
  zone: Str? = none,
  at: Duration = 12h,
  browser: Str = "tab",
) -> BrowserTab {
  now = date(day).start_of_day() + at
  with Clock = FakeClock { ms: now.ms() } {
    tab = open_blank_tab(browser: browser)
    if zone is some(name) { tab.set_time_zone(name) }
    tab.visit("/")
    tab
  }
}

pub fn headline(tab: BrowserTab) -> Text { tab.texts(css(".answer h2")).join("") }

pub fn reason(tab: BrowserTab) -> Text { tab.texts(css(".answer p")).join("") }

// All the figures under the ruler, each as in "Waiting is worth: $21.27".
pub fn figures(tab: BrowserTab) -> List<Text> {
  tab.texts(css("#advice dt, .figure")).chunks(2).map(pair => pair.join(": "))
}

pub fn figure(tab: BrowserTab, name: Str) -> Text {
  tab.texts(css(".figure"))[place_of_figure(tab, name)]
}

pub fn note_under(tab: BrowserTab, name: Str) -> Text {
  tab.texts(css(".note"))[place_of_figure(tab, name)]
}

fn place_of_figure(tab: BrowserTab, name: Str) -> Size {
  tab.texts(css("#advice dt")).find_where(shown => shown == name)
    else panic("there's no figure of that name")
}

pub fn waiting_and_lowest(tab: BrowserTab) -> List<Text> {
  [figure(tab, "Waiting is worth"), figure(tab, "Lowest price today")]
}

// The amounts on each receipt, as in "$30.00 −$3.00 −$0.30 −$7.45 $19.25".
pub fn receipts(tab: BrowserTab) -> List<Text> {
  tab.texts(css(".receipt dd")).chunks(5).map(lines => lines.join(" "))
}

pub fn kept_on_receipts(tab: BrowserTab) -> List<Text> {
  tab.texts(css(".receipt dl > :last-child dd"))
}

// The offer and the counter of each round that's listed, as in "$30 $37, $32 $35".
pub fn rounds_listed(tab: BrowserTab) -> Text {
  tab.texts(css(".rounds b")).chunks(2).map(pair => pair.join(" ")).join(", ")
}

pub fn summary(tab: BrowserTab) -> Text { tab.texts(css(".weeks .summary")).join("") }

pub fn takings(tab: BrowserTab) -> Text { tab.texts(css(".takings")).join("") }

pub fn titles(tab: BrowserTab) -> List<Text> { tab.texts(css(".rail .title")) }

pub fn small_sale_fields(tab: BrowserTab) -> List<Text> {
  [tab.value("Small-sale fee"), tab.value("On prices under")]
}

pub fn add_item(tab: BrowserTab, name: Str) {
  tab.click("Add item")
  tab.type("Name", name)
}

pub fn headline_for(tab: BrowserTab, offer: Str) -> Text {
  tab.type("Their offer", offer)
  headline(tab)
}

pub fn record(tab: BrowserTab, counter: Str) {
  tab.type("I countered at", counter)
  tab.click("Record counter")
}

// She counters $30 at $37, and $32 at $35, and the buyer agrees.
pub fn sell_the_coat(tab: BrowserTab) {
  tab.click("Record counter")
  tab.type("Their offer", "32")
  tab.click("Record counter")
  tab.click("Sold for $35")
}

// Has another tab change the saved closet, as this one would miss while it's frozen.
pub fn change_unheard(tab: BrowserTab, before: Str, after: Str) {
  saved = tab.stored(:unsent, "closet") else panic("nothing has been saved")
  expect saved.contains(before)
  tab.store(:unsent, "closet", saved.replace(before, after), is_heard: false)
}
