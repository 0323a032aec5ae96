// Helpers for the page tests.
import clock { FakeClock }
import test_tabs { BrowserTab, open_blank_tab }
import ./helpers { date }

// Opens the page at noon UTC on January 8, 2027.
pub fn open_page(zone: Str? = none) -> BrowserTab {
  noon = date("2027-01-08").start_of_day() + 12h
  with Clock = FakeClock { ms: noon.ms() } {
    tab = open_blank_tab()
    if zone is some(name) { tab.set_time_zone(name) }
    tab.visit("/")
    tab
  }
}
