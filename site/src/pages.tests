// Helpers for the page tests.
import clock { FakeClock }
import test_tabs { BrowserTab, open_blank_tab }
import ./helpers { date }

// Opens the page on January 8, 2027, at a time in UTC.
pub fn open_page(zone: Str? = none, at: Duration = 12h) -> BrowserTab {
  now = date("2027-01-08").start_of_day() + at
  with Clock = FakeClock { ms: now.ms() } {
    tab = open_blank_tab()
    if zone is some(name) { tab.set_time_zone(name) }
    tab.visit("/")
    tab
  }
}
