import locale
import time { Date }

// Names a day in a sentence. One that's a year away gets its year, or it would pass for today.
pub fn day_in_words(day: Date, today: Date) -> Text {
  locale.date(day, if time.days_between(today, day) >= 365 { :medium } else { :month_and_day })
}
