import ./helpers { date, is_near }

test "a season ends on the last day of February or August" {
  expect Season.cold.last_day(date("2027-01-08")) == date("2027-02-28")
  expect Season.cold.last_day(date("2027-02-28")) == date("2027-02-28")
  expect Season.cold.last_day(date("2027-03-01")) == date("2028-02-29")
  expect Season.warm.last_day(date("2027-01-08")) == date("2027-08-31")
  expect Season.all_year.last_day(date("2027-01-08")) is none
}

test "a listing gets less notice out of season, and as it ages" {
  expect Kind.coat.attention(date("2027-10-01"), 0) == 1.5
  expect Kind.coat.attention(date("2027-07-01"), 0) == 0.25
  expect Kind.coat.attention(date("2027-10-01"), 60) == 0.75
}

test "notice adds up across the end of a month" {
  total = Kind.coat.total_attention(date("2027-02-28"), 2)
  expect is_near(total, 1.10 + 0.55 * 60.0 / 61.0)
}
