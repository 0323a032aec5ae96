// The clothes that the page knows, and how much notice a listing gets through the year.
import json { Json }
import time { Date }

pub type Season = cold | warm | all_year

pub table Kind | label: Str | plural: Str | season: Season {
  coat         | "Coat"     | "coats"     | :cold
  sweater      | "Sweater"  | "sweaters"  | :cold
  boots        | "Boots"    | "boots"     | :cold
  jeans        | "Jeans"    | "jeans"     | :all_year
  shirt        | "Shirt"    | "shirts"    | :all_year
  bag          | "Bag"      | "bags"      | :all_year
  dress        | "Dress"    | "dresses"   | :warm
  shorts       | "Shorts"   | "shorts"    | :warm
}

pub Kind is Json

pub table Condition | label: Str  | phrase: Str {
  unworn            | "With tags" | "new with tags"
  like_new          | "Like new"  | "like new"
  good              | "Good"      | "in good condition"
  worn              | "Worn"      | "well worn"
}

pub Condition is Json

// How many people are shopping in each month, from January on, where 100 is usual.
const cold_demand = [130, 110, 55, 35, 25, 20, 25, 50, 110, 150, 170, 150]
const warm_demand = [30, 50, 105, 140, 165, 165, 140, 105, 50, 30, 25, 25]

fn Season.demand(self, day: Date) -> Int {
  match self {
    :cold => cold_demand[day.month - 1]
    :warm => warm_demand[day.month - 1]
    :all_year => 100
  }
}

pub fn Season.includes(self, day: Date) -> Bool { @demand(day) >= 100 }

// The last day of this season, or of the next one if it's the off-season now.
pub fn Season.last_day(self, today: Date) -> Date? {
  for ahead in 0..366 {
    day = try today.plus_days(ahead)
    if @includes(day) and not @includes(try day.plus_days(1)) { return day }
  }

  none
}

// A listing sinks in the search results, and gets half as much notice at this age.
const days_to_go_stale = 60.0

// The notice that a listing gets in a day, where 1 is a new listing in a usual month.
pub fn Kind.attention(self, day: Date, days_listed: Int) -> F64 {
  freshness = days_to_go_stale / (days_to_go_stale + F64(days_listed))
  freshness * F64(@season.demand(day)) / 100.0
}

// All the notice that a listing gets in its first `days` days.
pub fn Kind.total_attention(self, listed_on: Date, days: Int) -> F64 {
  var total = 0.0
  for age in 0..days { total += @attention(after(listed_on, age), age) }
  total
}

pub fn after(day: Date, days: Int) -> Date {
  day.plus_days(days) else panic("the page's dates are all within a few years of today")
}
