// Where things go on the page's drawings, as percentages of their width and height.
import ./advice { Advice }
import ./money { Usd }
import ./plan { Day, Plan }

pub fn share(amount: Usd, whole: Usd) -> F64 { 100.0 * F64(amount) / F64(whole) }

// The class in style.css that has the colors for this advice.
pub fn color_class(advice: Advice?) -> Literal {
  match advice {
    some(:accept | :accept_at(_)) => "accept"
    some(:counter(_)) => "counter"
    some(:decline) => "decline"
    none => "undecided"
  }
}

// Days run across, from today to the deadline, and prices run up, from nothing to `top`.
pub data Scale { days: Int, top: Usd } where days > 0 and top > 0

pub fn Scale.x(self, days_ahead: Int) -> F64 { 100.0 * F64(days_ahead) / F64(@days) }

pub fn Scale.y(self, price: Usd) -> F64 { 100.0 - share(price, @top) }

// The points of a line through each day's lowest price.
pub fn Scale.line(self, days: [Day]) -> Text {
  points = days.filter_map(
    day => some("{@x(day.days_ahead).to_fixed(2)},{@y(try day.lowest).to_fixed(2)}")
  )
  points.join(" ")
}

// Each week gets a dot, unless there are so many that they'd hide the line.
pub fn dotted_weeks(plan: Plan) -> List<Day> {
  weeks = plan.weeks()
  if weeks.size <= 16 { weeks } else { labeled_weeks(plan) }
}

// At most five of the weeks, which are far enough apart for their labels to fit on a phone.
pub fn labeled_weeks(plan: Plan) -> List<Day> {
  last = plan.listing.days_left
  step = 7 * max(1, Int(last).ceil_div(7 * 4))
  plan.weeks().filter(day => {
    is_clear_of_last = (last - day.days_ahead) * 6 >= last
    day.days_ahead == last or (day.days_ahead % step == 0 and is_clear_of_last)
  })
}

// The first and last day of each stretch of the plan that's out of season.
pub fn off_seasons(plan: Plan) -> List<(Int, Int)> {
  var spans = List<(Int, Int)>()
  for i, day in plan.days {
    if plan.listing.kind.season.includes(day.date) { continue }
    if spans.last() is some((_, last)) and last == i - 1 {
      spans[spans.size - 1].1 = i
    } else {
      spans.push((i, i))
    }
  }

  spans
}

// How many of the likely offers fall in one band of prices, by the advice that they'd get today.
pub data Bar { decline: Int = 0, counter: Int = 0, accept: Int = 0 }

pub fn Bar.total(self) -> Int { @decline + @counter + @accept }

// The bars run from nothing to `top`, and each includes the price at its right edge.
pub data Histogram { bars: List<Bar>, top: Usd }

const most_bars = 25

pub fn histogram(plan: Plan) -> Histogram {
  // Offers are whole dollars, so bands of any other width would catch uneven shares of them.
  dollars = plan.listing.price.to_int(:ceiling)
  band = dollars.ceil_div(most_bars)
  var bars = List.filled(dollars.ceil_div(band), Bar {})
  for offer in plan.forecast.offers {
    edit bar = bars[(offer.to_int(:ceiling) - 1) / band]
    match plan.advise(offer) {
      :accept | :accept_at(_) => bar.accept += 1
      :counter(_) => bar.counter += 1
      :decline => bar.decline += 1
    }
  }

  Histogram { top: Usd(bars.size * band), bars }
}
