// Where things go on the page's drawings, as percentages of their width and height.
import ./advice { Advice }
import ./money { Usd }
import ./plan { Day, Plan }

pub fn share(amount: Usd, whole: Usd) -> F64 { 100.0 * F64(amount) / F64(whole) }

// The class in style.css that has the colors for this advice.
pub fn color_class(advice: Advice?) -> Literal {
  match advice {
    some(:accept) => "accept"
    some(:counter(_)) => "counter"
    some(:decline) => "decline"
    none => "undecided"
  }
}

// Days run across, from today to the deadline, and prices run up, from nothing to `top`.
pub data Scale { days: Int, top: Usd } where days > 0 and top > 0

pub fn Scale.x(self, days_ahead: Int) -> F64 { 100.0 * F64(days_ahead) / F64(@days) }

pub fn Scale.y(self, price: Usd) -> F64 { 100.0 - share(price, @top) }

// The points of a line through each day's lowest price.
pub fn Scale.line(self, days: [Day]) -> Text {
  points = days.filter_map(
    day => some("{@x(day.days_ahead).to_fixed(2)},{@y(try day.lowest).to_fixed(2)}")
  )
  points.join(" ")
}

// At most five of the weeks, which are far enough apart for their labels to fit on a phone.
pub fn labeled_weeks(plan: Plan) -> List<Day> {
  last = plan.listing.days_left
  step = 7 * max(1, Int(last).ceil_div(7 * 4))
  plan.weeks().filter(day => {
    is_clear_of_last = (last - day.days_ahead) * 6 >= last
    day.days_ahead == last or (day.days_ahead % step == 0 and is_clear_of_last)
  })
}

// The first and last day of each stretch of the plan that's out of season.
pub fn off_seasons(plan: Plan) -> List<(Int, Int)> {
  var spans = List<(Int, Int)>()
  for i, day in plan.days {
    if plan.listing.kind.season.includes(day.date) { continue }
    if spans.last() is some((_, last)) and last == i - 1 {
      spans[spans.size - 1].1 = i
    } else {
      spans.push((i, i))
    }
  }

  spans
}
