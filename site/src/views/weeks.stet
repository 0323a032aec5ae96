// Her lowest price, week by week.
import fields
import locale
import time { Date }
import extra/data_table
import ../bargaining
import ../money { exact, spoken }
import ../plan { Day, Plan }
import ../report { Report }
import ../wording
import ./dates { day_in_words }
import ./price_chart { PriceChart }

data WeekRow { when: Text, lowest: Text, waiting: Text, sold: Text, date: Date }
WeekRow is fields.Fields

pub view Weeks(plan: Plan, report: Report?) {
  live columns = [
    data_table.column("when", "On", sortable: false),
    data_table.column("lowest", "Lowest price", sortable: false, numeric: true),
    data_table.column("waiting", "Waiting is worth", sortable: false, numeric: true),
    data_table.column("sold", "Chance it's sold", sortable: false, numeric: true),
  ]
  live weeks = data_table.table(rows(plan), row => "{row.date}", @columns)

  has_later_prices = plan.listing.days_left > 0 and plan.today().lowest is not none

  <section class="panel weeks">
    <h2>"Your lowest price, week by week"</h2>
    <p class="summary">"{outlook(plan)} {report.map(it => when_it_would_do(plan, it)) else ""}"</p>
    if has_later_prices {
      <PriceChart plan={plan} offer={report?.offer}/>
      <p class="caution">
        "These prices are today's estimates. They'll be lower if no offer comes, so check this page "
        "again when one does."
      </p>
    }
    <data_table.Table table={@weeks} label="Lowest price by week" cards={false}/>
    if @weeks.page_count > 1 { <data_table.Footer table={@weeks}/> }
  </section>
}

fn rows(plan: Plan) -> List<WeekRow> {
  sold = plan.chances_sold()
  plan.weeks().map(day => WeekRow {
    when: day_name(plan, day),
    lowest: wording.lowest_price(day),
    waiting: exact(day.waiting),
    sold: wording.percent(sold[day.days_ahead]),
    date: day.date,
  })
}

fn day_name(plan: Plan, day: Day) -> Text {
  date = locale.date(day.date, :month_and_day)
  if day.days_ahead == 0 { return "Today" }
  if day.days_ahead == plan.listing.days_left { "{date}, last day" } else { date }
}

fn outlook(plan: Plan) -> Text {
  if plan.today().lowest is none { return "No price up to the listed one is worth taking." }
  if plan.listing.days_left == 0 {
    return "Today is your last day, so there's nothing to wait for."
  }

  chance = wording.percent(plan.chances_sold()[plan.listing.days_left])
  "If you wait for a new buyer and hold to these prices, the chance that it sells in time is {chance}."
}

fn when_it_would_do(plan: Plan, report: Report) -> Text {
  offer = report.offer
  if bargaining.is_taken_on_her_word(plan, offer, report.advice()) {
    return "{spoken(offer)} will do, because you gave your word."
  }

  day = plan.first_day_for(offer)
    else return "{spoken(offer)} wouldn't be enough even on the last day."
  if day.days_ahead == 0 { return "{spoken(offer)} is already enough." }
  "{spoken(offer)} becomes enough on {day_in_words(day.date, plan.listing.today)}."
}
