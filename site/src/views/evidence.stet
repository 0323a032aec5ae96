// What the advice is based on.
import fields
import locale
import time { Date }
import extra/data_table
import ../chart
import ../money { spoken }
import ../plan { Plan }
import ../made_up_sales { MadeUpSale }
import ../wording

pub view Evidence(plan: Plan, similar: List<MadeUpSale>) {
  <section class="panel evidence">
    <h2>"How this was worked out"</h2>
    <ol>
      <li>
        <strong>"Start from similar sales."</strong><p>{wording.about_sales(plan, similar)}</p>
      </li>
      <li><strong>"Allow for yours."</strong><p>{wording.about_listing(plan)}</p></li>
      <li><strong>"Work backward."</strong><p>{wording.about_waiting(plan)}</p></li>
    </ol>
    <LikelyOffers plan={plan}/>
    <SalesTable similar={similar}/>
  </section>
}

view LikelyOffers(plan: Plan) {
  histogram = chart.histogram(plan)
  tallest = histogram.bars.map(bar => bar.total()).max() else return
  unit = 100.0 / F64(tallest)

  <figure>
    <h3>"The next offer, and what you'd say to it today"</h3>
    <div class="bars" aria-hidden="true">
      for i, bar in histogram.bars key i {
        <div class="bar">
          <div class="accept" style.height="{unit * F64(bar.accept)}%"></div>
          <div class="counter" style.height="{unit * F64(bar.counter)}%"></div>
          <div class="decline" style.height="{unit * F64(bar.decline)}%"></div>
        </div>
      }
    </div>
    <div class="axis" aria-hidden="true">
      <span>"$0"</span>
      <span>{spoken(histogram.top.div(2, :half_up))}</span>
      <span>{spoken(histogram.top)}</span>
    </div>
    <figcaption>
      "Of those {plan.forecast.offers.size} offers, scaled to your listing, you'd "
      <b class="decline">"decline {histogram.bars.sum(bar => bar.decline)}"</b>
      ", "
      <b class="counter">"counter {histogram.bars.sum(bar => bar.counter)}"</b>
      " and "
      <b class="accept">"take {histogram.bars.sum(bar => bar.accept)}"</b>
      "."
    </figcaption>
  </figure>
}

data SaleRow { number: Int, listed_on: Date, listed: Int, days: Int, offers: Int, sold_for: Int }
SaleRow is fields.Fields

fn SaleRow.of(number: Int, sale: MadeUpSale) -> SaleRow {
  MadeUpSale { listed_on, listed, days, bids, sold_for } = sale
  SaleRow { number, listed_on, listed, days, offers: bids.size, sold_for }
}

view SalesTable(similar: List<MadeUpSale>) {
  var query = data_table.Query { page_size: 10 }

  live columns = [
    data_table.column("listed_on", "Listed"),
    data_table.column("listed", "Asked", numeric: true),
    data_table.column("days", "Days to sell", numeric: true),
    data_table.column("offers", "Offers", numeric: true),
    data_table.column("sold_for", "Sold for", numeric: true),
  ]
  live rows = List.filled_by(similar.size, i => SaleRow.of(i, similar[i]))
  live ledger = data_table.table(
    @rows,
    row => "{row.number}",
    @columns,
    @query,
    default_sort: "listed_on",
    on.query: @query = value,
  )

  <details>
    <summary>"See the made-up sales"</summary>
    <data_table.Table table={@ledger} label="Made-up sales" cards={false}>
      view cell(row, field) {
        match field {
          "listed_on" => "{locale.date(row.listed_on, :month_and_day)}"
          "listed" | "sold_for" => "${@ledger.cell_text(row, field)}"
          else => "{@ledger.cell_text(row, field)}"
        }
      }
    </data_table.Table>
    <data_table.Footer table={@ledger}/>
  </details>
}
