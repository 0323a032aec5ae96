// Made-up sales of similar clothes. They come from fixed seeds, so everyone sees the same ones.
// The rest of the page learns about buyers only from these records, as it would from real ones.
import random { Rng }
import time { Date }
import ./clothes { Condition, Kind, after }

// What a buyer offered first, and how far they'd go when countered. Both are whole dollars.
pub data Bid { opening: Int, top: Int }

// The last bid is the one that bought it, at its top price.
pub data MadeUpSale { listed: Int, listed_on: Date, days: Int, bids: List<Bid>, sold_for: Int }

const sales_of_each_sort = 60
const first_listing_day = Date { year: 2025, month: 1, day: 1 }

// Each sale has the same luck in every condition, so that only the wear makes a difference.
pub fn similar_to(kind: Kind, condition: Condition) -> List<MadeUpSale> {
  List.filled_by(sales_of_each_sort, number => {
    var rng = random.stream(Int(kind), number)
    make_sale(edit rng, kind, condition)
  })
}

table usual_price(kind: Kind) -> Int {
  :coat              => 60
  :boots or :bag     => 50
  :dress             => 40
  :sweater or :jeans => 35
  :shirt or :shorts  => 25
}

// This is for a new listing in a usual month.
table days_between_offers(kind: Kind) -> F64 {
  :jeans or :bag     => 9.0
  :coat or :dress    => 11.0
  :boots or :sweater => 13.0
  :shirt or :shorts  => 15.0
}

// A typical first offer, as a share of the listed price.
table usual_opening(condition: Condition) -> F64 {
  :unworn   => 0.78
  :like_new => 0.73
  :good     => 0.67
  :worn     => 0.56
}

fn make_sale(edit rng: Rng, kind: Kind, condition: Condition) -> MadeUpSale {
  listed = usual_price(kind) * rng.between(60, 150) / 100
  listed_on = after(first_listing_day, rng.below(365))
  var bids = List<Bid>(), days = 0
  loop {
    attention = kind.attention(after(listed_on, days), days)
    days += 1
    if not rng.chance(attention / days_between_offers(kind)) { continue }

    keenness = (1.0 + 0.22 * rng.normal()).clamp(0.5, 1.8)
    stretch = if rng.chance(0.3) { 1.0 } else { 1.05 + 0.4 * rng.float() }
    opening = F64(listed) * usual_opening(condition) * keenness
    bid = Bid { opening: dollars(opening, listed), top: dollars(opening * stretch, listed) }
    bids.push(bid)
    if keenness * stretch >= pickiness(days) {
      return MadeUpSale { listed, listed_on, days, bids, sold_for: bid.top }
    }
  }
}

// How keen a buyer a made-up seller holds out for. She gives way as the days pass.
fn pickiness(days: Int) -> F64 { 1.35 - F64(days) / 200.0 }

fn dollars(amount: F64, listed: Int) -> Int { amount.round().to_int_clamped(1, listed) }
