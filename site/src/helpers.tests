import time { Date }
import ./costs { Costs, SmallSale }
import ./listing { Listing, Price }
import ./money { Amount }
import ./plan { Plan }
import ./rounds { Rounds }
import ./made_up_sales

pub fn date(text: Str) -> Date { Date.parse(text) else panic("that isn't a date") }

pub fn is_near(a: F64, b: F64) -> Bool { (a - b).abs() < 1e-9 }

// The page's example coat on January 8, 2027. Its lowest price that day is $32.24.
pub fn coat() -> Listing {
  Listing {
    kind: :coat,
    condition: :good,
    price: 50,
    days_listed: 12,
    earlier_offers: [28],
    costs: Costs { fee_rate: 10, flat_fee: 0.30, postage: 7.45 },
    today: date("2027-01-08"),
    days_left: 51,
    fallback: 0,
  }
}

// The same coat on a site that takes 20%, or `fee` on a price under $15.
pub fn cheap_coat(fee: Amount = 2.95) -> Listing {
  costs = Costs { fee_rate: 20, small_sale: SmallSale { fee, under: 15 } }
  Listing { ..coat(), price: 18, earlier_offers: [], costs }
}

pub fn plan_for(listing: Listing) -> Plan {
  Plan.of(listing, made_up_sales.similar_to(listing.kind, listing.condition))
}

// Each pair is an offer and her counter to it.
pub fn rounds_of(pairs: [(Price, Price)]) -> Rounds {
  var made = Rounds()
  for (offer, counter) in pairs { expect made.record(offer, counter, 100_000) }
  made
}
