import ./helpers { cheap_coat, coat, rounds_of }
import ./listing { Listing }
import ./sales

// It's the example coat, whose lowest price today is $32.24.
fn plan_for(price: listing.Price = 50, fallback: Amount = 0) -> Plan {
  listed = Listing { ..coat(), price, fallback, days_left: 51 }
  Plan.of(listed, sales.similar_sales(:coat, :good))
}

test "she comes down by as much as they come up, but not below her lowest price" {
  (plan, rounds) = (plan_for(), rounds_of([(20, 40), (24, 36), (22, 36)]))
  expect advise(plan, rounds, 23) == :counter(36)
  expect advise(plan, rounds, 24.99) == :counter(36)
  expect advise(plan, rounds, 25) == :counter(35)
  expect advise(plan, rounds, 32.23) == :counter(33)
  expect advise(plan, rounds, 32.24) == :accept
}

test "rounding up never takes her above an asking price that has cents" {
  (plan, rounds) = (plan_for(), rounds_of([(30, 36.50)]))
  expect advise(plan, rounds, 30.49) == :counter(36.50)
  expect advise(plan, rounds, 30.50) == :counter(36)
}

test "she keeps her word, unless it would lose her money" {
  // $8.61 leaves her nothing, and $8.60 costs her a cent.
  plan = plan_for()
  expect advise(plan, rounds_of([(5, 8.61)]), 8.60) == :counter(8.61)
  expect advise(plan, rounds_of([(5, 8.61)]), 8.61) == :accept
  expect advise(plan, rounds_of([(5, 8.60)]), 8.60) == :decline
  expect advise(plan, rounds_of([(5, 8.60)]), 8.61) == :accept
}

test "with no lowest price, only an offer that leaves her fallback is taken" {
  (plan, rounds) = (plan_for(fallback: 46.25), rounds_of([(30, 37)]))
  expect plan.today().lowest is none
  expect advise(plan, rounds, 59.99) == :decline and advise(plan, rounds, 60) == :accept
}

test "the largest and smallest haggles get advice" {
  rounds = rounds_of([(0.01, 100_000)])
  expect advise(plan_for(price: 100_000), rounds, 0.01) == :counter(100_000)
  expect advise(plan_for(price: 100_000), rounds, 100_000) == :accept
  expect advise(plan_for(price: 0.01), rounds, 0.01) == :decline
}

// $14.99 leaves her all of it, $15 leaves her $12, and $16 leaves her $12.80.
fn free_under_15(fallback: Amount) -> Plan {
  Plan.of(Listing { ..cheap_coat(fee: 0), fallback }, sales.similar_sales(:coat, :good))
}

test "a later counter passes over a dip that's worse than waiting, and doesn't stay in it" {
  plan = free_under_15(11)
  expect 12 < plan.today().waiting < 12.80
  expect advise(plan, rounds_of([(9, 17)]), 11) == :counter(16)
  expect advise(plan, rounds_of([(9, 17)]), 12) == :counter(14)
  expect advise(plan, rounds_of([(9, 15)]), 9) == :counter(14.99)
}

test "her word holds under a dip that goes below her fallback" {
  (plan, rounds) = (free_under_15(12.80), rounds_of([(9, 13)]))
  expect plan.today().waiting > 13
  expect advise(plan, rounds, 10) == :counter(13) and advise(plan, rounds, 13) == :accept
  expect advise(plan, rounds, each(15, 16)) == :accept_at(14.99)
  expect zones(plan, rounds) == Zones { counter_from: 0, accept_from: 13 }
}
