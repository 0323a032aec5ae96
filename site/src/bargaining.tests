import ./helpers { cheap_coat, coat, plan_for, rounds_of }
import ./listing { Listing }

test "she comes down by as much as they come up, but not below her lowest price" {
  (plan, rounds) = (plan_for(coat()), rounds_of([(20, 40), (24, 36), (22, 36)]))
  expect advise(plan, rounds, 23) == :counter(36)
  expect advise(plan, rounds, 24.99) == :counter(36)
  expect advise(plan, rounds, 25) == :counter(35)
  expect advise(plan, rounds, 32.23) == :counter(33)
  expect advise(plan, rounds, 32.24) == :accept
}

test "rounding up never takes her above an asking price that has cents" {
  (plan, rounds) = (plan_for(coat()), rounds_of([(30, 36.50)]))
  expect advise(plan, rounds, 30.49) == :counter(36.50)
  expect advise(plan, rounds, 30.50) == :counter(36)
}

test "she keeps her word, unless it would lose her money" {
  // $8.61 leaves her nothing, and $8.60 costs her a cent.
  plan = plan_for(coat())
  expect advise(plan, rounds_of([(5, 8.61)]), 8.60) == :counter(8.61)
  expect advise(plan, rounds_of([(5, 8.61)]), 8.61) == :accept
  expect advise(plan, rounds_of([(5, 8.60)]), 8.60) == :decline
  expect advise(plan, rounds_of([(5, 8.60)]), 8.61) == :accept
}

test "with no lowest price, only an offer that leaves her fallback is taken" {
  (plan, rounds) = (plan_for(Listing { ..coat(), fallback: 46.25 }), rounds_of([(30, 37)]))
  expect plan.today().lowest is none
  expect advise(plan, rounds, 59.99) == :decline and advise(plan, rounds, 60) == :accept
}

test "the largest and smallest haggles get advice" {
  rounds = rounds_of([(0.01, 100_000)])
  largest = plan_for(Listing { ..coat(), price: 100_000 })
  smallest = plan_for(Listing { ..coat(), price: 0.01 })
  expect advise(largest, rounds, 0.01) == :counter(100_000)
  expect advise(largest, rounds, 100_000) == :accept
  expect advise(smallest, rounds, 0.01) == :decline
}

// In these two, $14.99 leaves her all of it, $15 leaves her $12, and $16 leaves her $12.80.
test "a later counter passes over a dip that's worse than waiting, and doesn't stay in it" {
  plan = plan_for(Listing { ..cheap_coat(fee: 0), fallback: 11 })
  expect 12 < plan.today().waiting < 12.80
  expect advise(plan, rounds_of([(9, 17)]), 11) == :counter(16)
  expect advise(plan, rounds_of([(9, 17)]), 12) == :counter(14)
  expect advise(plan, rounds_of([(9, 15)]), 9) == :counter(14.99)
}

test "her word holds under a dip that goes below her fallback" {
  plan = plan_for(Listing { ..cheap_coat(fee: 0), fallback: 12.80 })
  rounds = rounds_of([(9, 13)])
  expect plan.today().waiting > 13
  expect advise(plan, rounds, 10) == :counter(13) and advise(plan, rounds, 13) == :accept
  expect advise(plan, rounds, each(15, 16)) == :accept_at(14.99)
  expect zones(plan, rounds) == Zones { counter_from: 0, accept_from: 13 }
}
