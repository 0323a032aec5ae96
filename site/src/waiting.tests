import random

test "three days, worked by hand" {
  // The last day's offer brings half of $20. The day before, only $30 beats that $10, by $20, one
  // time in four. And the day before that, it beats $15 by $15.
  expect worth_by_day([10, 30], [5000, 5000, 5000], 0) == [18.75, 15, 10, 0]
}

test "offers that would lose money, or lose to the fallback, add nothing" {
  expect worth_by_day([-5, 8], [certain, certain], 8) == [8, 8, 8]
  expect worth_by_day([], [certain], 3) == [3, 3]
}

test "many quiet days add up, though each is worth less than a cent" {
  // This is $20 times 1 - 0.9999^366.
  expect worth_by_day([20], List.filled(366, Chance(1)), 0)[0] == 0.72
}

test "it agrees with a plain model" (takes: List<Amount>, chances: List<Chance>, fallback: Amount) {
  worths = worth_by_day(takes.map(kept => Usd(kept)), chances, fallback)
  for day, worth in worths {
    expect (F64(worth) - plain_worth(takes, chances[day..], F64(fallback))).abs() < 0.01
  }
}

fn plain_worth(takes: [Amount], chances: [Chance], fallback: F64) -> F64 {
  if chances.is_empty() or takes.is_empty() { return fallback }
  later = plain_worth(takes, chances[1..], fallback)
  with_offer = takes.sum(kept => max(F64(kept), later)) / F64(takes.size)
  chance = F64(chances[0]) / 10_000.0
  chance * with_offer + (1.0 - chance) * later
}

const some_takes: List<Usd> = [4, 9, 12, 15, 19, 24, 36]

test "sellers who follow it clear what it says, and no fixed price does as well" {
  chances = List.filled(20, Chance(1500))
  worths = worth_by_day(some_takes, chances, 2)
  cleared = mean_cleared(chances, worths)
  expect (cleared - F64(worths[0])).abs() < 0.3
  for fixed in some_takes {
    expect mean_cleared(chances, List.filled(21, fixed)) < cleared
  }
}

// Plays out many sellers, who each take the first offer that reaches that day's bar.
fn mean_cleared(chances: [Chance], bars: [Usd]) -> F64 {
  var total: Usd = 0
  for seller in 0..20_000 {
    var rng = random.stream(1, seller)
    var cleared: Usd = 2
    for i, chance in chances {
      kept = some_takes[rng.below(some_takes.size)]
      if rng.below(certain) < chance and kept >= bars[i + 1] {
        cleared = kept
        break
      }
    }

    total += cleared
  }

  F64(total) / 20_000.0
}
