import ./helpers { rounds_of }

test "her asking price is the lower of her last counter and the listed price" {
  expect Rounds().asking_price(50) == 50
  expect rounds_of([(20, 40), (24, 36)]).asking_price(50) == 36
  expect rounds_of([(20, 40), (24, 36)]).asking_price(35.50) == 35.50
}

test "the buyer's best offer needn't be their first or their last" {
  expect Rounds().best_offer() is none
  expect rounds_of([(20, 40), (24, 36), (22, 36)]).best_offer() == some(24)
}

test "a counter is refused at the exact cent" {
  var rounds = rounds_of([(30, 37)])
  expect not rounds.record(32, 32, 50) and not rounds.record(32, 37.01, 50)
  expect not rounds.record(32, 36.01, 36)
  expect rounds.record(32, 37, 50) and rounds.record(32, 32.01, 50)
  expect rounds == rounds_of([(30, 37), (32, 37), (32, 32.01)])
}
