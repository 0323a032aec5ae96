import ./costs { SmallSale }

// $40 leaves her $31, which is just what waiting is worth.
fn position() -> Position {
  Position {
    listed: 50,
    costs: Costs { fee_rate: 10, postage: 5 },
    waiting: 31,
    buyers: Buyers { stretches: [100, 120, 120, 125], reach: 125 },
  }
}

test "the advice changes at the exact cent" {
  expect position().advise(31.99) == :decline
  expect position().advise(32) == :counter(40)
  expect position().advise(39.99) is :counter(_)
  expect position().advise(40) == :accept
}

test "a counter weighs what it gains against who would agree" {
  // Three in four would pay $45, which gains $4.50. One would pay $47, which gains $6.30.
  expect position().advise(38) == :counter(45)
}

test "a counter doesn't chase the rare buyer who'd come up further" {
  buyers = Buyers { stretches: [100, 125, 150], reach: 125 }
  expect Position { ..position(), buyers }.advise(32) == :counter(40)
}

test "a counter stops at the listed price" {
  expect Position { ..position(), listed: 41.50 }.advise(39) == :counter(41.50)
}

test "the full price is declined if it would lose her money" {
  cheap = Position { ..position(), listed: 5, waiting: 0 }
  expect cheap.advise(4) == :decline and cheap.advise(5) == :decline
  expect cheap.advise(6) == :accept
}

test "a counter is in whole dollars even where that gains her nothing" {
  // The fee is $4.51 on $34.99 and $4.52 on $35, so both leave her $30.48.
  tied = Position { ..position(), costs: Costs { fee_rate: 12.9 }, waiting: 30.48 }
  expect tied.lowest_price() == some(34.99)
  expect tied.advise(28) == :counter(35)
}

test "the listed price is asked for, cents and all, if it gains the most" {
  // The keenest buyer would stop at $41.75, so as many would pay $41.50 as $41.
  expect Position { ..position(), listed: 41.50 }.advise(33.40) == :counter(41.50)
}

test "with no round price within reach, the counter is her lowest price" {
  expect Position { ..position(), waiting: 31.18 }.advise(32.50) == :counter(40.20)
}

// $14.99 leaves her all of it, $15 leaves her $12, and $16 leaves her $12.80.
fn free_under_15(waiting: Amount) -> Position {
  costs = Costs { fee_rate: 20, small_sale: SmallSale { fee: 0, under: 15 } }
  Position { listed: 18, costs, waiting, buyers: Buyers { stretches: [150], reach: 150 } }
}

test "a counter stays under the small-sale limit if that leaves her more" {
  expect free_under_15(11.50).advise(11) == :counter(14)
  expect free_under_15(12.50).advise(11) == :counter(14)
  expect free_under_15(12.50).advise(12) == :counter(18)
}

test "a counter isn't rounded up into the dip" {
  expect free_under_15(14.40).advise(11) == :counter(14.40)
  expect free_under_15(14.40).advise(12) == :counter(18)
  expect free_under_15(14.41).advise(12) == :counter(14.41)
}
