// $40 leaves her $31, which is just what waiting is worth.
fn position() -> Position {
  Position {
    listed: 50,
    costs: Costs { fee_rate: 10, postage: 5 },
    waiting: 31,
    haggling: Haggling { stretches: [100, 120, 120, 125], reach: 125 },
  }
}

test "the advice changes at the exact cent" {
  expect position().advise(31.99) == :decline
  expect position().advise(32) == :counter(40)
  expect position().advise(39.99) is :counter(_)
  expect position().advise(40) == :accept
}

test "a counter weighs what it gains against who would agree" {
  // Three in four would pay $45, which gains $4.50. One would pay $47, which gains $6.30.
  expect position().advise(38) == :counter(45)
}

test "a counter doesn't chase the rare buyer who'd come up further" {
  haggling = Haggling { stretches: [100, 125, 150], reach: 125 }
  expect Position { ..position(), haggling }.advise(32) == :counter(40)
}

test "a counter stops at the listed price" {
  expect Position { ..position(), listed: 41.50 }.advise(39) == :counter(41.50)
}

test "the full price is declined if it would lose her money" {
  cheap = Position { ..position(), listed: 5, waiting: 0 }
  expect cheap.advise(4) == :decline and cheap.advise(5) == :decline
  expect cheap.advise(6) == :accept
}
