const usual = Costs { fee_rate: 12.9, flat_fee: 0.30, postage: 7.45 }

test "fees and postage come off the price" {
  expect usual.commission(30) == 3.87
  expect usual.proceeds(30) == 18.38
  expect Costs {}.proceeds(30) == 30
}

test "the fee goes to the nearest cent, and half a cent goes to the site" {
  tenth = Costs { fee_rate: 10 }
  expect tenth.commission(20.04) == 2.00
  expect tenth.commission(20.05) == 2.01
  expect tenth.commission(20.25) == 2.03
}

test "a cheap sale can cost her money" { expect usual.proceeds(5) == -3.40 }

test "the lowest price is found to the cent" {
  expect usual.lowest_price(18.38, 50) == some(30)
  expect usual.lowest_price(0, 50) == some(8.90)
  expect usual.lowest_price(35.80, 50) == some(50)
  expect usual.lowest_price(35.81, 50) is none
}

test "no price is enough if the site takes it all" {
  expect Costs { fee_rate: 100 }.lowest_price(0.01, 100_000) is none
}

test "the fee agrees with the library's decimal arithmetic" (costs: Costs, price: Amount) {
  expected = match costs.small_sale {
    some(small) if price < small.under => some(Usd(small.fee))
    else => price.mul_div(costs.fee_rate.units, 10_000, :half_up)
  }

  expect expected == some(costs.commission(price))
}

const cheap = Costs { fee_rate: 20, small_sale: SmallSale { fee: 2.95, under: 15 } }

test "a small sale pays the set fee in place of the percentage" {
  expect cheap.commission(12) == 2.95 and cheap.proceeds(12) == 9.05
  expect cheap.commission(14.99) == 2.95 and cheap.proceeds(14.99) == 12.04
  expect cheap.commission(15) == 3 and cheap.proceeds(15) == 12
  expect cheap.commission(18) == 3.60 and cheap.proceeds(18) == 14.40
}

test "the small-sale fee is charged in full, and so are the other costs" {
  expect cheap.proceeds(2) == -0.95
  expect Costs { ..usual, small_sale: cheap.small_sale }.proceeds(12) == 1.30
  expect Costs { ..usual, small_sale: SmallSale { fee: 0, under: 15 } }.proceeds(12) == 4.25
}

test "the lowest price is found on either side of the dip, and from a floor" {
  expect cheap.lowest_price(12.04, each(14.99, 15, 30)) == some(14.99)
  expect cheap.lowest_price(12.04, 30, floor: 15) == some(15.05)
  expect cheap.lowest_price(12.05, 30) == some(15.06)
  expect cheap.lowest_price(12.05, 15) is none
  expect cheap.lowest_price(0, 14.99, floor: 15) is none
}
