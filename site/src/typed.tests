test "amounts are read as people type them" {
  expect amount(each("30", " $30 ", "30.", "30.0", "$ 30.00", "030")) == some(30)
  expect amount(".5") == some(0.50)
  expect amount("1,200.05") == some(1200.05)
  expect amount("100,000") == some(100_000)
}

test "what isn't an exact amount is refused" {
  expect amount(each("", "$", ".", "-5", "+5", "1e3", "ten", "3 0", "1.2.3", "9.999", "1.é"))
    is none
  expect amount(each("29,50", "1,20", ",300", "100000.01", "99999999999999999999")) is none
}

test "every amount that the page writes reads back" (written: Amount) {
  expect amount(money.exact(written)) == some(written)
  expect amount(money.spoken(written)) == some(written)
}

test "a rate is from 0 to 100" {
  expect rate(each("12.9", "12.90 %")) == some(12.9)
  expect rate(each("100.01", "-1", "$5")) is none
}
