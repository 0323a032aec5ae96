test "every made-up sale could have happened" {
  sales = similar_to(each(Kind.all), each(Condition.all))
  expect sales.size == 60
  for sale in sales {
    expect sale.bids.last()?.top == sale.sold_for
    expect sale.bids.all(bid => 1 <= bid.opening <= bid.top <= sale.listed)
    expect sale.bids.size <= sale.days <= 730
  }
}

test "clothes in better condition sell for more" {
  kind = each(Kind.all)
  takings = Condition.all.map(condition => similar_to(kind, condition).sum(sale => sale.sold_for))
  for i in 1..takings.size { expect takings[i - 1] > takings[i] }
}

test "coats sell faster when they're listed in the fall than in the spring" {
  sales = similar_to(:coat, :good)
  expect mean_days(sales, 9, 11) * 2 < mean_days(sales, 3, 5)
}

fn mean_days(sales: [MadeUpSale], first_month: Int, last_month: Int) -> Int {
  chosen = sales.filter(sale => first_month <= sale.listed_on.month <= last_month)
  chosen.sum(sale => sale.days) / chosen.size
}
