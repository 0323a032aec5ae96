// Where each cent of a price goes.
import ./costs { Costs }
import ./money { Amount, Usd }

pub data Line { name: Text, amount: Usd }

// Its lines are drawn just as they are here.
pub type Receipt { pub readonly title: Text, pub readonly lines: List<Line> }
  // It begins with the price, and ends with what she keeps, which is the sum of the other lines.
  claim @lines is [price, fee, flat_fee, postage, kept]
    and price.name == "Price"
    and kept.name == "You keep"
    and kept.amount == price.amount + fee.amount + flat_fee.amount + postage.amount

// Claims read a receipt by these two, so that they're about the very lines that are drawn.
pub spec fn Receipt.price(self) -> Usd { @lines[0].amount }

pub spec fn Receipt.kept(self) -> Usd { @lines[@lines.size - 1].amount }

pub fn Receipt.of(title: Str, costs: Costs, price: Amount) -> Receipt {
  claim result.title == title and result.itemizes(costs, price)

  lines: List<Line> = [
    Line { name: "Price", amount: price },
    Line { name: "Site's fee", amount: -costs.commission(price) },
    Line { name: "Flat fee", amount: -costs.flat_fee },
    Line { name: "Postage", amount: -costs.postage },
    Line { name: "You keep", amount: costs.proceeds(price) },
  ]

  Receipt { title, lines }
}

// Each cost is beside its own name, and the site's fee is the one that this price pays.
pub spec fn Receipt.itemizes(self, costs: Costs, price: Amount) -> Bool {
  [paid, fee, flat_fee, postage, kept] = @lines else return false

  paid == Line { name: "Price", amount: price }
    and fee.name == "Site's fee"
    and costs.charges(-fee.amount.units, price)
    and flat_fee == Line { name: "Flat fee", amount: -costs.flat_fee }
    and postage == Line { name: "Postage", amount: -costs.postage }
    and kept.name == "You keep"
}
