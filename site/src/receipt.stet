// Where each cent of a price goes.
import ./costs { Costs }
import ./money { Amount, Usd }

pub data Line { name: Text, amount: Usd }

pub type Receipt { pub readonly title: Text, pub readonly lines: List<Line> }
  // The last line is the sum of the others.
  claim @lines.size == 5
  claim @lines[0].amount + @lines[1].amount + @lines[2].amount + @lines[3].amount
    == @lines[4].amount

pub fn Receipt.of(title: Str, costs: Costs, price: Amount) -> Receipt {
  claim result.title == title and result.itemizes(costs, price)

  lines: List<Line> = [
    Line { name: "Price", amount: price },
    Line { name: "Site's fee", amount: -costs.commission(price) },
    Line { name: "Flat fee", amount: -costs.flat_fee },
    Line { name: "Postage", amount: -costs.postage },
    Line { name: "You keep", amount: costs.proceeds(price) },
  ]

  Receipt { title, lines }
}

// Each cost is beside its own name, and the site's fee is the one that this price pays.
pub spec fn Receipt.itemizes(self, costs: Costs, price: Amount) -> Bool {
  [paid, fee, flat_fee, postage, kept] = @lines else return false

  paid == Line { name: "Price", amount: price }
    and fee.name == "Site's fee"
    and costs.charges(-fee.amount.units, price)
    and flat_fee == Line { name: "Flat fee", amount: -costs.flat_fee }
    and postage == Line { name: "Postage", amount: -costs.postage }
    and kept.name == "You keep"
}
