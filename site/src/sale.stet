// The sale of one of her items.
import json { Json }
import time { Date }
import ./costs { Costs }
import ./listing { Price }
import ./receipt { Receipt }

// It has its own copy of the costs, so its receipt rests on none of her answers, nor on the date.
pub data Sale { day: Date, price: Price, costs: Costs }
pub Sale is Json

pub fn Sale.receipt(self) -> Receipt {
  claim result.itemizes(@costs, @price)

  Receipt.of("Your sale", @costs, @price)
}
