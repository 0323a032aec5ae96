// Where each cent of a price goes.
import ../advice { Advice }
import ../costs { Costs }
import ../money { Amount, Usd, exact }

pub view Receipts(costs: Costs, offer: Amount, advice: Advice) {
  <div class="receipts">
    <Receipt title="Their offer" costs={costs} price={offer}/>
    if advice is :counter(price) {
      <Receipt title="Your counter" costs={costs} price={price}/>
    }
  </div>
}

view Receipt(title: Str, costs: Costs, price: Amount) {
  <section class="receipt">
    <h3>{title}</h3>
    <dl>
      <Line name="Price" amount={price}/>
      <Line name="Site's fee" amount={-costs.commission(price)}/>
      <Line name="Flat fee" amount={-costs.flat_fee}/>
      <Line name="Postage" amount={-costs.postage}/>
      <Line name="You keep" amount={costs.proceeds(price)}/>
    </dl>
  </section>
}

view Line(name: Str, amount: Usd) {
  <div><dt>{name}</dt><dd>{exact(amount)}</dd></div>
}
