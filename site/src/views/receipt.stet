// Where each cent of a price goes.
import ../money { exact }
import ../receipt { Receipt }

pub view Receipts(receipts: List<Receipt>) {
  <div class="receipts">
    for receipt in receipts key receipt.title {
      <section class="receipt">
        <h3>{receipt.title}</h3>
        <dl>
          for line in receipt.lines key line.name {
            <div><dt>{line.name}</dt><dd>{exact(line.amount)}</dd></div>
          }
        </dl>
      </section>
    }
  </div>
}
