// What a sold item shows in place of advice.
import locale
import ../desk
import ../money { spoken }
import ../sale { Sale }
import ./haggle { RoundList }

pub view SaleSummary(sale: Sale) {
  <section class="panel sale">
    <hgroup>
      <h2 id="sale" tabindex="-1">"Sold for {spoken(sale.price)}"</h2>
      <p>"on {locale.date(sale.day, :long)}"</p>
    </hgroup>
    if not desk.item.rounds.all.is_empty() { <RoundList rounds={desk.item.rounds}/> }
    <div class="row"><button on.click={put_back_on_sale(sale)}>"Back on sale"</button></div>
  </section>
}

fn put_back_on_sale(sale: Sale) {
  desk.put_back_on_sale(sale)
  Window.focus("offer")
}
