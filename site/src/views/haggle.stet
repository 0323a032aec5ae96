// The haggle with the buyer in hand.
import widgets/toasts
import ../desk
import ../listing { Price }
import ../money { spoken }
import ../rounds { Rounds }

pub view Haggle() {
  first_offer = desk.item.first_offer() else return
  has_rounds = not desk.item.rounds.all.is_empty()
  can_walk_away = has_rounds or desk.report is not none
  sale = desk.item.sale_in_hand(desk.today)

  if not can_walk_away and sale is none { return }

  <section class="panel haggle">
    <header class="row">
      <h2>"This buyer"</h2>
      if has_rounds {
        <button class="end" on.click={take_back()}>"Take back"</button>
      }
    </header>
    if has_rounds { <RoundList rounds={desk.item.rounds}/> }
    <div class="row">
      if sale?.price is some(price) {
        <button on.click={sell(price)}>"Sold for {spoken(price)}"</button>
      }

      if can_walk_away {
        <button on.click={walk_away(first_offer)}>"They walked away"</button>
      }
    </div>
  </section>
}

pub view RoundList(rounds: Rounds) {
  <ol class="rounds" aria-label="Rounds">
    for i, round in rounds.all key i {
      <li>
        "They offered "
        <b>{spoken(round.offer)}</b>
        ", and you asked "
        <b>{spoken(round.counter)}</b>
        "."
      </li>
    }
  </ol>
}

fn take_back() {
  _ = desk.make(:take_back)

  // The button goes with the last round.
  if desk.item.rounds.all.is_empty() { Window.focus("offer") }
}

fn sell(price: Price) {
  if desk.make(:sell(price)) { Window.focus("sale") }
}

fn walk_away(first_offer: Price) {
  if desk.make(:walk_away) {
    toasts.show("Added {spoken(first_offer)} to your earlier offers.")
  }

  Window.focus("offer")
}
