// The haggle with the buyer in hand.
import ../desk
import ../money { spoken }
import ../rounds { Rounds }

pub view Haggle() {
  if desk.item.rounds.all.is_empty() { return }

  <section class="panel haggle">
    <header class="row">
      <h2>"This buyer"</h2>
      <button class="end" on.click={take_back()}>"Take back"</button>
    </header>
    <RoundList rounds={desk.item.rounds}/>
  </section>
}

view RoundList(rounds: Rounds) {
  <ol class="rounds" aria-label="Rounds">
    for i, round in rounds.all key i {
      <li>
        "They offered "
        <b>{spoken(round.offer)}</b>
        ", and you countered at "
        <b>{spoken(round.counter)}</b>
        "."
      </li>
    }
  </ol>
}

fn take_back() {
  _ = desk.make(:take_back)

  // The button goes with the last round.
  if desk.item.rounds.all.is_empty() { Window.focus("offer") }
}
