// Where she records the counter that she sent, which needn't be the one that was advised.
import ../desk
import ../listing { Price }
import ../money { spoken }
import ../report { Report }
import ../typed

pub view CounterForm(report: Report, listed: Price) {
  // The field follows the advice until she types in it.
  var own_text: Text? = none
  var was_refused = false

  live advised = if report.advice() is :counter(price) { money.plain(price) } else { "" }
  live text = @own_text else @advised
  live complaint = if @was_refused { complaint_about(@text, report.offer, listed) } else { none }

  fn record() {
    if typed.amount(@text) is some(counter) and desk.make(:record_counter(counter)) {
      Window.focus("offer")
    } else {
      @was_refused = true
      Window.focus("counter")
    }
  }

  <form on.submit={record()}>
    <label for="counter">"I countered at"</label>
    <div class="input">
      <span aria-hidden="true">"$"</span>
      <input
        id="counter"
        inputmode="decimal"
        autocomplete="off"
        aria-invalid={@complaint is not none}
        aria-describedby="about-counter"
        value={@text}
        on.input={(@own_text, @was_refused) = (value, false)}
      />
    </div>
    <button>"Record counter"</button>
    <small id="about-counter" class.wrong={@complaint is not none} aria-live="polite">
      {@complaint else ""}
    </small>
  </form>
}

fn complaint_about(text: Str, offer: Price, listed: Price) -> Text? {
  counter = typed.amount(text) else return "Enter the price that you asked for, such as 37."
  match try desk.item.rounds.refusal(offer, counter, listed) {
    :not_above_the_offer => "A counter has to be above their offer of {spoken(offer)}."
    :above_her_asking_price => {
      asking = desk.item.rounds.asking_price(listed)
      "A counter can't be above your asking price of {spoken(asking)}."
    }
  }
}
