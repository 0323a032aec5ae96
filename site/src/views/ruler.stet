// A tape measure from nothing to the listed price, colored by the advice for each offer. Dragging
// along it tries other offers, and leaves the buyer's as it is.
import ../answers { Answers }
import ../bargaining { Zones }
import ../chart
import ../listing { Price }
import ../money { Usd, exact, spoken }
import ../plan { Plan }
import ../trial { Trial }

pub view Ruler(answers: Answers, plan: Plan) {
  // Her answers and her reply's tone are only changed by saving them, so the ruler changes neither.
  claim never uses Storage

  var tried: Price? = none

  // A slider moves as soon as it's touched, so the pin is put back if the finger was scrolling.
  var tried_before_touch: Price? = none

  task end_when_an_answer_changes {
    restart on answers

    end_trial()
  }

  fn end_trial() {
    @tried = none
    @tried_before_touch = none
  }

  offer = answers.offered()
  listed = plan.listing.price
  Zones { counter_from, accept_from } = bargaining.zones(plan, answers.rounds) else return
  shown = min(@tried else offer else 0, listed)

  <div class="ruler">
    <div class="tape">
      if counter_from > 0 {
        <div class="zone decline" style.width="{chart.share(counter_from, listed)}%"></div>
      }
      <div
        class="zone counter"
        style.width="{chart.share(accept_from - counter_from, listed)}%"
      ></div>
      <div class="zone accept" style.width="{chart.share(listed - accept_from, listed)}%"></div>
      // The slider moves by whole dollars, so it's unseen, and the pin marks the offer to the cent.
      <input
        type="range"
        id="ruler"
        aria-label="Try another offer"
        min="0"
        max={listed.to_int(:ceiling)}
        value={shown.to_int(:ceiling)}
        on.input={@tried = min(Usd(max(value, 1)), listed)}
        on.pointerdown={@tried_before_touch = @tried}
        on.pointercancel={@tried = @tried_before_touch}
      />
      <div class="pin" style.left="{chart.share(shown, listed)}%"></div>
      if @tried is not none and offer is some(offered) {
        along = chart.share(min(offered, listed), listed)
        <div class="real-offer" style.left="{along}%">
          <small style.translate="{-along}%">"Their offer, {spoken(offered)}"</small>
        </div>
      }
    </div>
    <p class="labels">
      if counter_from > 0 {
        <span class="decline">"Decline under {exact(counter_from)}"</span>
      }
      if counter_from < accept_from {
        <span class="counter">
          if counter_from > 0 { "Counter in between" } else { "Counter under {exact(accept_from)}" }
        </span>
      }
      <span class="accept">"Take {exact(accept_from)} or more"</span>
    </p>
    <div class="trial" class.running={@tried is not none}>
      // This is here while it's empty too, or a screen reader would miss the first trial.
      <div role="status">
        if @tried is some(price) { <TrialLine trial={Trial.of(plan, answers.rounds, price)}/> }
      </div>
      if @tried is not none {
        <button
          class="small"
          on.click={
            end_trial()
            Window.focus("ruler")
          }
        >
          "End trial"
        </button>
      }
    </div>
  </div>
}

view TrialLine(trial: Trial) {
  <p>
    <b>"Trial:"</b>
    " at {spoken(trial.price)} you'd keep "
    <b>{exact(trial.proceeds)}</b>
    ", and be told "
    <strong class={chart.color_class(trial.advice)}>"“{trial.headline}”"</strong>
    "."
  </p>
}
