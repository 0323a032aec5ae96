// A tape measure from nothing to the listed price, colored by the advice for each offer. Dragging
// along it tries other offers.
import ../chart
import ../desk
import ../money { Amount, Usd, exact }
import ../plan { Plan }

pub view Ruler(plan: Plan, offer: Amount?) {
  // Her answers and her reply's tone are only changed by saving them, so the ruler changes neither.
  claim never uses Storage

  // A slider moves as soon as it's touched, so the offer is put back if the finger was scrolling.
  var typed_before_touch = ""

  listed = plan.listing.price
  accept_from = plan.today().lowest else return
  counter_from = plan.lowest_to_counter() else return
  shown = min(offer else 0, listed)

  <div class="ruler">
    <div class="tape">
      <div class="zone decline" style.width="{chart.share(counter_from, listed)}%"></div>
      <div
        class="zone counter"
        style.width="{chart.share(accept_from - counter_from, listed)}%"
      ></div>
      <div class="zone accept" style.width="{chart.share(listed - accept_from, listed)}%"></div>
      // The slider moves by whole dollars, so it's unseen, and the pin marks the offer to the cent.
      <input
        type="range"
        aria-label="Try another offer"
        min="0"
        max={listed.to_int(:ceiling)}
        value={shown.to_int(:ceiling)}
        on.input={desk.enter(:offer, money.plain(min(Usd(max(value, 1)), listed)))}
        on.pointerdown={@typed_before_touch = desk.item.offer}
        on.pointercancel={desk.enter(:offer, @typed_before_touch)}
      />
      <div class="pin" style.left="{chart.share(shown, listed)}%"></div>
    </div>
    <p>
      if counter_from > 0 {
        <span class="decline">"Decline under {exact(counter_from)}"</span>
      }
      if counter_from < accept_from { <span class="counter">"Counter in between"</span> }
      <span class="accept">"Take {exact(accept_from)} or more"</span>
    </p>
  </div>
}
