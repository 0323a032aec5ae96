// Her lowest price as it falls toward the deadline, against the offer in hand.
import locale
import ../chart { Scale }
import ../money { Amount, exact, spoken }
import ../plan { Day, Plan }

pub view PriceChart(plan: Plan, offer: Amount?) {
  listed = plan.listing.price
  scale = Scale { days: plan.listing.days_left, top: max(listed, offer else listed) }
  line = scale.line(plan.days)
  off_seasons = chart.off_seasons(plan)

  <figure>
    <svg
      class="price-chart"
      role="img"
      aria-label="Your lowest price until the deadline, as in the table below"
    >
      for (first, last) in off_seasons key first {
        <rect
          class="off-season"
          x="{scale.x(first)}%"
          width="{scale.x(last - first)}%"
          height="100%"
        />
      }
      // Only this part is stretched, so that the dots and the labels keep their shapes.
      <svg viewBox="0 0 100 100" preserveAspectRatio="none">
        <polygon class="too-low" points="0,100 {line} 100,100"/>
        <polyline class="lowest" points={line}/>
      </svg>
      <line class="axis" x2="100%" y1="100%" y2="100%"/>
      <line class="listed" x2="100%" y1="{scale.y(listed)}%" y2="{scale.y(listed)}%"/>
      if offer is some(offered) {
        <line class="offered" x2="100%" y1="{scale.y(offered)}%" y2="{scale.y(offered)}%"/>
      }
      for day in chart.dotted_weeks(plan) key day.days_ahead {
        lowest = day.lowest else continue
        <circle cx="{scale.x(day.days_ahead)}%" cy="{scale.y(lowest)}%" r="3.5"/>
      }
      for day in chart.labeled_weeks(plan) key day.days_ahead { <Labels scale={scale} day={day}/> }
    </svg>
    <figcaption>
      <span class="lowest">"Your lowest price"</span>
      if offer is some(offered) {
        <span class="offered">"Their offer, {spoken(offered)}"</span>
      }
      <span class="listed">"Listed at {spoken(listed)}"</span>
      if not off_seasons.is_empty() { <span class="off-season">"Out of season"</span> }
    </figcaption>
  </figure>
}

view Labels(scale: Scale, day: Day) {
  lowest = day.lowest else return
  x = scale.x(day.days_ahead)

  <text class="price" x="{x}%" y="{scale.y(lowest)}%" dy="-12">{exact(lowest)}</text>
  <text class="date" x="{x}%" y="100%" dy="20">{locale.date(day.date, :month_and_day)}</text>
}
