// The offer and the advice on it, drawn as a price tag.
import icons { Icon }
import locale
import ../chart
import ../desk
import ../money { Amount, exact, spoken }
import ../plan { Plan }
import ../wording
import ./dates { day_in_words }
import ./field { MoneyField }
import ./ruler { Ruler }

pub view Verdict() {
  <section id="advice" class="panel" aria-label="The advice">
    <div class="tag {chart.color_class(desk.report?.advice())}">
      <div class="offer">
        <MoneyField
          question={:offer}
          hint={desk.current_plan.map(plan => "Listed at {spoken(plan.listing.price)}") else ""}
        />
      </div>
      <div class="answer" role="status"><Answer/></div>
    </div>
    if desk.current_plan is some(plan) {
      <Ruler answers={desk.item} plan={plan}/>
      <Figures plan={plan} offer={desk.offer}/>
    }
  </section>
}

// On a narrow screen the tag is out of sight while she answers the questions, so this stands in.
pub view AdviceLink() {
  if desk.current_plan is none { return }

  <button
    class="advice-link {chart.color_class(desk.report?.advice())}"
    on.click={Window.scroll_to("advice")}
  >
    {desk.report?.headline else desk.item.awaiting().map(wording.awaiting) else "Enter an offer"}
    <Icon name={icons.arrow_up}/>
  </button>
}

view Answer() {
  match (desk.current_plan, desk.report) {
    (_, some(report)) => {
      <h2>{report.headline}</h2>
      <p>{report.reason}</p>
    }
    (some(_), none) if desk.item.awaiting() is some(price) => {
      <h2>{wording.awaiting(price)}</h2>
      <p>"If they make another offer, enter it to see what to do."</p>
    }
    (some(_), none) => {
      <h2>"Got an offer?"</h2>
      <p>"Enter it to see what to do. Your lowest price for each week is ready below."</p>
    }
    (none, none) => {
      labels = desk.item.missing(desk.today).map(question => "“{question.label}”")
      <h2>"Nearly there"</h2>
      <p>"Fill in or correct {locale.list(labels)} to get advice."</p>
    }
  }
}

view Figures(plan: Plan, offer: Amount?) {
  deadline = day_in_words(plan.listing.deadline(), plan.listing.today)

  <dl>
    if offer is some(offered) {
      <Figure
        name="Take it now"
        figure={exact(plan.listing.costs.proceeds(offered))}
        note="after fees and postage"
      />
    }
    <Figure
      name="Waiting is worth"
      figure={exact(plan.today().waiting)}
      note="on average, after costs"
    />
    <Figure
      name="Lowest price today"
      figure={wording.lowest_price(plan.today())}
      note="that's as good as waiting"
    />
    if offer is some(offered) {
      <Figure
        name="Chance of better"
        figure={wording.percent(plan.forecast.chance_of_better(offered))}
        note="a higher offer by {deadline}"
      />
    }
  </dl>
}

view Figure(name: Str, figure: Str, note: Str) {
  <div><dt>{name}</dt><dd class="figure">{figure}</dd><dd class="note">{note}</dd></div>
}
