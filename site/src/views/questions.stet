// What the page asks the seller.
import icons { Icon }
import time { Date }
import ../clothes { Condition, Kind }
import ../desk
import ../wording
import ./field { Field, MoneyField }

pub view Questions() {
  <div class="questions">
    <AboutTheItem/>
    <AboutTheCosts/>
    <AboutTheDeadline/>
  </div>
}

view AboutTheItem() {
  live jokes = if desk.is_sold { 0 } else { desk.item.joke_count() }

  <section class="panel">
    <header class="row">
      <h2>"What are you selling?"</h2>
      <button
        class="ghost icon end"
        aria-label="Remove"
        data-tip="Remove this item"
        on.click={desk.remove_item()}
      >
        <Icon name={icons.trash_2}/>
      </button>
    </header>
    <div class="fields name-and-kind">
      <label>
        "Name"
        <input
          id="name"
          maxlength="60"
          autocomplete="off"
          disabled={desk.is_sold}
          value={desk.item.name}
          on.input={desk.rename(value)}
        />
      </label>
      <label>
        "Kind"
        <select disabled={desk.is_sold} value={desk.item.kind} on.change={desk.set_kind(value)}>
          for kind in Kind.all { <option value={kind.name}>{kind.label}</option> }
        </select>
      </label>
    </div>
    <div class="condition">
      <span id="condition">"Condition"</span>
      <div class="segmented" role="group" aria-labelledby="condition">
        for condition in Condition.all {
          <button
            disabled={desk.is_sold}
            aria-pressed={condition == desk.item.condition}
            on.click={desk.set_condition(condition)}
          >
            {condition.label}
          </button>
        }
      </div>
    </div>
    <div class="fields">
      <MoneyField question={:price}/>
      <Field question={:days_listed} inputmode="numeric" placeholder="0"/>
    </div>
    <Field
      question={:earlier_offers}
      before="$"
      placeholder="None"
      hint="Any that came before this one, such as 25, 28."
    />
    // This is here while it's empty too, or a screen reader would miss the first note.
    <div class="jokes" role="status">
      if @jokes > 0 {
        <small class="alert warning">{wording.about_jokes(@jokes)}</small>
      }
    </div>
  </section>
}

view AboutTheCosts() {
  <section class="panel">
    <h2>"What does a sale cost you?"</h2>
    <div class="fields">
      <Field question={:fee_rate} after="%" inputmode="decimal" placeholder="0"/>
      <MoneyField question={:flat_fee} placeholder="0"/>
      <MoneyField question={:postage} placeholder="0"/>
    </div>
    <small class="muted">"Leave the postage blank if the buyer pays it."</small>
    <div class="fields">
      <MoneyField question={:small_sale_fee}/>
      <MoneyField question={:small_sale_under}/>
    </div>
    <small class="muted">
      "Some sites take a set fee in place of their percentage, such as $2.95 on prices under $15. "
      "Leave both blank if yours doesn't."
    </small>
  </section>
}

view AboutTheDeadline() {
  <section class="panel">
    <h2>"When do you need it gone?"</h2>
    <div>
      <Field question={:deadline} type="date" min="{desk.day_shown}"/>
      <div class="row quick-dates">
        <QuickDate label="Today" day={desk.today}/>
        <QuickDate label="2 weeks" day={clothes.after(desk.today, 14)}/>
        <QuickDate label="6 weeks" day={clothes.after(desk.today, 42)}/>
        if desk.item.kind.season.last_day(desk.today) is some(last_day) {
          <QuickDate label="Season's end" day={last_day}/>
        }
      </div>
    </div>
    <MoneyField
      question={:fallback}
      placeholder="0"
      hint="From a resale shop, say. Leave it blank if you'd give it away."
    />
  </section>
}

view QuickDate(label: Str, day: Date) {
  <button
    class="small"
    disabled={desk.is_sold}
    aria-pressed={desk.item.deadline == "{day}"}
    on.click={desk.enter(:deadline, "{day}")}
  >
    {label}
  </button>
}
