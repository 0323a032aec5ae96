// The page's state: her answers and today's date, and all that follows from them.
import locale
import time { Date }
import ./answers { Answers, Question }
import ./clothes { Condition, Kind }
import ./plan { Plan }
import ./sales

pub var today = local_today()
pub var item = Answers.example(local_today())

pub live similar = sales.similar_sales(@kind, @condition)
pub live current_plan = @listing.map(it => Plan.of(it, @similar))
pub live offer = @item.offered()

pub live advice = if @offer is some(offered) {
  @current_plan.map(it => it.advise(offered))
} else {
  none
}

// These stand between the answers and the slower sums, so that a new offer doesn't redo those.
live kind = @item.kind
live condition = @item.condition
live listing = @item.listing(@today)

// A page that's left open overnight has one day less to wait.
task follow_the_date {
  loop {
    await sleep(1m)
    @today = local_today()
  }
}

fn local_today() -> Date { locale.local_date(Clock.now()) else time.date(Clock.now()) }

pub fn enter(question: Question, text: Str) { @item.enter(question, text, @today) }

pub fn rename(name: Str) { @item.name = name }

pub fn set_kind(chosen: Kind) { @item.kind = chosen }

pub fn set_condition(chosen: Condition) { @item.condition = chosen }
