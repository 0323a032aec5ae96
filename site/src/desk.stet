// The page's state: her closet, the item that's open and today's date, and all that follows.
import storage
import widgets/toasts
import ./answers { Answers, Change, Move, Question }
import ./calendar { Calendar }
import ./closet { Closet }
import ./clothes { Condition, Kind }
import ./plan { Plan }
import ./report { Report }
import ./made_up_sales
import ./sale { Sale }

pub var today = Calendar.today()

var example = Closet(Answers.example(Calendar.today()))

// Only `:unsent` outlasts a browser that's killed. The page's first version saved to `:local`, so a
// closet that's there is the one to start from.
live older = storage.slot("closet", @example)
live saved = storage.slot("closet", @older.value, area: :unsent)

// Each tab has its own, so that one can't switch items while she's typing in another.
live chosen_id = storage.slot("chosen", 0, area: :session)

pub live items = @saved.value.items
pub live takings = @saved.value.takings()
pub live is_unreadable = @saved.is_unreadable or (@saved.found is none and @older.is_unreadable)
pub live open = @saved.value.item_to_show(@chosen_id.value)
pub live item = @open.answers
pub live is_sold = @item.sale is not none

// A sold item's answers are shown as they were on the day that it sold.
pub live day_shown = @item.sale?.day else @today

pub live similar = made_up_sales.similar_to(@kind, @condition)
pub live current_plan = @listing.map(it => Plan.of(it, @similar))
pub live offer = @item.offered()

pub live report = match @current_plan {
  some(planned) => Report.of(@item, @today, planned)
  none => none
}

// These stand between the answers and the slower sums, so that a new offer doesn't redo those.
live kind = @item.kind
live condition = @item.condition
live listing = if @is_sold { none } else { @item.listing(@today) }

// A page that's left open overnight has one day less to wait. Timers stop while a device sleeps, so
// it looks often enough to be right by the time that she has woken it.
task follow_the_date {
  loop {
    await sleep(1s)
    day = Calendar.today()
    if day != @today { @today = day }
  }
}

pub fn enter(question: Question, text: Str) { _ = save(:enter(question, text)) }

pub fn rename(name: Str) { _ = save(:rename(name)) }

pub fn set_kind(chosen: Kind) { _ = save(:set_kind(chosen)) }

pub fn set_condition(chosen: Condition) { _ = save(:set_condition(chosen)) }

// It returns false if the move is refused, or another tab has taken the haggle further.
pub fn make(move: Move) -> Bool { save(:make(move, @item.standing())) }

pub fn put_back_on_sale(sale: Sale) { _ = save(:put_back_on_sale(sale)) }

fn save(change: Change) -> Bool {
  (id, day) = (@open.id, @today)
  @saved.change(it => it.update(id, change, day))
}

pub fn choose(id: Int) { @chosen_id.set(id) }

pub fn add_item() {
  added = @item.for_next_item(@today)
  choose(@saved.change(it => it.hang(added, it.items.size)))
}

pub action remove_item() {
  overlap if running

  (id, day) = (@open.id, @today)
  removal = @saved.change(it => it.remove(id, day)) else return
  if await toasts.show_with_button("Removed “{removal.item.answers.title()}”.", "Undo") {
    choose(@saved.change(it => it.put_back(removal)))
  }
}
