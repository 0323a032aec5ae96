import widgets/tabs
import widgets/toasts
import widgets/tooltips
import ./calendar { Calendar, DeviceCalendar }
import ./copying { BrowserCopier, Copier }
import ./desk
import ./views/evidence { Evidence }
import ./views/haggle { Haggle }
import ./views/questions { Questions }
import ./views/rail { Rail }
import ./views/receipt { Receipts }
import ./views/reply { Reply }
import ./views/sale { SaleSummary }
import ./views/verdict { AdviceLink, Verdict }
import ./views/weeks { Weeks }

with Calendar = DeviceCalendar {}
with Copier = BrowserCopier {}

view Page() {
  <main>
    <header>
      <hgroup>
        <h1>"Should I take this offer?"</h1>
        <p>
          "Weigh the money in hand against the chance of a better buyer, going by made-up sales."
        </p>
      </hgroup>
      <Rail/>
    </header>
    if desk.is_unreadable {
      <p class="alert warning" role="alert">
        "Your saved closet couldn't be read, so this is the example or an older copy."
      </p>
    }
    <tabs.Panel id="closet"><OpenItem key={desk.open.id}/></tabs.Panel>
    <footer class="muted">
      "The sales are made up, and your listed price is taken to be a fair one, so treat the odds as "
      "a guide. Nothing that you type leaves this browser."
    </footer>
    <toasts.ToastList/>
    <tooltips.Tooltips/>
  </main>
}

view OpenItem() {
  <div class="desk">
    <div class="findings">
      if desk.item.sale is some(sale) {
        <div class="pair"><SaleSummary sale={sale}/><Receipts receipts={[sale.receipt()]}/></div>
      } else {
        <Verdict/>
        if desk.report is some(report) and desk.current_plan is some(plan) {
          <div class="pair">
            <Reply report={report} listed={plan.listing.price}/>
            <Receipts receipts={report.receipts}/>
          </div>
        }
        <Haggle/>
      }
    </div>
    <div class="asking"><Questions/><AdviceLink/></div>
    if desk.current_plan is some(plan) {
      <Weeks plan={plan} report={desk.report}/>
      <div class="working"><Evidence plan={plan} similar={desk.similar}/></div>
    }
  </div>
}
