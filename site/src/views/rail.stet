// Her closet, as a rail of clothes to choose from.
import icons { Icon }
import widgets/tabs
import ../answers { Answers }
import ../desk
import ../money { exact, spoken }
import ./garment { Garment }

pub view Rail() {
  task show_the_open_item {
    restart on desk.open.id

    Window.scroll_into_view("item-{desk.open.id}")
  }

  <div class="rail">
    <tabs.Tabs
      id="closet"
      aria-label="Your closet"
      items={desk.items.map(item => item.id)}
      selected={desk.open.id}
      on.select={desk.choose(value)}
    >
      view label(id) {
        if desk.items.first_where(item => item.id == id) is some(found) {
          <Hanger id={id} item={found.answers}/>
        }
      }
    </tabs.Tabs>
    <div class="adding">
      <button on.click={add_item()}><Icon name={icons.plus}/>"Add item"</button>
      <span class="muted">"{desk.items.size} in your closet"</span>
      if desk.takings.count > 0 {
        <p class="takings">
          "{desk.takings.count} sold, and " <b>"{exact(desk.takings.kept)} kept"</b>
        </p>
      }
    </div>
  </div>
}

view Hanger(id: Int, item: Answers) {
  <Garment kind={item.kind}/>
  <span id="item-{id}" class="title">{item.title()}</span>
  <small>
    if item.sale is some(sale) {
      <b class="sold">"Sold for {spoken(sale.price)}"</b>
    } else if item.offered() is some(offer) {
      "{spoken(offer)} offered"
    } else if item.awaiting() is some(price) {
      "{spoken(price)} awaits an answer"
    } else {
      "No offer"
    }
  </small>
}

action add_item() {
  restart if running

  desk.add_item()

  // The rail scrolls first, so that the page ends up at the field.
  await next_draw()
  Window.focus("name")
}
