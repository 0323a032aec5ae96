// Her closet, as a rail of clothes to choose from.
import icons { Icon }
import widgets/tabs
import ../answers { Answers }
import ../desk
import ../money { spoken }
import ./garment { Garment }

pub view Rail() {
  <div class="rail">
    <tabs.Tabs
      id="closet"
      aria-label="Your closet"
      items={desk.items.map(item => item.id)}
      selected={desk.open.id}
      on.select={desk.choose(value)}
    >
      view label(id) {
        if desk.items.first_where(item => item.id == id) is some(found) {
          <Hanger item={found.answers}/>
        }
      }
    </tabs.Tabs>
    <button on.click={add_item()}><Icon name={icons.plus}/>"Add item"</button>
  </div>
}

view Hanger(item: Answers) {
  <Garment kind={item.kind}/>
  <span class="title">{item.title()}</span>
  <small>
    if item.offered() is some(offer) { "{spoken(offer)} offered" } else { "No offer" }
  </small>
}

fn add_item() {
  desk.add_item()
  Window.focus("name")
}
