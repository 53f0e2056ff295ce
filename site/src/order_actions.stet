// A trainer's buttons for one order.
import calls
import icons { Icon }
import router
import widgets/dialog
import widgets/menus { Menu, MenuItem }
import ../../src/authoring
import ../../src/orders { Order, Status }

pub view OrderActions(order: Order) {
  live is_attempted = Server.authoring.is_attempted(order.id)
  live decision = calls.deciding_on(order)

  action move_to(status: Status) {
    skip if running

    await Server.authoring.set_status(@decision.seen, status)
  }

  action duplicate() {
    skip if running

    copy_id = await Server.authoring.duplicate(order.id)
    router.push("/orders/{copy_id}/edit")
  }

  action delete() {
    skip if running

    if await dialog.confirm("Delete {order.title}?", accept: "Delete", is_destructive: true) {
      await Server.authoring.delete(@decision.seen)
      router.replace("/")
    }
  }

  <div class="row">
    match order.status {
      :draft => <button class="primary" on.click={move_to(:open)}>"Open to cooks"</button>
      :open => <button on.click={move_to(:closed)}>"Close order"</button>
      :closed => <button on.click={move_to(:open)}>"Open again"</button>
    }
    <a class="button" href="/orders/{order.id}/edit"><Icon name={icons.pencil}/>"Edit"</a>
    <Menu aria-label="More" class="icon">
      view label() { <Icon name={icons.ellipsis}/> }
      <MenuItem on.click={duplicate()}>"Make a copy"</MenuItem>
      if @is_attempted == false {
        if order.status is not :draft {
          <MenuItem on.click={move_to(:draft)}>"Take back to draft"</MenuItem>
        }
        <MenuItem on.click={delete()}>"Delete order"</MenuItem>
      }
    </Menu>
  </div>
}
