// The plan that someone is working on. It's kept on their device, so it's still there after a look
// at another screen, or a reload.
import json { Json }
import storage
import ../../share/schedule { Plan, Start }
import ../../src/orders { Order }

// Starts are kept by item, so that a plan survives a trainer's adding or removing one.
data ItemStart { item_id: Int, start: Start }

ItemStart is Json

pub helper working_plan(order: Order) {
  live saved = storage.slot("plan {order.id}", List<ItemStart>())

  pub live starts: Plan = order.ticket.items.map(
    item => @saved.value.first_where(it => it.item_id == item.id)?.start else 0
  )

  pub fn set(plan: Plan) {
    items = order.ticket.items
    @saved.set(List.filled_by(min(plan.size, items.size), i => ItemStart {
      item_id: items[i].id,
      start: plan[i],
    }))
  }

  pub fn move(index: Int, start: Start) {
    var plan = copy @starts
    plan[index] = start
    set(plan)
  }
}
