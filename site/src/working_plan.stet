// The plan that someone is working on. It's kept on their device, so it's still there after a look
// at another screen, or a reload.
import json { Json }
import storage
import extra/undo { History }
import ../../share/schedule { Plan, Start }
import ../../share/ticket { Ticket }
import ../../src/orders { Order }

// Starts go by item and not by position, since a trainer may add or remove one at any moment.
pub data ItemStart { item_id: Int, start: Start }

ItemStart is Json

// By order id. These outlast a screen, since a plan can be overwritten from another.
var histories = Map<Text, History<List<ItemStart>>>()

pub helper working_plan(order: Order) {
  live saved = storage.slot(
    "plan {order.id}",
    List<ItemStart>(),
    on.outside_change: _ = @histories.swap_remove(order.id),
  )

  pub live starts: Plan = order.ticket.items.map(
    item => @saved.value.first_where(it => it.item_id == item.id)?.start else 0
  )

  pub live can_undo = @histories.get(order.id)?.can_undo() else false
  pub live can_redo = @histories.get(order.id)?.can_redo() else false

  // An item that `plan` leaves out starts at minute 0.
  pub fn set(plan: Plan) {
    items = order.ticket.items
    next =
      List.filled_by(items.size, i => ItemStart { item_id: items[i].id, start: plan.get(i) else 0 })
    if next.map(it => it.start) == @starts { return }
    before = copy @saved.value
    @histories.get_or_insert(order.id, History.new()).record(before)
    @saved.set(next)
  }

  pub fn undo() {
    var current = copy @saved.value
    if @histories.get_or_insert(order.id, History.new()).undo(edit current) { @saved.set(current) }
  }

  pub fn redo() {
    var current = copy @saved.value
    if @histories.get_or_insert(order.id, History.new()).redo(edit current) { @saved.set(current) }
  }

  pub fn move(moved: ItemStart) { set(with_move(order.ticket, @starts, moved)) }
}

// If the item has left the ticket, nothing moves.
pub fn with_move(ticket: Ticket, take plan: Plan, moved: ItemStart?) -> Plan {
  if moved is some(move) and ticket.items.find_where(it => it.id == move.item_id) is some(index) {
    plan[index] = move.start
  }

  plan
}
