// Where a cook chooses each item's start, and sees what would come of it.
import icons { Icon }
import ../../share/schedule { Dish, Plan, Schedule, Start, last_start }
import ../../src/orders
import ./bar_drag { Move, bar_drag }
import ./order_frame { OrderFrame }
import ./scale { Scale }
import ./timeline { Timeline }
import ./verdict { Faults, Verdict }
import ./working_plan { working_plan }

view PlannerScreen(id: Text) at "/orders/{id}" in OrderFrame {
  live order = await Server.orders.one(id)
  live plan = working_plan(@order)
  live drag = bar_drag(on.move: @plan.move(value.index, value.start))
  live planned = Schedule(@order.ticket, with_move(@plan.starts, @drag.pending))

  <div class="row">
    <Verdict schedule={@planned}/>
    <EditButtons plan={@plan}/>
  </div>
  <Timeline
    schedule={@planned}
    scale={@drag.held_scale else Scale.fitting(@planned)}
    is_movable={true}
    on.press={@drag.press(@planned, value.0, value.1)}
  >
    view start_cell(index) {
      dish = @planned.dishes.get(index) else return
      <StartField dish={dish} on.enter={@plan.move(index, value)}/>
    }
  </Timeline>
  <Faults schedule={@planned}/>
}

fn with_move(take plan: Plan, pending: Move?) -> Plan {
  if pending is some(move) and move.index < plan.size { plan[move.index] = move.start }
  plan
}

view StartField(dish: Dish, on.enter: Start) {
  <input
    type="number"
    inputmode="numeric"
    min="0"
    max={last_start}
    required
    aria-label="Start {dish.item.name}"
    value={dish.start}
    on.input={on.enter(value)}
  />
}

view EditButtons(plan: working_plan) {
  <div class="row end" style.--gap="0px">
    <button type="button" class="ghost" disabled={not plan.can_undo} on.click={plan.undo()}>
      <Icon name={icons.undo_2}/>"Undo"
    </button>
    <button type="button" class="ghost" disabled={not plan.can_redo} on.click={plan.redo()}>
      <Icon name={icons.redo_2}/>"Redo"
    </button>
    <button type="button" class="ghost" on.click={plan.set([])}>
      <Icon name={icons.rotate_ccw}/>"Start over"
    </button>
  </div>
}
