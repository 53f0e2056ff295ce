// Where a cook chooses each item's start, and sees what would come of it.
import ../../share/schedule { Schedule, last_start }
import ../../src/orders
import ./order_frame { OrderFrame }
import ./scale { Scale }
import ./timeline { Timeline }
import ./verdict { Faults, Verdict }
import ./working_plan { working_plan }

view PlannerScreen(id: Text) at "/orders/{id}" in OrderFrame {
  live order = await Server.orders.one(id)
  live plan = working_plan(@order)
  live planned = Schedule(@order.ticket, @plan.starts)

  <Verdict schedule={@planned}/>
  <Timeline schedule={@planned} scale={Scale.fitting(@planned)}>
    view start_cell(index) {
      dish = @planned.dishes.get(index) else return
      <input
        type="number"
        inputmode="numeric"
        min="0"
        max={last_start}
        required
        aria-label="Start {dish.item.name}"
        value={dish.start}
        on.input={@plan.move(index, value)}
      />
    }
  </Timeline>
  <Faults schedule={@planned}/>
}
