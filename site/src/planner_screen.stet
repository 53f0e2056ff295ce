// Where a cook chooses each item's start, and sees what would come of it.
import calls
import icons { Icon }
import widgets/toasts
import ../../share/schedule { Schedule, Start, TimedItem, last_start }
import ../../src/account
import ../../src/attempts
import ../../src/orders
import ../../src/progress
import ./bar_drag { bar_drag }
import ./order_frame { OrderFrame }
import ./scale { Scale }
import ./timeline { Timeline }
import ./verdict { Faults, Verdict }
import ./walkthrough { Walkthrough }
import ./working_plan { ItemStart, with_move, working_plan }

view PlannerScreen(id: Text) at "/orders/{id}" in OrderFrame {
  live order = await Server.orders.one(id)
  live is_trainer = await Server.account.is_trainer()
  live may_hand_in = @order.status is :open and not @is_trainer
  live has_steps = @order.ticket.items.any(item => item.goes_into is not none)
  live decision = calls.deciding_on(@order.ticket)
  live plan = working_plan(@order)
  live drag = bar_drag(on.move: @plan.move(value))
  live planned = Schedule(@order.ticket, with_move(@order.ticket, @plan.starts, @drag.pending))

  action hand_in() {
    skip if running

    schedule = copy @planned
    number = await Server.attempts.hand_in(id, @decision.seen, @plan.starts)
    toasts.show(
      "Attempt {number} is in. {verdict.summary(schedule)}.",
      kind: if schedule.is_clean() { :success } else { :warning },
    )
  }

  fn show_fastest() {
    results = await Server.progress.of_order(id)
    @plan.set(results.model_plan)
  }

  <p class="hint muted">
    "Drag a bar, or type its start. "
    if @has_steps {
      "A plan is clean if no station is ever overfull, no step starts before what goes into it is done, and nothing waits beyond its limit."
    } else {
      "A plan is clean if no station is ever overfull, and nothing waits beyond its limit for the last item."
    }
    if @order.status is :closed { " This order is closed, so it's just for practice." }
  </p>

  // The working plan is stored already, so the fields needn't be.
  <form class.with-steps={@has_steps} data-never-store="" on.submit={hand_in()}>
    <div class="toolbar">
      <Verdict schedule={@planned}/>
      <div class="buttons">
        <EditButtons plan={@plan}/>
        if @is_trainer {
          <button type="button" on.click={await show_fastest()}>"Show the fastest plan"</button>
        }
        if @may_hand_in {
          <button class="primary"><Icon name={icons.concierge_bell}/>"Hand in"</button>
        }
      </div>
    </div>
    <Timeline
      schedule={@planned}
      scale={@drag.held_scale else Scale.fitting(@planned)}
      is_movable={true}
      on.press={@drag.press(@planned, value.0, value.1)}
    >
      view start_cell(index) {
        timed = @planned.timed_items.get(index) else return
        <StartField
          timed={timed}
          on.enter={@plan.move(ItemStart { item_id: timed.item.id, start: value })}
        />
      }
    </Timeline>
  </form>
  <Faults schedule={@planned}/>
  <Walkthrough schedule={@planned}/>
}

// An attempt can't be taken back, so pressing Enter here doesn't hand one in.
view StartField(timed: TimedItem, on.enter: Start) {
  // allow(form-timing): a start has no sign or decimal point, so nothing half-typed is lost.
  <input
    type="number"
    inputmode="numeric"
    min="0"
    max={last_start}
    required
    aria-label="Start {timed.item.name}"
    value={timed.start}
    on.input={on.enter(value)}
    on.keydown.enter.prevent={}
  />
}

view EditButtons(plan: working_plan) {
  <button
    type="button"
    class="ghost"
    aria-label="Undo"
    disabled={not plan.can_undo}
    on.click={plan.undo()}
  >
    <Icon name={icons.undo_2}/><span class="wide-only">"Undo"</span>
  </button>
  <button
    type="button"
    class="ghost"
    aria-label="Redo"
    disabled={not plan.can_redo}
    on.click={plan.redo()}
  >
    <Icon name={icons.redo_2}/><span class="wide-only">"Redo"</span>
  </button>
  <button type="button" class="ghost" aria-label="Start over" on.click={plan.set([])}>
    <Icon name={icons.rotate_ccw}/><span class="wide-only">"Start over"</span>
  </button>
}
