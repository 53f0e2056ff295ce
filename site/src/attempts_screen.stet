// A cook's own attempts at an order.
import icons { Icon }
import router
import ../../share/schedule { Schedule }
import ../../src/attempts
import ../../src/orders
import ./note_views { NoteCard }
import ./order_frame { OrderFrame }
import ./plan_review { AttemptBrowser, PlanReview }
import ./working_plan { working_plan }

view AttemptsScreen(id: Text) at "/orders/{id}/attempts" in OrderFrame {
  live order = await Server.orders.one(id)
  live history = await Server.attempts.mine(id)
  live plan = working_plan(@order)

  if @history.attempts.is_empty() {
    <div class="empty">
      <Icon name={icons.notebook_pen}/>
      <p>"You haven't handed in a plan for this order."</p>
      <a class="button" href="/orders/{id}">"Make a plan"</a>
    </div>
  } else {
    <AttemptBrowser ticket={@order.ticket} history={@history}>
      view detail(attempt) {
        if attempt.note is some(note) { <NoteCard note={note}/> }
        <PlanReview schedule={Schedule(@order.ticket, attempt.plan)}>
          <button
            on.click={
              @plan.set(attempt.plan)
              router.push("/orders/{id}")
            }
          >
            "Work from this plan"
          </button>
        </PlanReview>
      }
    </AttemptBrowser>
  }
}
