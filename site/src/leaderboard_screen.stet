// The class's fastest clean plans for an order.
import icons { Icon }
import ../../share/schedule { Schedule }
import ../../share/ticket { Ticket }
import ../../src/leaderboard { Entry, Leaderboard }
import ../../src/orders
import ./names { NameInClass }
import ./order_frame { OrderFrame }
import ./plan_review { PlanReview }

view LeaderboardScreen(id: Text) at "/orders/{id}/class" in OrderFrame {
  live order = await Server.orders.one(id)
  live board = await Server.leaderboard.of_order(id)

  match @board {
    none => <Locked order={@order}/>
    some(unlocked) => {
      if unlocked.entries.is_empty() {
        <div class="empty">
          <Icon name={icons.trophy}/><p>"Nobody has handed in a clean plan yet."</p>
        </div>
      } else {
        <Standing board={unlocked}/>
        <Ranking ticket={@order.ticket} entries={unlocked.entries}/>
      }
    }
  }
}

view Locked(order: orders.Order) {
  <div class="empty">
    <Icon name={icons.lock}/>
    if order.status is :open {
      <p>"Hand in a clean plan of your own, and you'll see how your classmates did it."</p>
      <a class="button" href="/orders/{order.id}">"Make a plan"</a>
    } else {
      <p>
        "Your classmates' plans are for those who handed in a clean one before this order closed."
      </p>
    }
  </div>
}

view Standing(board: Leaderboard) {
  <p class="standing">
    "The best possible is " <b>"{board.best_possible} min"</b> "."
    if board.entries.first_where(entry => entry.is_you) is some(own) {
      spare = own.minutes - board.best_possible
      if spare == 0 { " You've matched it." } else { " You can still save {spare} min." }
    }
  </p>
}

view Ranking(ticket: Ticket, entries: List<Entry>) {
  var chosen_id = entries.first()?.cook_id else ""

  <div class="browser">
    <ol class="choices" aria-label="Fastest clean plans">
      for entry in entries {
        <li>
          <button
            class="plain ranked"
            aria-pressed={entry.cook_id == @chosen_id}
            on.click={@chosen_id = entry.cook_id}
          >
            <span class="rank" class.first={entry.rank == 1}>{entry.rank}</span>
            <b>
              <NameInClass name={entry.name} is_you={entry.is_you}/> if entry.is_you { " (you)" }
            </b>
            <span class="number">"{entry.minutes} min"</span>
          </button>
        </li>
      }
    </ol>
    if entries.first_where(entry => entry.cook_id == @chosen_id) is some(entry) {
      <div class="stack" key={entry.cook_id}>
        <PlanReview schedule={Schedule(ticket, entry.plan)}>
          <span class="muted"><NameInClass name={entry.name} is_you={entry.is_you}/>"'s plan"</span>
        </PlanReview>
      </div>
    }
  </div>
}
