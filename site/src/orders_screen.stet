// The first screen has every order, drawn as the tickets on a kitchen's rail.
import icons { Icon }
import ../../src/leaderboard { ClassBest }
import ../../src/orders { Listed, Order, Status }
import ../../src/progress
import ../../src/samples
import ./layout { Shell }
import ./names { NameInClass }
import ./result_badge { ResultBadge }
import ../../src/account

view OrdersScreen() at "/" in Shell {
  live listed = await Server.orders.list()
  live is_trainer = await Server.account.is_trainer()

  <title>"Orders"</title>
  <header>
    <hgroup>
      <h1>"Orders"</h1>
      <p>
        if @is_trainer {
          "Write practice orders, and see how your cooks time them."
        } else {
          "Choose when to start each item, so that it all comes up together."
        }
      </p>
    </hgroup>
    if @is_trainer {
      <a class="button primary" href="/new-order"><Icon name={icons.plus}/>"New order"</a>
    }
  </header>
  if @listed.is_empty() { <NoOrders is_trainer={@is_trainer}/> }
  for status in [Status.open, Status.draft, Status.closed] {
    on_rail = @listed.filter(it => it.order.status == status)
    if on_rail.is_empty() { continue }
    <div>
      <h2>{heading(status)}</h2>
      <ul class="rail">
        for entry in on_rail key entry.order.id {
          <OrderCard
            order={entry.order}
            class_best={entry.lead}
            shows_results={@is_trainer and status != :draft}
          >
            if @is_trainer {
              <ClassProgress order_id={entry.order.id}/>
            } else {
              <OwnProgress entry={entry}/>
            }
          </OrderCard>
        }
      </ul>
    </div>
  }
}

table heading(status: Status) -> Str {
  :open   => "On the rail"
  :draft  => "Drafts"
  :closed => "Closed"
}

view NoOrders(is_trainer: Bool) {
  <div class="empty">
    <Icon name={icons.receipt_text}/>
    <p>"No orders yet."</p>
    if is_trainer {
      <button on.click={await Server.samples.load()}>"Load five sample orders"</button>
    } else {
      <p>"They'll appear here as soon as your trainer opens one."</p>
    }
  </div>
}

view OrderCard(order: Order, class_best: ClassBest?, shows_results: Bool, children: view()) {
  <li>
    <div class="ticket">
      <h3>
        <a href={if shows_results { "/orders/{order.id}/results" } else { "/orders/{order.id}" }}>
          {order.title}
        </a>
      </h3>
      <ul>
        for item in order.ticket.items {
          <li><span>{item.name}</span><span>"{item.cooks_for} min"</span></li>
        }
      </ul>
      <footer>children()</footer>
      if class_best is some(best) {
        <a class="class-best" href="/orders/{order.id}/class"><ClassBestLine best={best}/></a>
      }
    </div>
  </li>
}

view ClassBestLine(best: ClassBest) {
  "Class best: {best.minutes} min, by "
  if best.is_you {
    "you"
  } else {
    <NameInClass name={best.name} before_quote="a classmate named "/>
  }
  if best.others > 0 { " and {best.others.with_noun("other", "others")}" }
}

view OwnProgress(entry: Listed) {
  <ResultBadge attempts={entry.attempts} best_minutes={entry.best_minutes}/>
  if entry.notes > 0 {
    <a class="notes" href="/orders/{entry.order.id}/attempts">
      <Icon name={icons.message_square_text}/>{entry.notes.with_noun("note", "notes")}
    </a>
  } else if entry.attempts > 0 {
    <small class="muted">{entry.attempts.with_noun("attempt", "attempts")}</small>
  }
}

// Every card makes the same call, so they share one request.
view ClassProgress(order_id: Str) {
  live class = Server.progress.of_class()

  order = @class?.orders.first_where(it => it.id == order_id) else return
  clean = order.standings.count(it => it.best_minutes is not none)

  <span class="badge" class.success={clean > 0}>"{clean} of {order.standings.size} clean"</span>
  <small class="muted">"Best possible {order.best_possible} min"</small>
}
