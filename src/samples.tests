// The sample orders, for the scenes that use them.
import calls { Seen }
import server/scenarios { TestClient }
import ../share/schedule { Plan }
import ./account { signed_in }
import ./attempts
import ./orders { Order }

// Loads all five samples, and returns the one with this title.
pub fn sample(title: Str) -> Order {
  chef = signed_in("admin")
  chef.send(Server.samples.load())
  listed = chef.send(Server.orders.list())
  copy (listed.first_where(it => it.order.title == title) else panic("no such sample")).order
}

pub fn duck_sample() -> Order { sample("Duck and linguine for two") }

pub fn try_sample(cook: TestClient, order: Order, plan: Plan) {
  _ = cook.send(Server.attempts.hand_in(order.id, Seen.of(order.ticket), plan))
}
