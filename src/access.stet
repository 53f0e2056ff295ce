// Who may see and do what. Queries and mutations get their rows from these functions, and don't
// test the user themselves.
import server/backend { User }
import ./roles { Role }
import ./state { Order, State }

pub fn is_trainer(user: User) -> Bool { user.role >= Role.trainer.rank() }

fn may_see(user: User, order: Order) -> Bool { order.status != :draft or is_trainer(user) }

// The orders that `user` may see, with their ids, oldest first.
pub fn orders(db: State, user: User) -> List<(Text, Order)> {
  db.orders.all().to_list().filter(((_, order)) => may_see(user, order))
}
