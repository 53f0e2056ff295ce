// Who may see and do what. Queries and mutations get their rows from these functions, and don't
// test the user themselves.
import calls
import server/backend { Staff, User }
import ./roles { Role }
import ./state { Order, State }

pub fn is_trainer(user: User) -> Bool { user.role >= Role.trainer.rank() }

fn may_see(user: User, order: Order) -> Bool { order.status != :draft or is_trainer(user) }

// The orders that `user` may see, with their ids, oldest first.
pub fn orders(db: State, user: User) -> List<(Text, Order)> {
  db.orders.all().to_list().filter(((_, order)) => may_see(user, order))
}

// A cook gets the same answer for a draft as for an order that doesn't exist.
pub fn order(db: State, user: User, id: Str) -> Order {
  claim if succeeds { result.status != :draft or user.role >= Role.trainer.rank() }

  if db.orders.get(id) is some(saved) and may_see(user, saved) { return saved }
  fail calls.not_found("That order isn't on the rail. It may have been taken down.")
}

pub fn order_for_trainer(db: State, staff: Staff, id: Str) -> Order {
  order(db, User.of_staff(staff), id)
}
