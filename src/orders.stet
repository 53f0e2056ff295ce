// Reading the practice orders.
import server/backend { User }
import ../share/ticket { Ticket }
import ./access
import ./state { State }

pub type Status = state.Status

pub data Order { key id: Text, title: Text, brief: Text, ticket: Ticket, status: Status }

pub fn shown(id: Str, saved: state.Order) -> Order {
  Order { id, title: saved.title, brief: saved.brief, ticket: saved.ticket, status: saved.status }
}

export query list(user: User, db: State) -> List<Order> {
  access.orders(db, user).map(((id, saved)) => shown(id, saved))
}

export query one(user: User, db: State, id: Text) -> Order { shown(id, access.order(db, user, id)) }
