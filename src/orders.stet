// Reading the practice orders.
import server/backend { User }
import ../share/ticket { Ticket }
import ./access
import ./facts
import ./leaderboard { ClassBest }
import ./scoring
import ./state { State }

pub type Status = state.Status

pub data Order { key id: Text, title: Text, brief: Text, ticket: Ticket, status: Status }

pub fn shown(id: Str, saved: state.Order) -> Order {
  Order { id, title: saved.title, brief: saved.brief, ticket: saved.ticket, status: saved.status }
}

// An order, and how the user has done at it. `lead` is its class best, under the name that
// `list`'s callers know it by.
pub data Listed { order: Order, attempts: Int, best_minutes: Int?, notes: Int, lead: ClassBest? }

export query list(user: User, db: State) -> List<Listed> {
  claim if succeeds and db.is_valid() {
    every it in result {
      facts.is_record(db, it.order.id, user.id, it.attempts, it.best_minutes)
    }
  }

  claim succeeds
    and if db.is_valid() {
      every it in result { leaderboard.is_class_best(it.lead, db, user, it.order.id) }
    }

  access.orders(db, user).map(((id, saved)) => listed(db, user, id, saved))
}

pub fn listed(db: State, user: User, id: Str, saved: state.Order) -> Listed {
  claim if succeeds { result.order.id == id }
  claim if succeeds and db.is_valid() and db.orders.row(id) == saved {
    facts.is_record(db, id, user.id, result.attempts, result.best_minutes)
  }

  claim if succeeds and db.is_valid() { leaderboard.is_class_best(result.lead, db, user, id) }

  attempts = access.own_attempts(db, user, id)
  best = scoring.fastest_clean(saved.ticket, attempts)
  Listed {
    order: shown(id, saved),
    attempts: attempts.size,
    best_minutes: best?.minutes,
    notes: access.own_notes(db, user, id).size,
    lead: leaderboard.class_best(db, user, id),
  }
}

export query one(user: User, db: State, id: Text) -> Order { shown(id, access.order(db, user, id)) }
