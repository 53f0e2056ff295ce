// Each cook's fastest clean plan for an order, for those who may see them.
import server/backend { User }
import ../share/schedule { Plan }
import ./access
import ./account
import ./state { State }

pub data Entry { key cook_id: Text, name: Text, is_you: Bool, rank: Int, minutes: Int, plan: Plan }

// `entries` has the fastest first, and of those that tie, the one that was handed in first.
pub data Leaderboard { best_possible: Int, entries: List<Entry> }

// It's none for a cook who hasn't handed in a clean plan.
export query of_order(user: User, db: State, order_id: Text) -> Leaderboard? {
  order = access.order(db, user, order_id)
  bests = (try access.class_bests(db, user, order_id)).sorted_by(
    ((_, best)) => (best.minutes, best.handed_in)
  )
  entries = bests.map(((cook_id, best)) => Entry {
    cook_id,
    name: account.name_of(db, cook_id),
    is_you: cook_id == user.id,
    rank: 1 + bests.count(((_, other)) => other.minutes < best.minutes),
    minutes: best.minutes,
    plan: best.plan,
  })

  Leaderboard { best_possible: order.best_possible(), entries }
}
