// Each cook's fastest clean plan for an order, for those who may see them.
part proofs/class_best

import server/backend { User }
import ../share/schedule { Plan }
import ./access { PersonalBest }
import ./account
import ./facts
import ./roles { Role }
import ./state { State }

pub data Entry { key cook_id: Text, name: Text, is_you: Bool, rank: Int, minutes: Int, plan: Plan }

// `entries` has the fastest first, and of those that tie, the one that was handed in first.
pub data Leaderboard { best_possible: Int, entries: List<Entry> }

// It's none for a cook who hasn't handed in a clean plan.
export query of_order(user: User, db: State, order_id: Text) -> Leaderboard? {
  claim if succeeds and db.is_valid() {
    (result is not none)
      == (user.role >= Role.trainer.rank() or facts.has_clean_plan(db, order_id, user.id))
  }

  claim if succeeds and db.is_valid() and result is some(board) {
    any bests: List<PersonalBest> {
      facts.are_personal_bests(bests, db, order_id) and ranks(board.entries, bests)
    }
  }

  claim if succeeds and result is some(board) {
    db.orders.row(order_id)?.best_possible() == board.best_possible
  }

  order = access.order(db, user, order_id)
  bests = try access.personal_bests(db, user, order_id)
  Leaderboard { best_possible: order.best_possible(), entries: ranked(db, user, bests) }
}

// `entries` has a line for each of `bests`, fastest first and then earliest, and ties share a rank.
spec fn ranks(entries: [Entry], bests: [PersonalBest]) -> Bool {
  any sorted: List<PersonalBest> {
    is_permutation(sorted, bests) and sorted.size == entries.size and every j, entry in entries {
      best = sorted[j]
      (entry.cook_id, entry.minutes, entry.plan) == (best.cook_id, best.minutes, best.plan)
        and entry.rank == 1 + entries.count(other => other.minutes < entry.minutes)
        and every i in 0..j {
          sorted[i].minutes < best.minutes
            or (sorted[i].minutes == best.minutes and sorted[i].handed_in <= best.handed_in)
        }
    }
  }
}

fn ranked(db: State, user: User, personal_bests: [PersonalBest]) -> List<Entry> {
  claim ranks(result, personal_bests)

  bests = personal_bests.sorted_by(best => (best.minutes, best.handed_in))
  bests.map(best => Entry {
    cook_id: best.cook_id,
    name: account.name_of(db, best.cook_id),
    is_you: best.cook_id == user.id,
    rank: 1 + bests.count(other => other.minutes < best.minutes),
    minutes: best.minutes,
    plan: best.plan,
  })
}

// ## The class best on an order's card

// The class's fastest clean time. It names one cook who has it, and counts the `others`.
pub data ClassBest { minutes: Int, cook_id: Text, name: Text, is_you: Bool, others: Int }

// `cook_ids` has each cook who has handed in a clean plan that takes `minutes`, once.
spec fn are_tied(cook_ids: [Text], db: State, order_id: Str, minutes: Int) -> Bool {
  cook_ids.all_distinct(id => id) and every id: Text {
    cook_ids.has(id) == facts.has_time(db, order_id, id, minutes)
  }
}

// Of the cooks whose fastest plan takes `minutes`, none handed it in before this one did.
spec fn was_first(db: State, order_id: Str, cook_id: Str, minutes: Int) -> Bool {
  any own: PersonalBest {
    facts.is_personal_best(db, order_id, own)
      and (own.cook_id, own.minutes) == (cook_id, minutes)
      and every other: PersonalBest {
        if facts.is_personal_best(db, order_id, other) and other.minutes == minutes {
          own.handed_in <= other.handed_in
        }
      }
  }
}

// All that `shown` has to be, on this user's card for the order.
pub spec fn is_class_best(shown: ClassBest?, db: State, user: User, order_id: Str) -> Bool {
  opaque
  is_unlocked = user.role < Role.trainer.rank() and facts.has_clean_plan(db, order_id, user.id)
  ClassBest { minutes, cook_id, name, is_you, others } = shown else return not is_unlocked
  is_unlocked
    and facts.has_time(db, order_id, cook_id, minutes)
    and facts.nobody_is_faster(db, order_id, minutes)
    and name == (db.names.row(cook_id) else "")
    and is_you == facts.has_time(db, order_id, user.id, minutes)
    and (if is_you { cook_id == user.id } else { was_first(db, order_id, cook_id, minutes) })
    and any tied: List<Text> {
      are_tied(tied, db, order_id, minutes) and tied.size == 1 + others
    }
}

// Only a cook's card has one. It's locked with the class's plans, since it would tell a cook with
// no clean plan that someone else has tried.
pub fn class_best(db: State, user: User, order_id: Str) -> ClassBest? {
  claim if succeeds and db.is_valid() { is_class_best(result, db, user, order_id) }

  if access.is_trainer(user) { return none }
  bests = try access.personal_bests(db, user, order_id)
  proof every_plan_is_covered(db, order_id, bests)
  proof bests_are_real(db, order_id, bests)
  first = try bests.min_by(best => (best.minutes, best.handed_in))
  tied = bests.filter(best => best.minutes == first.minutes)
  proof tie_is_whole(db, order_id, bests, first.minutes)
  is_you = tied.any(best => best.cook_id == user.id)
  cook_id = if is_you { user.id } else { first.cook_id }
  ClassBest {
    minutes: first.minutes,
    cook_id,
    name: account.name_of(db, cook_id),
    is_you,
    others: tied.size - 1,
  }
}
