// Proves that no reply to a cook depends on what's hidden from them. Each function here makes the
// same call on two sets of saved rows that differ only in secrets, and claims that the replies, or
// the refusals, are identical. Nothing calls this code. Add a function for each new export that a
// cook can call.
part proofs/privacy

import calls { Edit, Seen }
import server/backend { Tx, User }
import ../share/schedule { Plan }
import ../share/ticket { Ticket }
import ./access { PersonalBest }
import ./account { UserName }
import ./attempts
import ./facts { attempt_at, note_at }
import ./leaderboard
import ./orders
import ./roles { Role }
import ./state { State }

// An order as cooks see it. A draft is the same as no order, and the app's own plan is left out.
spec fn order_in_sight(db: State, id: Str) -> orders.Order? {
  saved = try db.orders.row(id)
  if saved.status is :draft { return none }
  orders.Order {
    id,
    title: saved.title,
    brief: saved.brief,
    ticket: saved.ticket,
    status: saved.status,
  }
}

// `a` and `b` agree on all that this cook may know. They can differ in anything else: drafts, notes
// to others, and classmates' attempts. This doesn't ask src/access.stet, so a slip there can't
// change it.
spec fn look_alike(a: State, b: State, cook: User) -> Bool {
  cook.role < Role.trainer.rank()
    and a.is_valid()
    and b.is_valid()
    and identical(a.names, b.names)
    and (every id: Text { order_in_sight(a, id) == order_in_sight(b, id) })
    and (every id: Text {
      every number: Int {
        key = (id, cook.id, number)
        attempt_at(a, key) == attempt_at(b, key) and note_at(a, key) == note_at(b, key)
      }
    })
    // A clean plan unlocks that order's best possible time, and each classmate's fastest clean
    // plan.
    and every id: Text {
      if facts.has_clean_plan(a, id, cook.id) {
        a.orders.row(id)?.best_possible() == b.orders.row(id)?.best_possible()
          and every best: PersonalBest {
            facts.is_personal_best(a, id, best) == facts.is_personal_best(b, id, best)
          }
      }
    }
}

type Outcome<T, E> = replied(T) | refused(E)

fn outcome<T, E>(call: fn() -> T fails E) -> Outcome<T, E> {
  :replied(call() catch refusal { return :refused(refusal) })
}

pub fn orders_one(a: State, b: State, cook: User, id: Text) -> ProofOnly<Bool> fails nothing {
  proved require look_alike(a, b, cook)
  claim result

  (in_a, in_b) = (outcome(() => orders.one(cook, a, id)), outcome(() => orders.one(cook, b, id)))
  proof_only(identical(in_a, in_b))
}

pub fn orders_list(a: State, b: State, cook: User) -> ProofOnly<Bool> fails nothing {
  proved require look_alike(a, b, cook)
  claim result

  (rows_a, rows_b) = (access.orders(a, cook), access.orders(b, cook))
  proof same_orders(a, b, cook, rows_a, rows_b)
  prove every i in 0..rows_a.size {
    if orders.listed(a, cook, rows_a[i].0, rows_a[i].1) returns x
        and orders.listed(b, cook, rows_b[i].0, rows_b[i].1) returns y {
      identical(x, y)
    }
  } by {
    same_line(a, b, cook, rows_a[i].0, rows_a[i].1, rows_b[i].1)
  }

  (in_a, in_b) = (outcome(() => orders.list(cook, a)), outcome(() => orders.list(cook, b)))
  proof_only(identical(in_a, in_b))
}

pub fn attempts_mine(a: State, b: State, cook: User, id: Text) -> ProofOnly<Bool> fails nothing {
  proved require look_alike(a, b, cook)
  claim result

  proof same_own_rows(a, b, cook, id)
  (in_a, in_b) =
    (outcome(() => attempts.mine(cook, a, id)), outcome(() => attempts.mine(cook, b, id)))
  proof_only(identical(in_a, in_b))
}

pub fn leaderboard_of_order(a: State, b: State, cook: User, id: Text) -> ProofOnly<Bool>
    fails nothing {
  proved require look_alike(a, b, cook)
  claim result

  proof same_class(a, b, cook, id)
  (in_a, in_b) = (
    outcome(() => leaderboard.of_order(cook, a, id)),
    outcome(() => leaderboard.of_order(cook, b, id)),
  )
  proof_only(identical(in_a, in_b))
}

pub fn attempts_hand_in(
  edit a: State,
  edit b: State,
  cook: User,
  edit tx: Tx,
  id: Text,
  seen: Seen<Ticket>,
  plan: Plan,
) -> ProofOnly<Bool> fails nothing {
  proved require look_alike(a, b, cook)
  claim result

  proof same_own_rows(a, b, cook, id)
  in_a = outcome(() => attempts.hand_in(cook, edit a, edit tx, id, seen, plan))
  in_b = outcome(() => attempts.hand_in(cook, edit b, edit tx, id, seen, plan))
  proof_only(identical(in_a, in_b))
}

pub fn account_my_name(a: State, b: State, cook: User) -> ProofOnly<Bool> fails nothing {
  proved require look_alike(a, b, cook)
  claim result

  (in_a, in_b) = (outcome(() => account.my_name(cook, a)), outcome(() => account.my_name(cook, b)))
  proof_only(identical(in_a, in_b))
}

pub fn account_rename(
  edit a: State,
  edit b: State,
  cook: User,
  change: Edit<UserName>,
) -> ProofOnly<Bool> fails nothing {
  proved require look_alike(a, b, cook)
  claim result

  in_a = outcome(() => account.rename(cook, edit a, change))
  in_b = outcome(() => account.rename(cook, edit b, change))
  proof_only(identical(in_a, in_b))
}
