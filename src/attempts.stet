// Handing in a plan, and looking back at one's own attempts.
import calls { Seen }
import server/backend { Tx, User }
import server/private_rows { Private }
import ../share/schedule { Plan }
import ../share/ticket { Ticket }
import ./access
import ./account
import ./facts
import ./roles { Role }
import ./scoring { Best }
import ./state { State }

// This keeps one cook from filling the server. A better plan is still taken after it, so nobody is
// locked out of their classmates' plans.
const free_attempts = 50

pub data Note { text: state.Remark, trainer: Text }
pub data Attempt { key number: Int, plan: Plan, handed_in: Moment, note: Note? }

// One cook's attempts at one order, oldest first.
pub data History { attempts: List<Attempt>, best: Best? }

pub fn History.new(
  db: State,
  ticket: Ticket,
  saved: [state.Attempt],
  notes: Map<Int, state.Note>,
) -> History {
  attempts = List.filled_by(saved.size, i => Attempt {
    number: i + 1,
    plan: saved[i].plan,
    handed_in: saved[i].handed_in,
    note: notes.get(i + 1)
      .map(note => Note { text: note.text, trainer: account.name_of(db, note.trainer_id) }),
  })

  History { attempts, best: scoring.fastest_clean(ticket, saved) }
}

// It has all of this cook's attempts and nobody else's, each with its own number and note, and
// `best` is the fastest clean one.
pub spec fn History.is_of(self, db: State, order_id: Str, cook_id: Str) -> Bool {
  every number: Int {
    key = (order_id, cook_id, number)
    match facts.attempt_at(db, key) {
      none => not (1 <= number <= @attempts.size)
      some(saved) => 1 <= number <= @attempts.size
        and @attempts[number - 1].number == number
        and @attempts[number - 1].plan == saved.plan
        and @attempts[number - 1].handed_in == saved.handed_in
        and @attempts[number - 1].note?.text == facts.note_at(db, key)?.text
    }
  }
    and match @best {
      none => not facts.has_clean_plan(db, order_id, cook_id)
      some(best) => facts.is_fastest(db, (order_id, cook_id, best.number))
        and facts.time_at(db, (order_id, cook_id, best.number)) == best.minutes
        and facts.attempt_at(db, (order_id, cook_id, best.number))?.plan == best.plan
    }
}

export query mine(user: User, db: State, order_id: Text) -> History {
  claim if succeeds and db.is_valid() { result.is_of(db, order_id, user.id) }

  order = access.order(db, user, order_id)
  History(
    db,
    order.ticket,
    access.own_attempts(db, user, order_id),
    access.own_notes(db, user, order_id),
  )
}

// Returns the attempt's number. `seen` is the ticket that the cook planned for, so that they aren't
// judged against one that has been edited since.
export mutation hand_in(
  user: User,
  edit db: State,
  edit tx: Tx,
  order_id: Text,
  seen: Seen<Ticket>,
  plan: Plan,
) -> Int {
  // The plan is saved as it was sent, under the cook's next number.
  claim if succeeds {
    facts.attempt_at(db, (order_id, user.id, result)) == state.Attempt { plan, handed_in: tx.now }
  }

  // It's never judged against a ticket that the cook didn't plan for.
  claim if succeeds { db.orders.row(order_id)?.ticket == seen.value }

  // A cook's first clean plan for an open order is always taken.
  claim if (old db).is_valid()
      and user.role < Role.trainer.rank()
      and (old db).orders.row(order_id) is some(order)
      and order.status is :open
      and seen.value == order.ticket
      and schedule.clean_time(order.ticket, plan) is not none
      and not facts.has_clean_plan(old db, order_id, user.id) {
    succeeds
  }

  ticket = copy access.order_to_attempt(db, user, order_id).ticket
  seen.check_unchanged(
    ticket,
    message: "Your trainer has changed this order. Check your plan, and hand it in again.",
  )
  earlier = access.own_attempts(db, user, order_id)
  check_plan(ticket, earlier, plan)

  number = earlier.size + 1
  db.attempts.insert((order_id, user.id, number), Private(user.id, state.Attempt {
    plan,
    handed_in: tx.now,
  }))

  number
}

fn check_plan(ticket: Ticket, earlier: [state.Attempt], plan: Plan) {
  claim if succeeds { plan.size == ticket.items.size }

  // A cook's first clean plan is always taken.
  claim if schedule.clean_time(ticket, plan) is not none
      and earlier.all(it => schedule.clean_time(ticket, it.plan) is none) {
    succeeds
  }

  // A repeat never is, and after 50 attempts it takes only a clean plan that's faster than them
  // all.
  spec is_new = every it in earlier { it.plan != plan }
  spec is_best_yet = schedule.clean_time(ticket, plan) is some(minutes) and every it in earlier {
    if schedule.clean_time(ticket, it.plan) is some(other) { minutes < other }
  }

  claim succeeds
    == (plan.size == ticket.items.size and is_new and (earlier.size < 50 or is_best_yet))

  if plan.size != ticket.items.size { fail calls.invalid("Give each item a start minute.") }
  if earlier.find_where(attempt => attempt.plan == plan) is some(index) {
    fail calls.invalid("You've already handed in this plan, as attempt {index + 1}.")
  }

  if earlier.size >= free_attempts and not beats_best(ticket, earlier, plan) {
    fail calls.invalid(
      "After {free_attempts} attempts, you can only hand in a clean plan that beats your best."
    )
  }
}

fn beats_best(ticket: Ticket, earlier: [state.Attempt], plan: Plan) -> Bool {
  minutes = schedule.clean_time(ticket, plan) else return false
  best = scoring.fastest_clean(ticket, earlier) else return true
  minutes < best.minutes
}
