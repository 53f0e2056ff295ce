// What the server saves, and the rules that it follows. Rows are held in memory, and each change is
// synced to a log on disk before the reply is sent.
import server/members
import server/private_rows { Private }
import server/saved_state
import server/store
import ../share/schedule { Plan }
import ../share/ticket { Ticket }
import ./roles { Role }

// A form shows the message that follows each `where`.
pub type UserName = Text
  where not it.is_blank() and it.char_count() <= 100, "Enter a name of up to 100 characters."

pub type Title = Text
  where not it.is_blank() and it.char_count() <= 60, "Enter a title of up to 60 characters."

pub type Remark = Text where it.char_count() <= 500, "Keep it to 500 characters."

// Only trainers see a draft. Cooks can look at a closed order, but can't hand in plans for it.
pub type Status = draft | open | closed

// `model_plan` is the fastest clean plan, and shows that the order can be done.
pub data Order { title: Title, brief: Remark, ticket: Ticket, status: Status, model_plan: Plan }
  where schedule.clean_time(ticket, model_plan) is not none

pub fn Order.best_possible(self) -> Int {
  claim schedule.clean_time(@ticket, @model_plan) == result  // so a cook really can match it

  schedule.Schedule(@ticket, @model_plan).served
}

// No clean plan beats its best possible time.
pub spec fn Order.has_true_best_time(self) -> Bool {
  every plan: Plan {
    if schedule.clean_time(@ticket, plan) is some(minutes) { @best_possible() <= minutes }
  }
}

// Whether a plan is clean isn't saved. It's worked out from the ticket, which can no longer change.
pub data Attempt { plan: Plan, handed_in: Moment }

pub data Note { text: Remark, trainer_id: Text }

// The order's id, the cook's id, and the attempt's number, which counts from 1.
pub type AttemptKey = (Text, Text, Int)

pub type State {
  // By user id. Cooks know each other by these, since only trainers see email addresses.
  pub names: store.Table<Text, UserName> = store.Table(),
  pub orders: store.Table<Text, Order> = store.Table(),  // by id, which puts the oldest first
  pub notes: store.Table<AttemptKey, Private<Note>> = store.Table(),
  pub attempts: store.Table<AttemptKey, Private<Attempt>> = store.Table(),
}

pub State is store.Tables

pub fn State.has_attempts(self, order_id: Str) -> Bool { @attempts.count_under(order_id) > 0 }

// `invariants` makes this true of all the rows, so a claim about a query can take it as given.
pub spec fn State.is_valid(self) -> Bool {
  every key: AttemptKey {
    if @attempts.row(key) is some(attempt) {
      (order_id, cook_id, number) = key
      follows_another = number > 1 and @attempts.row((order_id, cook_id, number - 1)) is not none
      attempt.owner == cook_id and (number == 1 or follows_another)
    }
  }
    and every key: AttemptKey {
      if @notes.row(key) is some(note) { note.owner == key.1 and @attempts.row(key) is not none }
    }
}

spec fn State.has_true_best_times(self) -> Bool {
  every id: Text {
    if @orders.row(id) is some(order) { order.has_true_best_time() }
  }
}

pub proof fn new_state_is_valid() { claim State {}.is_valid() and State {}.has_true_best_times() }

pub const database = saved_state.Database<State>.new()

// Users sign in with an email address that they've shown is theirs. Their session is in a cookie.
pub const store_options: saved_state.Options = saved_state.Options {
  members: members.Options {
    token_transport: :cookie,
    names: :confirmed_emails,
    top_role: Role.admin.rank(),  // so that an admin who leaves can be removed by another
  },
}

pub State is saved_state.Stored {
  keeps_members = true
  keeps_jobs = true
  staff_role = Role.trainer.rank()  // The lowest rank for an export that takes `Staff`.

  // This runs after every change, whichever mutation, job or sign-up made it. If a rule is broken,
  // nothing is saved.
  fn rules(before: State, after: State, edit tx: saved_state.Tx) {
    State { names, orders, attempts, notes } = after
    is_trainer = tx.role >= Role.trainer.rank()

    only_own_name = names.all_changes(before.names, (member_id, _, _) => member_id == tx.user_id)
    tx.guard_rule("only a trainer can set someone else's name", only_own_name or is_trainer)

    by_trainer = orders.all_changes(before.orders, (_, _, _) => is_trainer)
    kept_by_trainer = tx.keeps_rule("only a trainer changes an order", by_trainer)
    proved require kept_by_trainer

    stays_as_attempted = orders.all_changes(before.orders, (id, old_order, new_order) => {
      was = old_order else return true
      if not after.has_attempts(id) { return true }
      order = new_order else return false
      order.ticket == was.ticket and (order.status != :draft or was.status is :draft)
    })

    kept_stays_as_attempted = tx.keeps_rule(
      "an order with attempts keeps its ticket, and stays in sight",
      stays_as_attempted,
    )
    proved require kept_stays_as_attempted

    are_final = attempts.all_old_rows(before.attempts, _ => false)
    kept_are_final = tx.keeps_rule("an attempt is never changed or removed", are_final)
    proved require kept_are_final

    are_own = attempts.all_changes(before.attempts, ((_, cook_id, _), _, row) => {
      not is_trainer and cook_id == tx.user_id and row?.owner == cook_id
    })

    kept_are_own = tx.keeps_rule("only a cook hands in a plan, and only in their own name", are_own)
    proved require kept_are_own

    fit_open_orders = attempts.all_changes(before.attempts, ((order_id, _, _), _, new_row) => {
      row = new_row else return true
      order = orders.get(order_id) else return false
      attempt = row.read(private_rows.read_as(row.owner)) else return false
      order.status is :open and attempt.plan.size == order.ticket.items.size
    })

    kept_fit_open_orders =
      tx.keeps_rule("a plan is for an open order, and has a start for each item", fit_open_orders)
    proved require kept_fit_open_orders

    notes_by_trainer = notes.all_changes(before.notes, (_, _, _) => is_trainer)
    kept_notes_by_trainer = tx.keeps_rule("only a trainer writes a note", notes_by_trainer)
    proved require kept_notes_by_trainer

    // These two are only proved, and never run. The `if` leaves out the tests that break rules on
    // purpose.
    if not tx.skips_proof {
      proved require if before.is_valid() { after.is_valid() }
      proved require if before.has_true_best_times() { after.has_true_best_times() }
    }
  }

  // These also run after every change. A new release tests all the saved rows by them too, and
  // doesn't start if one is false.
  fn invariants(before: State, after: State, edit checks: saved_state.Checks) {
    State { attempts, notes, .. } = after

    are_numbered = attempts.all_changes(before.attempts, ((order_id, cook_id, number), _, row) => {
      if row is none { return not attempts.has((order_id, cook_id, number + 1)) }
      number == 1 or (number > 1 and attempts.has((order_id, cook_id, number - 1)))
    })

    checks.guard_rule("a cook's attempts are numbered from 1, without a gap", are_numbered)

    are_owned = attempts.all_changes(
      before.attempts,
      ((_, cook_id, _), _, row) => row is none or row?.owner == cook_id,
    )
    checks.guard_rule("an attempt is owned by its cook", are_owned)

    // This can be broken by saving a note, or by removing an attempt.
    are_attached = notes.all_changes(
      before.notes,
      (key, _, row) => row is none or attempts.has(key),
    )
      and attempts.all_changes(
        before.attempts,
        (key, _, row) => row is not none or not notes.has(key),
      )
    checks.guard_rule("a note is on an attempt that exists", are_attached)

    are_addressed = notes.all_changes(
      before.notes,
      ((_, cook_id, _), _, row) => row is none or row?.owner == cook_id,
    )
    checks.guard_rule("a note is owned by its attempt's cook", are_addressed)

    proved require if before.is_valid() and checks.have_passed() { after.is_valid() }
  }
}
