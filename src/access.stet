// Who may see and do what. Queries and mutations get their rows from these functions, and don't
// test the user themselves.
import calls
import server/backend { Staff, User }
import server/private_rows
import ../share/schedule
import ./roles { Role }
import ./scoring { Best }
import ./state { Attempt, Note, Order, State }

pub fn is_trainer(user: User) -> Bool { user.role >= Role.trainer.rank() }

// ## Orders

fn may_see(user: User, order: Order) -> Bool { order.status != :draft or is_trainer(user) }

// The orders that `user` may see, with their ids, oldest first.
pub fn orders(db: State, user: User) -> List<(Text, Order)> {
  db.orders.all().to_list().filter(((_, order)) => may_see(user, order))
}

// A cook gets the same answer for a draft as for an order that doesn't exist.
pub fn order(db: State, user: User, id: Str) -> Order {
  claim if succeeds { result.status != :draft or user.role >= Role.trainer.rank() }

  if db.orders.get(id) is some(saved) and may_see(user, saved) { return saved }
  fail calls.not_found("That order isn't on the rail. It may have been taken down.")
}

pub fn order_for_trainer(db: State, staff: Staff, id: Str) -> Order {
  order(db, User.of_staff(staff), id)
}

pub fn order_to_attempt(db: State, user: User, id: Str) -> Order {
  saved = order(db, user, id)
  if is_trainer(user) {
    fail calls.forbidden("Trainers can try an order, but only cooks hand in plans.")
  }

  if saved.status != :open {
    fail calls.forbidden("Your trainer has closed this order, so it takes no more plans.")
  }

  saved
}

// ## Attempts

// This is the only way to look inside attempts. It tests nothing, so it's private to this file.
fn attempts_of(db: State, order_id: Str, cook_id: Str) -> List<Attempt> {
  reader = private_rows.read_as(cook_id)
  db.attempts.all().under((order_id, cook_id)).values().filter_map(row => copy row.read(reader))
}

pub fn own_attempts(db: State, user: User, order_id: Str) -> List<Attempt> {
  attempts_of(db, order_id, user.id)
}

pub fn attempts_for_trainer(
  db: State,
  _staff: Staff,
  order_id: Str,
  cook_id: Str,
) -> List<Attempt> {
  attempts_of(db, order_id, cook_id)
}

// The ids of the cooks who have attempted an order.
fn cooks_at(db: State, order_id: Str) -> List<Text> {
  db.attempts.all().under(order_id).keys().filter(key => key.2 == 1).map(key => key.1)
}

pub fn cooks_for_trainer(db: State, _staff: Staff, order_id: Str) -> List<Text> {
  cooks_at(db, order_id)
}

// Each cook's id and fastest clean plan, or none if `user` may not see them yet.
pub fn class_bests(db: State, user: User, order_id: Str) -> List<(Text, Best)>? {
  claim if succeeds {
    db.orders.row(order_id) is some(saved)
      and (result is not none)
        == (user.role >= Role.trainer.rank() or any own in attempts_of(db, order_id, user.id) {
          schedule.clean_time(saved.ticket, own.plan) is not none
        })
  }

  ticket = copy order(db, user, order_id).ticket
  has_clean_plan = scoring.fastest_clean(ticket, attempts_of(db, order_id, user.id)) is not none
  if not (has_clean_plan or is_trainer(user)) { return none }

  cooks_at(db, order_id).filter_map(cook_id => {
    (copy cook_id, try scoring.fastest_clean(ticket, attempts_of(db, order_id, cook_id)))
  })
}

// ## Notes

// Like `attempts_of`, this tests nothing. It gives each note by its attempt's number.
fn notes_to(db: State, order_id: Str, cook_id: Str) -> Map<Int, Note> {
  reader = private_rows.read_as(cook_id)
  var notes = Map<Int, Note>()
  for row in db.notes.all().under((order_id, cook_id)) {
    stored = row.value()
    if stored.read(reader) is some(note) { notes[row.key().2] = note }
  }

  notes
}

pub fn own_notes(db: State, user: User, order_id: Str) -> Map<Int, Note> {
  notes_to(db, order_id, user.id)
}

pub fn notes_for_trainer(db: State, _staff: Staff, order_id: Str, cook_id: Str) -> Map<Int, Note> {
  notes_to(db, order_id, cook_id)
}
