// Who may see and do what. Queries and mutations get their rows from these functions, and don't
// test the user themselves.
import calls
import server/backend { Staff, User }
import server/private_rows
import ../share/schedule { Plan }
import ../share/ticket { Ticket }
import ./facts { are_attempts_of, are_notes_to }
import ./roles { Role }
import ./scoring
import ./state { Attempt, AttemptKey, Note, Order, State }

pub fn is_trainer(user: User) -> Bool { user.role >= Role.trainer.rank() }

// ## Orders

fn may_see(user: User, order: Order) -> Bool { order.status != :draft or is_trainer(user) }

// The orders that `user` may see, with their ids, oldest first.
pub fn orders(db: State, user: User) -> List<(Text, Order)> {
  claim result == db.orders.entries()
    .filter(((_, order)) => order.status != :draft or user.role >= Role.trainer.rank())

  db.orders.all().to_list().filter(((_, order)) => may_see(user, order))
}

// A cook gets the same answer for a draft as for an order that doesn't exist.
pub fn order(db: State, user: User, id: Str) -> Order {
  claim if succeeds { result.status != :draft or user.role >= Role.trainer.rank() }
  claim if succeeds { db.orders.row(id) == result }
  claim succeeds
    == (db.orders.row(id) is some(saved)
      and (saved.status != :draft or user.role >= Role.trainer.rank()))

  if db.orders.get(id) is some(saved) and may_see(user, saved) { return saved }
  fail calls.not_found("That order isn't on the rail. It may have been taken down.")
}

pub fn order_for_trainer(db: State, staff: Staff, id: Str) -> Order {
  order(db, User.of_staff(staff), id)
}

pub fn order_to_attempt(db: State, user: User, id: Str) -> Order {
  saved = order(db, user, id)
  if is_trainer(user) {
    fail calls.forbidden("Trainers can try an order, but only cooks hand in plans.")
  }

  if saved.status != :open {
    fail calls.forbidden("Your trainer has closed this order, so it takes no more plans.")
  }

  saved
}

// ## Attempts

// This is the only way to look inside attempts. It tests nothing, so it's private to this file.
fn attempts_of(db: State, order_id: Str, cook_id: Str) -> List<Attempt> {
  claim if db.is_valid() { are_attempts_of(result, db, order_id, cook_id) }

  reader = private_rows.read_as(cook_id)
  rows = db.attempts.all().under((order_id, cook_id)).to_list()
  spec numbers = rows.map(row => row.0.2)

  // The walk gives each of the cook's rows once, in order. With no gaps, that's 1, 2, 3 and so on.
  prove every i in 0..rows.size {
    db.attempts.row((order_id, cook_id, numbers[i])) == rows[i].1
  }

  prove every j in 0..rows.size {
    every i in 0..j { numbers[i] < numbers[j] }
  }

  prove every number: Int {
    if db.attempts.row((order_id, cook_id, number)) is not none { numbers.has(number) }
  }

  prove if db.is_valid() {
    every i in 0..rows.size { numbers[i] == i + 1 }
  } by {
    count_from_one(numbers, numbers.size)
  }

  found = rows.filter_map(((_, row)) => copy row.read(reader))
  prove if db.is_valid() {
    every i in 0..rows.size { rows[i].1.read(reader) is not none }
  }

  prove if db.is_valid() {
    found.size == rows.size and every i in 0..rows.size { rows[i].1.read(reader) == found[i] }
  }

  found
}

// Rising numbers that each follow another, back to 1, are 1, 2, 3 and so on.
proof fn count_from_one(numbers: [Int], count: Int) {
  require 0 <= count <= numbers.size
  require every j in 0..numbers.size {
    every i in 0..j { numbers[i] < numbers[j] }
  }

  require every number in numbers { number == 1 or (number > 1 and numbers.has(number - 1)) }
  claim every i in 0..count { numbers[i] == i + 1 }

  if count > 0 { count_from_one(numbers, count - 1) }
}

pub fn own_attempts(db: State, user: User, order_id: Str) -> List<Attempt> {
  claim if db.is_valid() { are_attempts_of(result, db, order_id, user.id) }

  attempts_of(db, order_id, user.id)
}

pub fn attempts_for_trainer(
  db: State,
  _staff: Staff,
  order_id: Str,
  cook_id: Str,
) -> List<Attempt> {
  attempts_of(db, order_id, cook_id)
}

// The ids of the cooks who have attempted an order.
fn cooks_at(db: State, order_id: Str) -> List<Text> {
  // It only looks for first attempts, but that misses nobody.
  claim every key: AttemptKey {
    if db.is_valid() and key.0 == order_id and db.attempts.row(key) is not none {
      result.has(key.1)
    }
  } by {
    state.has_a_first(db, key)
  }

  claim every cook_id: Text {
    result.has(cook_id) == (db.attempts.row((order_id, cook_id, 1)) is not none)
  }

  claim every j in 0..result.size {
    every i in 0..j { result[i] < result[j] }
  }

  keys = db.attempts.all().under(order_id).keys()
  prove every key in keys { key.0 == order_id and db.attempts.row(key) is not none }
  firsts = keys.filter(key => key.2 == 1)
  prove every key in firsts {
    key.0 == order_id and key.2 == 1 and db.attempts.row((order_id, key.1, 1)) is not none
  }

  prove every j in 0..keys.size {
    every i in 0..j {
      keys[i].1 < keys[j].1 or (keys[i].1 == keys[j].1 and keys[i].2 < keys[j].2)
    }
  }

  prove every j in 0..firsts.size {
    every i in 0..j { firsts[i].1 < firsts[j].1 }
  }

  firsts.map(key => key.1)
}

pub fn cooks_for_trainer(db: State, _staff: Staff, order_id: Str) -> List<Text> {
  cooks_at(db, order_id)
}

// All that classmates may learn of a cook's attempts. It leaves out the attempt's number, which
// would tell how many tries they took.
pub data ClassBest { cook_id: Text, minutes: Int, plan: Plan, handed_in: Moment }

// Each cook's fastest clean plan, or none if `user` may not see them yet.
pub fn class_bests(db: State, user: User, order_id: Str) -> List<ClassBest>? {
  claim if succeeds {
    db.orders.row(order_id) is some(saved)
      and (result is not none)
        == (user.role >= Role.trainer.rank() or any own in attempts_of(db, order_id, user.id) {
          schedule.clean_time(saved.ticket, own.plan) is not none
        })
  }

  claim if succeeds and db.is_valid() {
    (result is not none)
      == (user.role >= Role.trainer.rank() or facts.has_clean_plan(db, order_id, user.id))
  }

  claim if succeeds and db.is_valid() and result is some(bests) {
    facts.are_class_bests(bests, db, order_id)
  }

  ticket = copy order(db, user, order_id).ticket
  has_clean_plan = scoring.fastest_clean(ticket, attempts_of(db, order_id, user.id)) is not none
  if not (has_clean_plan or is_trainer(user)) { return none }

  all_bests(db, order_id, ticket)
}

fn all_bests(db: State, order_id: Str, ticket: Ticket) -> List<ClassBest> {
  claim if db.is_valid() and db.orders.row(order_id)?.ticket == ticket {
    facts.are_class_bests(result, db, order_id)
  }

  cook_ids = cooks_at(db, order_id)
  var bests = List<ClassBest>()
  for done, cook_id in cook_ids {
    invariant every best in bests { cook_ids[..done].has(best.cook_id) }
    invariant every j in 0..bests.size {
      every i in 0..j { bests[i].cook_id < bests[j].cook_id }
    }

    invariant if db.is_valid() and db.orders.row(order_id)?.ticket == ticket {
      every best: ClassBest {
        bests.has(best)
          == (cook_ids[..done].has(best.cook_id) and facts.is_class_best(db, order_id, best))
      }
    }

    if best_of(db, order_id, ticket, cook_id) is some(best) { bests.push(best) }
  }

  bests
}

fn best_of(db: State, order_id: Str, ticket: Ticket, cook_id: Str) -> ClassBest? {
  claim if result is some(best) { best.cook_id == cook_id }
  claim if db.is_valid() and db.orders.row(order_id)?.ticket == ticket {
    every best: ClassBest {
      if best.cook_id == cook_id { (result == best) == facts.is_class_best(db, order_id, best) }
    }
  }

  best = try scoring.fastest_clean(ticket, attempts_of(db, order_id, cook_id))
  ClassBest { cook_id, minutes: best.minutes, plan: best.plan, handed_in: best.handed_in }
}

// ## Notes

// Like `attempts_of`, this tests nothing. It gives each note by its attempt's number.
fn notes_to(db: State, order_id: Str, cook_id: Str) -> Map<Int, Note> {
  claim if db.is_valid() { are_notes_to(result, db, order_id, cook_id) }

  reader = private_rows.read_as(cook_id)
  var notes = Map<Int, Note>()
  for row in db.notes.all().under((order_id, cook_id)) {
    invariant if db.is_valid() {
      every number: Int {
        notes.get(number)
          == if _rest.rows_left().has((order_id, cook_id, number)) {
            none
          } else {
            facts.note_at(db, (order_id, cook_id, number))
          }
      }
    }

    stored = row.value()
    if stored.read(reader) is some(note) { notes[row.key().2] = note }
  }

  notes
}

pub fn own_notes(db: State, user: User, order_id: Str) -> Map<Int, Note> {
  claim if db.is_valid() { are_notes_to(result, db, order_id, user.id) }

  notes_to(db, order_id, user.id)
}

pub fn notes_for_trainer(db: State, _staff: Staff, order_id: Str, cook_id: Str) -> Map<Int, Note> {
  notes_to(db, order_id, cook_id)
}
