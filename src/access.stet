// Who may see and do what. Queries and mutations get their rows from these functions, and don't
// test the user themselves.
part proofs/walks

import calls
import server/backend { Staff, User }
import server/members { Members }
import server/private_rows { Private }
import ../share/schedule { Plan }
import ../share/ticket { Ticket }
import ./facts { are_attempts_of, are_notes_to }
import ./roles { Role }
import ./scoring
import ./state { Attempt, AttemptKey, Note, Order, State }

pub fn is_trainer(user: User) -> Bool { user.role >= Role.trainer.rank() }

// ## Addresses

// An account's `name` is its email address. It's none if there's no such account.
pub fn email_for_trainer(accounts: Members, _staff: Staff, cook_id: Str) -> Text? {
  accounts.get(cook_id)?.name
}

// ## Orders

fn may_see(user: User, order: Order) -> Bool { order.status != :draft or is_trainer(user) }

// The orders that `user` may see, with their ids, oldest first.
pub fn orders(db: State, user: User) -> List<(Text, Order)> {
  claim result == db.orders.entries()
    .filter(((_, order)) => order.status != :draft or user.role >= Role.trainer.rank())

  db.orders.all().to_list().filter(((_, order)) => may_see(user, order))
}

// A cook gets the same answer for a draft as for an order that doesn't exist.
pub fn order(db: State, user: User, id: Str) -> Order {
  claim if succeeds { result.status != :draft or user.role >= Role.trainer.rank() }
  claim if succeeds { db.orders.row(id) == result }
  claim succeeds
    == (db.orders.row(id) is some(saved)
      and (saved.status != :draft or user.role >= Role.trainer.rank()))

  if db.orders.get(id) is some(saved) and may_see(user, saved) { return saved }
  fail calls.not_found("That order isn't on the rail. It may have been taken down.")
}

pub fn order_for_trainer(db: State, staff: Staff, id: Str) -> Order {
  order(db, User.of_staff(staff), id)
}

pub fn order_to_attempt(db: State, user: User, id: Str) -> Order {
  saved = order(db, user, id)
  if is_trainer(user) {
    fail calls.forbidden("Trainers can try an order, but only cooks hand in plans.")
  }

  if saved.status != :open {
    fail calls.forbidden("Your trainer has closed this order, so it takes no more plans.")
  }

  saved
}

// ## Attempts

// This is the only way to look inside attempts. It tests nothing, so it's private to this file.
fn attempts_of(db: State, order_id: Str, cook_id: Str) -> List<Attempt> {
  claim if db.is_valid() { are_attempts_of(result, db, order_id, cook_id) }

  reader = private_rows.read_as(cook_id)
  rows = db.attempts.all().under((order_id, cook_id)).to_list()
  proof rows_are_attempts(db, order_id, cook_id, rows)
  found = rows.filter_map(((_, row)) => copy row.read(reader))

  // Each row is the cook's own, so none is dropped.
  prove if db.is_valid() {
    found.size == rows.size and every i in 0..rows.size { rows[i].1.read(reader) == found[i] }
  }

  found
}

pub fn own_attempts(db: State, user: User, order_id: Str) -> List<Attempt> {
  claim if db.is_valid() { are_attempts_of(result, db, order_id, user.id) }

  attempts_of(db, order_id, user.id)
}

pub fn attempts_for_trainer(
  db: State,
  _staff: Staff,
  order_id: Str,
  cook_id: Str,
) -> List<Attempt> {
  attempts_of(db, order_id, cook_id)
}

// The ids of the cooks who have attempted an order. Each of them has an attempt that's number 1.
fn cooks_at(db: State, order_id: Str) -> List<Text> {
  claim every cook_id: Text {
    result.has(cook_id) == (db.attempts.row((order_id, cook_id, 1)) is not none)
  }

  claim every j in 0..result.size {
    every i in 0..j { result[i] < result[j] }
  }

  keys = db.attempts.all().under(order_id).keys()
  proof first_attempts_rise(db, order_id, keys)
  keys.filter(key => key.2 == 1).map(key => key.1)
}

pub fn cooks_for_trainer(db: State, _staff: Staff, order_id: Str) -> List<Text> {
  cooks_at(db, order_id)
}

// One cook's fastest clean plan, which is all that classmates may learn of their attempts. It
// leaves out the attempt's number, which would tell how many tries they took.
pub data PersonalBest { cook_id: Text, minutes: Int, plan: Plan, handed_in: Moment }

// Each cook's fastest clean plan, or none if `user` may not see them yet.
pub fn personal_bests(db: State, user: User, order_id: Str) -> List<PersonalBest>? {
  claim if succeeds {
    db.orders.row(order_id) is some(saved)
      and (result is not none)
        == (user.role >= Role.trainer.rank() or any own in attempts_of(db, order_id, user.id) {
          schedule.clean_time(saved.ticket, own.plan) is not none
        })
  }

  claim if succeeds and db.is_valid() {
    (result is not none)
      == (user.role >= Role.trainer.rank() or facts.has_clean_plan(db, order_id, user.id))
  }

  claim if succeeds and db.is_valid() and result is some(bests) {
    facts.are_personal_bests(bests, db, order_id)
  }

  ticket = copy order(db, user, order_id).ticket
  has_clean_plan = scoring.fastest_clean(ticket, attempts_of(db, order_id, user.id)) is not none
  if not (has_clean_plan or is_trainer(user)) { return none }

  all_bests(db, order_id, ticket)
}

fn all_bests(db: State, order_id: Str, ticket: Ticket) -> List<PersonalBest> {
  claim if db.is_valid() and db.orders.row(order_id)?.ticket == ticket {
    facts.are_personal_bests(result, db, order_id)
  }

  cook_ids = cooks_at(db, order_id)
  proof nobody_is_missed(db, order_id)
  var bests = List<PersonalBest>()
  for done, cook_id in cook_ids {
    invariant every best in bests { cook_ids[..done].has(best.cook_id) }
    invariant every j in 0..bests.size {
      every i in 0..j { bests[i].cook_id < bests[j].cook_id }
    }

    invariant if db.is_valid() and db.orders.row(order_id)?.ticket == ticket {
      every best: PersonalBest {
        bests.has(best)
          == (cook_ids[..done].has(best.cook_id) and facts.is_personal_best(db, order_id, best))
      }
    }

    if best_of(db, order_id, ticket, cook_id) is some(best) { bests.push(best) }
  }

  bests
}

fn best_of(db: State, order_id: Str, ticket: Ticket, cook_id: Str) -> PersonalBest? {
  claim if result is some(best) { best.cook_id == cook_id }
  claim if db.is_valid() and db.orders.row(order_id)?.ticket == ticket {
    every best: PersonalBest {
      if best.cook_id == cook_id {
        (result == best) == facts.is_personal_best(db, order_id, best)
      }
    }
  }

  best = try scoring.fastest_clean(ticket, attempts_of(db, order_id, cook_id))
  PersonalBest { cook_id, minutes: best.minutes, plan: best.plan, handed_in: best.handed_in }
}

// ## Notes

// Like `attempts_of`, this tests nothing. It gives each note by its attempt's number.
fn notes_to(db: State, order_id: Str, cook_id: Str) -> Map<Int, Note> {
  claim if db.is_valid() { are_notes_to(result, db, order_id, cook_id) }

  reader = private_rows.read_as(cook_id)
  var notes = Map<Int, Note>()
  for row in db.notes.all().under((order_id, cook_id)) {
    invariant if db.is_valid() {
      every number: Int {
        notes.get(number)
          == if _rest.rows_left().has((order_id, cook_id, number)) {
            none
          } else {
            facts.note_at(db, (order_id, cook_id, number))
          }
      }
    }

    stored = row.value()
    if stored.read(reader) is some(note) { notes[row.key().2] = note }
  }

  notes
}

pub fn own_notes(db: State, user: User, order_id: Str) -> Map<Int, Note> {
  claim if db.is_valid() { are_notes_to(result, db, order_id, user.id) }

  notes_to(db, order_id, user.id)
}

pub fn notes_for_trainer(db: State, _staff: Staff, order_id: Str, cook_id: Str) -> Map<Int, Note> {
  notes_to(db, order_id, cook_id)
}
