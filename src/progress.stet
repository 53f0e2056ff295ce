// What trainers see of how the cooks are doing.
import calls
import fields
import unicode
import server/backend { Staff, User }
import server/members { Members }
import server/saved_state { Database }
import ../share/schedule { Plan }
import ../share/ticket { Ticket }
import ./access
import ./account
import ./attempts { History }
import ./facts
import ./roles { Role }
import ./scoring
import ./state { database, State }

// How one cook has done at one order.
pub data Standing {
  cook_id: Text,
  name: Text,
  email: Text,
  attempts: Int,
  best_minutes: Int?,
  last_tried: Moment?,
}

pub Standing is fields.Fields

// Its address, its count of attempts and its best time are all those of one cook.
spec fn Standing.is_true(self, db: State, accounts: Members, order_id: Str) -> Bool {
  opaque
  accounts.get(@cook_id)?.name == @email
    and if db.is_valid() {
      facts.is_record(db, order_id, @cook_id, @attempts, @best_minutes)
    }
}

// `model_plan` is a plan that takes the best possible time.
pub data OrderProgress { best_possible: Int, model_plan: Plan, standings: List<Standing> }

pub data CookProgress { name: Text, email: Text, history: History }

// The ids of the cooks who can sign in.
fn current_cooks(accounts: Members) -> List<Text> {
  accounts.list().items
    .filter(
      member => member.role == Role.cook.rank() and not member.disabled and not member.invited
    )
    .map(member => member.id)
}

// This is for a current cook, or one who has made an attempt. Read `accounts` after the attempts,
// so that it has everyone who made one.
fn email_of(accounts: Members, staff: Staff, cook_id: Str) -> Text {
  access.email_for_trainer(accounts, staff, cook_id)
    else panic("only an invitee's account is ever removed")
}

fn standing(
  db: State,
  accounts: Members,
  staff: Staff,
  order_id: Str,
  ticket: Ticket,
  cook_id: Str,
) -> Standing {
  claim result.cook_id == cook_id
  claim if db.orders.row(order_id)?.ticket == ticket { result.is_true(db, accounts, order_id) }

  tried = access.attempts_for_trainer(db, staff, order_id, cook_id)
  Standing {
    cook_id,
    name: account.name_of(db, cook_id),
    email: email_of(accounts, staff, cook_id),
    attempts: tried.size,
    best_minutes: scoring.fastest_clean(ticket, tried)?.minutes,
    last_tried: tried.last()?.handed_in,
  }
}

// This has every cook, and also anyone who tried the order before they left or were promoted.
export query of_order(staff: Staff, order_id: Text) -> OrderProgress {
  claim if succeeds {
    any Database<State>.state() returned saved {
      any Database<State>.members() returned known {
        every it in result.standings { it.is_true(saved, known, order_id) }
      }
    }
  }

  (db, accounts) = (database.state(), database.members())
  order = access.order_for_trainer(db, staff, order_id)
  var cook_ids = Set.of(current_cooks(accounts))
  for cook_id in access.cooks_for_trainer(db, staff, order_id) { _ = cook_ids.add(cook_id) }

  var standings = List<Standing>()
  for cook_id in cook_ids {
    invariant every it in standings { it.is_true(db, accounts, order_id) }

    standings.push(standing(db, accounts, staff, order_id, order.ticket, cook_id))
  }

  standings.sort_by(it => (unicode.name_key(it.name), unicode.name_key(it.email)))
  OrderProgress { best_possible: order.best_possible(), model_plan: order.model_plan, standings }
}

export query of_cook(staff: Staff, order_id: Text, cook_id: Text) -> CookProgress {
  claim if succeeds {
    any Database<State>.state() returned saved {
      if saved.is_valid() { result.history.is_of(saved, order_id, cook_id) }
    }
  }

  claim if succeeds {
    any Database<State>.members() returned known { known.get(cook_id)?.name == result.email }
  }

  (db, accounts) = (database.state(), database.members())
  order = access.order_for_trainer(db, staff, order_id)
  (some(name), some(email)) = (
    db.names.get(cook_id),
    access.email_for_trainer(accounts, staff, cook_id),
  ) else fail calls.not_found("There's no such cook.")
  tried = access.attempts_for_trainer(db, staff, order_id, cook_id)
  notes = access.notes_for_trainer(db, staff, order_id, cook_id)
  CookProgress { name, email, history: History(db, order.ticket, tried, notes) }
}

// ## The whole class

// `standings` has one for each of the class's `cooks`, in the same order.
pub data OrderColumn { id: Text, title: Text, best_possible: Int, standings: List<Standing> }
pub data Cook { id: Text, name: Text, email: Text, clean_orders: Int }

pub Cook is fields.Fields

pub data ClassProgress { cooks: List<Cook>, orders: List<OrderColumn> }

// Every current cook's standing at every order that isn't a draft.
export query of_class(staff: Staff) -> ClassProgress {
  // Closing an order loses no results.
  claim if succeeds {
    any Database<State>.state() returned saved {
      every id: Text {
        (any it in result.orders { it.id == id })
          == (saved.orders.row(id) is some(order) and order.status != :draft)
      }
    }
  }

  // Each row has one cook's address, and that same cook's results.
  claim if succeeds {
    any Database<State>.state() returned saved {
      any Database<State>.members() returned known {
        every i, cook in result.cooks {
          known.get(cook.id)?.name == cook.email and every order in result.orders {
            order.standings.size == result.cooks.size
              and order.standings[i].cook_id == cook.id
              and order.standings[i].is_true(saved, known, order.id)
          }
        }
      }
    }
  }

  (db, accounts) = (database.state(), database.members())
  cook_ids = current_cooks(accounts)
  shown = access.orders(db, User.of_staff(staff)).filter(((_, order)) => order.status != :draft)
  prove every id: Text {
    if db.orders.row(id) is some(order) and order.status != :draft { shown.has((id, order)) }
  }

  prove every row in shown { db.orders.row(row.0) == row.1 }
  orders = shown.map(((id, order)) => OrderColumn {
    id,
    title: order.title,
    best_possible: order.best_possible(),
    standings: cook_ids.map(cook_id => standing(db, accounts, staff, id, order.ticket, cook_id)),
  })

  prove every order in orders {
    order.standings.size == cook_ids.size and every i in 0..cook_ids.size {
      order.standings[i].cook_id == cook_ids[i]
        and order.standings[i].is_true(db, accounts, order.id)
    }
  }

  cooks = List.filled_by(cook_ids.size, i => Cook {
    id: cook_ids[i],
    name: account.name_of(db, cook_ids[i]),
    email: email_of(accounts, staff, cook_ids[i]),
    clean_orders: orders.count(order => order.standings[i].best_minutes is not none),
  })

  ClassProgress { cooks, orders }
}
