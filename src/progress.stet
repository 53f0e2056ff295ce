// What trainers see of how the cooks are doing.
import calls
import fields
import unicode
import server/backend { Staff, User }
import server/members { Members }
import server/saved_state
import ../share/schedule { Plan }
import ../share/ticket { Ticket }
import ./access
import ./account
import ./attempts { History }
import ./facts
import ./roles { Role }
import ./scoring
import ./state { database, State }

// How one cook has done at one order.
pub data Standing {
  cook_id: Text,
  name: Text,
  email: Text,
  attempts: Int,
  best_minutes: Int?,
  last_tried: Moment?,
}

pub Standing is fields.Fields

// `model_plan` is a plan that takes the best possible time.
pub data OrderProgress { best_possible: Int, model_plan: Plan, standings: List<Standing> }

pub data CookProgress { name: Text, email: Text, history: History }

// The ids of the cooks who can sign in.
fn current_cooks(accounts: Members) -> List<Text> {
  accounts.list().items
    .filter(
      member => member.role == Role.cook.rank() and not member.disabled and not member.invited
    )
    .map(member => member.id)
}

// This is for a current cook, or one who has made an attempt.
fn email_of(accounts: Members, staff: Staff, cook_id: Str) -> Text {
  access.email_for_trainer(accounts, staff, cook_id)
    else panic("only an invitee's account is ever removed")
}

fn standing(
  db: State,
  accounts: Members,
  staff: Staff,
  order_id: Str,
  ticket: Ticket,
  cook_id: Str,
) -> Standing {
  claim if db.is_valid() and db.orders.row(order_id)?.ticket == ticket {
    result.cook_id == cook_id
      and facts.is_record(db, order_id, cook_id, result.attempts, result.best_minutes)
  }

  tried = access.attempts_for_trainer(db, staff, order_id, cook_id)
  Standing {
    cook_id,
    name: account.name_of(db, cook_id),
    email: email_of(accounts, staff, cook_id),
    attempts: tried.size,
    best_minutes: scoring.fastest_clean(ticket, tried)?.minutes,
    last_tried: tried.last()?.handed_in,
  }
}

// This has every cook, and also anyone who tried the order before they left or were promoted.
export query of_order(staff: Staff, order_id: Text) -> OrderProgress {
  (db, accounts) = (database.state(), database.members())
  order = access.order_for_trainer(db, staff, order_id)
  var cook_ids = Set.of(current_cooks(accounts))
  for cook_id in access.cooks_for_trainer(db, staff, order_id) { _ = cook_ids.add(cook_id) }

  var standings = List<Standing>()
  for cook_id in cook_ids {
    standings.push(standing(db, accounts, staff, order_id, order.ticket, cook_id))
  }

  standings.sort_by(it => (unicode.name_key(it.name), unicode.name_key(it.email)))
  OrderProgress { best_possible: order.best_possible(), model_plan: order.model_plan, standings }
}

export query of_cook(staff: Staff, order_id: Text, cook_id: Text) -> CookProgress {
  claim if succeeds {
    any saved_state.Database<State>.state() returned saved {
      if saved.is_valid() { result.history.is_of(saved, order_id, cook_id) }
    }
  }

  (db, accounts) = (database.state(), database.members())
  order = access.order_for_trainer(db, staff, order_id)
  (some(name), some(email)) = (
    db.names.get(cook_id),
    access.email_for_trainer(accounts, staff, cook_id),
  ) else fail calls.not_found("There's no such cook.")
  tried = access.attempts_for_trainer(db, staff, order_id, cook_id)
  notes = access.notes_for_trainer(db, staff, order_id, cook_id)
  CookProgress { name, email, history: History(db, order.ticket, tried, notes) }
}

// ## The whole class

// `standings` has one for each of the class's `cooks`, in the same order.
pub data OrderColumn { id: Text, title: Text, best_possible: Int, standings: List<Standing> }
pub data Cook { id: Text, name: Text, email: Text, clean_orders: Int }

pub Cook is fields.Fields

pub data ClassProgress { cooks: List<Cook>, orders: List<OrderColumn> }

// Every current cook's standing at every order that isn't a draft.
export query of_class(staff: Staff) -> ClassProgress {
  (db, accounts) = (database.state(), database.members())
  cook_ids = current_cooks(accounts)
  orders = access.orders(db, User.of_staff(staff))
    .filter(((_, order)) => order.status != :draft)
    .map(((id, order)) => OrderColumn {
      id,
      title: order.title,
      best_possible: order.best_possible(),
      standings: cook_ids.map(cook_id => standing(db, accounts, staff, id, order.ticket, cook_id)),
    })

  cooks = List.filled_by(cook_ids.size, i => Cook {
    id: cook_ids[i],
    name: account.name_of(db, cook_ids[i]),
    email: email_of(accounts, staff, cook_ids[i]),
    clean_orders: orders.count(order => order.standings[i].best_minutes is not none),
  })

  ClassProgress { cooks, orders }
}
