// How trainers write orders, and open, close and delete them.
import calls { Edit, Seen }
import cores
import error
import server/backend { After, Request, Staff, Tx }
import ../share/schedule { Plan }
import ../share/ticket { Station, Ticket, has_steps_or_rests }
import ./access
import ./orders { Order, Status }
import ./plain_solver
import ./state { Remark, State, Title, database }
import ./step_solver

// The parts of an order that its form edits.
pub data Details { title: Title, brief: Remark, ticket: Ticket }

fn Details.new(saved: state.Order) -> Details {
  Details { title: saved.title, brief: saved.brief, ticket: saved.ticket }
}

pub type Solution = fastest(Plan) | impossible(reason: Text) | too_tangled(reason: Text)

// The editor asks this as the trainer types.
export query solve(_: Staff, ticket: Ticket) -> Solution {
  cores.compute(() => solution_for(ticket)) else fail error.unavailable(code: "busy")
}

fn solution_for(ticket: Ticket) -> Solution {
  claim if result is :too_tangled(_) { has_steps_or_rests(ticket.items) }
  claim if result is :fastest(plan) { schedule.clean_time(ticket, plan) is not none }

  // An order that can be done is never called impossible, or given a time that can be beaten.
  claim every other: Plan {
    if schedule.clean_time(ticket, other) is some(minutes) {
      match result {
        :fastest(plan) => schedule.clean_time(ticket, plan) is some(own) and own <= minutes
        :impossible(_) => false
        :too_tangled(_) => true
      }
    }
  }

  if not has_steps_or_rests(ticket.items) { return plain_solution_for(ticket) }
  match step_solver.solve(ticket) {
    :fastest(plan) => :fastest(plan)
    :needs_later_start =>
      :impossible("No plan can be clean, because an item would have to start after minute 240.")
    :no_clean_plan => :impossible(
      "No plan can be clean, because the items can't all take their turns at the stations, keep to their waiting limits and start by minute 240."
    )
    :too_tangled => :too_tangled("This order is too tangled to check. Simplify it.")
  }
}

fn plain_solution_for(ticket: Ticket) -> Solution {
  proved require not has_steps_or_rests(ticket.items)

  :fastest(plain_solver.fastest_plan(ticket) catch bottleneck {
    name = bottleneck.station.name
    return :impossible(
      "No plan can be clean, because {name} can't get through its items in time. Give it more room, or let one of them wait longer."
    )
  })
}

// Refuses an order that no cook could get right, or that's too tangled to tell.
pub fn solved(details: Details, status: Status) -> state.Order {
  claim if not has_steps_or_rests(details.ticket.items) {
    succeeds == any plan: Plan { schedule.clean_time(details.ticket, plan) is not none }
  }

  claim if succeeds {
    result.ticket == details.ticket and result.has_true_best_time()
  }

  claim if succeeds { result.status == status }

  Details { title, brief, ticket } = details
  match solution_for(ticket) {
    :fastest(model_plan) => state.Order { title, brief, ticket, status, model_plan }
    :impossible(reason) | :too_tangled(reason) => fail calls.invalid(reason)
  }
}

// An order that has been solved, and not yet saved.
type Checked { order: state.Order }
  claim @order.has_true_best_time() and @order.status is :draft

// This runs on a helper thread and before the transaction, so that nobody else waits for it.
fn checked(details: Details) -> Checked {
  cores.compute(() => Checked { order: solved(details, :draft) })
    else fail error.unavailable(code: "busy")
}

export query details_of(staff: Staff, db: State, id: Text) -> Details {
  Details(access.order_for_trainer(db, staff, id))
}

export query is_attempted(_: Staff, db: State, id: Text) -> Bool { db.has_attempts(id) }

// The stations for a new order to start from. A kitchen seldom changes, so they're the last
// order's.
export query usual_stations(_: Staff, db: State) -> List<Station> {
  if db.orders.all().reversed().limit(1).values().first() is some(last) {
    return last.ticket.stations
  }

  [
    Station { id: 0, name: "Grill", room: 2 },
    Station { id: 1, name: "Fryer", room: 1 },
    Station { id: 2, name: "Sauté", room: 2 },
  ]
}

// No order has been shown to cooks, hidden from them, opened or closed.
spec fn keeps_statuses(before: State, after: State) -> Bool {
  every id: Text {
    (after.orders.row(id)?.status else :draft) == (before.orders.row(id)?.status else :draft)
  }
}

// Saves a draft, and returns its id.
export mutation create(_: Staff, details: Details) -> After<Creation, Text> {
  After(Creation { checked: checked(details) })
}

data Creation { checked: Checked }

Creation is backend.Change {
  fn save(self, _: Staff, edit db: State, edit tx: Tx) -> Text {
    claim if succeeds { keeps_statuses(old db, db) }

    id = tx.new_id()
    db.orders.insert(id, @checked.order)
    id
  }
}

export mutation update(
  staff: Staff,
  request: Request,
  id: Text,
  change: Edit<Details>,
) -> After<Revision, Details> {
  details = database.read(request, db => revised(db, staff, id, change))
  After(Revision { id, change, checked: checked(details) })
}

data Revision { id: Text, change: Edit<Details>, checked: Checked }

Revision is backend.Change {
  fn save(self, staff: Staff, edit db: State, edit _tx: Tx) -> Details {
    claim if succeeds { keeps_statuses(old db, db) }

    // The order may have been edited or attempted while it was being solved.
    details = revised(db, staff, @id, @change)
    if details != Details(@checked.order) { panic("an edit gives what was typed") }
    status = access.order_for_trainer(db, staff, @id).status
    db.orders.put(@id, state.Order { ..@checked.order, status })
    details
  }
}

// What the trainer has made of an order, if they may still make that change.
fn revised(db: State, staff: Staff, id: Str, change: Edit<Details>) -> Details {
  saved = access.order_for_trainer(db, staff, id)
  details = change.over(Details(saved))
  if details.ticket != saved.ticket {
    check_unattempted(db, id, "its stations and items can't change. Make a copy to change them.")
  }

  details
}

// Saves a copy as a draft, and returns its id.
export mutation duplicate(staff: Staff, edit db: State, edit tx: Tx, id: Text) -> Text {
  claim if succeeds { keeps_statuses(old db, db) }

  saved = access.order_for_trainer(db, staff, id)
  title = Title.of("{saved.title} (copy)") else copy saved.title
  copy_id = tx.new_id()
  db.orders.insert(copy_id, state.Order { ..saved, title, status: :draft })
  copy_id
}

export mutation set_status(staff: Staff, edit db: State, seen: Seen<Order>, status: Status) {
  claim if succeeds {
    every each_id: Text {
      db.orders.row(each_id)?.status
        == if each_id == seen.value.id {
          some(status)
        } else {
          (old db).orders.row(each_id)?.status
        }
    }
  }

  id = seen.value.id
  saved = access.order_for_trainer(db, staff, id)
  seen.check_unchanged(orders.shown(id, saved))
  if status is :draft {
    check_unattempted(db, id, "it can't go back to a draft. Close it instead.")
  }

  db.orders.put(id, state.Order { ..saved, status })
}

export mutation delete(staff: Staff, edit db: State, seen: Seen<Order>) {
  id = seen.value.id
  seen.check_unchanged(orders.shown(id, access.order_for_trainer(db, staff, id)))
  check_unattempted(db, id, "it can't be deleted. Close it instead.")
  db.orders.remove(id)
}

fn check_unattempted(db: State, id: Str, consequence: Str) {
  if db.has_attempts(id) {
    fail calls.invalid("Cooks have handed in plans for this order, so {consequence}")
  }
}
