// These tests break each rule in `State.rules` and `State.invariants` on purpose. The mutations
// never do, so nothing else would notice if a rule were weakened or removed.
import ../share/test_tickets { steak_night }

fn order(status: Status) -> Order {
  Order { title: "Table 4", brief: "", ticket: steak_night(), status, model_plan: [8, 10, 0] }
}

fn attempt(owner: Str, plan: Plan = [8, 10, 0]) -> Private<Attempt> {
  Private(owner, Attempt { plan, handed_in: Moment.epoch() })
}

fn note(owner: Str) -> Private<Note> {
  Private(owner, Note { text: "Perfect", trainer_id: "chef" })
}

// Returns the rule that stops someone from making this edit, starting from a State with an order in
// each status, and one more that Ann has attempted.
fn broken_rule(user_id: Str, role: Role, make_edit: fn(edit State)) -> Text? {
  var before = State {}
  for status in Status.all { before.orders.insert(status.name, order(status)) }
  before.orders.insert("tried", order(:open))
  before.attempts.insert(("tried", "ann", 1), attempt("ann", [0, 0, 0]))
  var after = copy before, tx = saved_state.fake_tx(user_id, Moment.epoch(), role.rank())
  make_edit(edit after)
  saved_state.run_rules(before, after, edit tx)
  tx.broken_rule.map(name => "{name}")
}

fn is_allowed(user_id: Str, role: Role, make_edit: fn(edit State)) -> Bool {
  broken_rule(user_id, role, make_edit) is none
}

test "only a trainer can set someone else's name" {
  expect is_allowed("ann", :cook, db => db.names.put("ann", "Ann"))
  expect not is_allowed("bo", :cook, db => db.names.put("ann", "Ann"))
  expect is_allowed("chef", :trainer, db => db.names.put("ann", "Ann"))
}

test "only a trainer changes an order" {
  role = each(Role.cook, Role.trainer)
  expect is_allowed("ann", role, db => db.orders.put(each("open", "new"), order(:closed)))
    == (role is :trainer)
  expect is_allowed("ann", role, db => db.orders.remove("open")) == (role is :trainer)
}

test "an order with attempts keeps its ticket, and stays in sight" {
  var edited = order(:open)
  edited.ticket.items[0].can_wait = 9
  expect is_allowed("chef", :trainer, db => db.orders.put("open", edited))
  expect is_allowed("chef", :trainer, db => db.orders.put("tried", order(:closed)))
  expect not is_allowed("chef", :trainer, db => db.orders.put("tried", edited))
  expect not is_allowed("chef", :trainer, db => db.orders.put("tried", order(:draft)))
  expect not is_allowed("chef", :trainer, db => db.orders.remove("tried"))
}

test "an attempt is never changed or removed" {
  expect not is_allowed("ann", :cook, db => db.attempts.put(("tried", "ann", 1), attempt("ann")))
  expect not is_allowed(
    "ann",
    each(Role.cook, Role.admin),
    db => db.attempts.remove(("tried", "ann", 1)),
  )
}

test "only a cook hands in a plan, and only in their own name" {
  expect is_allowed("bo", :cook, db => db.attempts.put(("open", "bo", 1), attempt("bo")))
  expect not is_allowed("bo", :trainer, db => db.attempts.put(("open", "bo", 1), attempt("bo")))
  expect not is_allowed("bo", :cook, db => db.attempts.put(("open", "bo", 1), attempt("ann")))
  expect not is_allowed(
    "bo",
    :cook,
    db => db.attempts.put(("open", "ann", 1), attempt(each("ann", "bo"))),
  )
}

test "a plan is for an open order, and has a start for each item" {
  expect not is_allowed(
    "bo",
    :cook,
    db => db.attempts.put((each("draft", "closed", "gone"), "bo", 1), attempt("bo")),
  )
  expect not is_allowed("bo", :cook, db => db.attempts.put(("open", "bo", 1), attempt("bo", [
    8, 10,
  ])))
}

test "only a trainer writes a note" {
  expect is_allowed("chef", :trainer, db => db.notes.put(("tried", "ann", 1), note("ann")))
  expect not is_allowed("ann", :cook, db => db.notes.put(("tried", "ann", 1), note("ann")))
}

test "a cook's attempts are numbered from 1, without a gap" {
  expect is_allowed("ann", :cook, db => db.attempts.put(("tried", "ann", 2), attempt("ann")))

  // Ann's first attempt at another order doesn't count, and nor does it count for Bo.
  (order_id, cook_id, number) = each(
    ("tried", "ann", 3),
    ("tried", "ann", 0),
    ("tried", "ann", -1),
    ("open", "ann", 2),
    ("tried", "bo", 2),
  )
  expect broken_rule(
    cook_id,
    :cook,
    db => db.attempts.put((order_id, cook_id, number), attempt(cook_id)),
  ) == "a cook's attempts are numbered from 1, without a gap"
}

test "a note is on an attempt that exists, and is owned by that attempt's cook" {
  (order_id, cook_id, number) = each(("tried", "ann", 2), ("open", "ann", 1), ("tried", "bo", 1))
  expect broken_rule(
    "chef",
    :trainer,
    db => db.notes.put((order_id, cook_id, number), note(cook_id)),
  ) == "a note is on an attempt that exists"
  expect broken_rule(
    "chef",
    :trainer,
    db => db.notes.put(("tried", "ann", 1), note(each("bo", "chef"))),
  ) == "a note is owned by its attempt's cook"
}
