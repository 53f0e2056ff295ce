// These tests break each rule in `State.rules` on purpose. The mutations never do, so nothing else
// would notice if a rule were weakened or removed.
import ../share/ticket { steak_night }

fn order(status: Status) -> Order {
  Order { title: "Table 4", brief: "", ticket: steak_night(), status, model_plan: [8, 10, 0] }
}

// Returns whether the rules let someone make this edit, starting from a State with one open order.
fn is_allowed(user_id: Str, role: Role, make_edit: fn(edit State)) -> Bool {
  var before = State {}
  before.orders.insert("open", order(:open))
  var after = copy before, tx = saved_state.fake_tx(user_id, Moment.epoch(), role.rank())
  make_edit(edit after)
  saved_state.run_rules(before, after, edit tx)
  tx.broken_rule is none
}

test "only a trainer can set someone else's name" {
  expect is_allowed("ann", :cook, db => db.names.put("ann", "Ann"))
  expect not is_allowed("bo", :cook, db => db.names.put("ann", "Ann"))
  expect is_allowed("chef", :trainer, db => db.names.put("ann", "Ann"))
}

test "only a trainer changes an order" {
  role = each(Role.cook, Role.trainer)
  expect is_allowed("ann", role, db => db.orders.put(each("open", "new"), order(:closed)))
    == (role is :trainer)
  expect is_allowed("ann", role, db => db.orders.remove("open")) == (role is :trainer)
}
