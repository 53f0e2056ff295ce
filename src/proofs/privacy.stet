// Lemmas that src/access.stet finds the same rows in two States that look alike.
part of privacy

proof fn same_own_rows(a: State, b: State, cook: User, id: Text) {
  require look_alike(a, b, cook)
  claim if access.own_attempts(a, cook, id) returns in_a
      and access.own_attempts(b, cook, id) returns in_b {
    identical(in_a, in_b)
  }

  claim if access.own_notes(a, cook, id) returns in_a
      and access.own_notes(b, cook, id) returns in_b {
    in_a == in_b
  }

  if access.own_attempts(a, cook, id) returns in_a
      and access.own_attempts(b, cook, id) returns in_b {
    same_attempts(a, b, cook, id, in_a, in_b)
  }
}

proof fn same_attempts(
  a: State,
  b: State,
  cook: User,
  id: Text,
  in_a: [state.Attempt],
  in_b: [state.Attempt],
) {
  require look_alike(a, b, cook),
    facts.are_attempts_of(in_a, a, id, cook.id),
    facts.are_attempts_of(in_b, b, id, cook.id)
  claim identical(in_a, in_b)

  prove attempt_at(a, (id, cook.id, in_a.size)) == attempt_at(b, (id, cook.id, in_a.size))
  prove attempt_at(a, (id, cook.id, in_b.size)) == attempt_at(b, (id, cook.id, in_b.size))
}

proof fn same_class(a: State, b: State, cook: User, id: Text) {
  require look_alike(a, b, cook)
  claim if access.personal_bests(a, cook, id) returns in_a
      and access.personal_bests(b, cook, id) returns in_b {
    identical(in_a, in_b)
  }

  if order_in_sight(a, id) is none { return }
  prove facts.has_clean_plan(a, id, cook.id) == facts.has_clean_plan(b, id, cook.id) by {
    prove every number: Int {
      facts.time_at(a, (id, cook.id, number)) == facts.time_at(b, (id, cook.id, number))
    }
  }

  if access.personal_bests(a, cook, id) returns some(in_a)
      and access.personal_bests(b, cook, id) returns some(in_b) {
    same_members_sorted(in_a, in_b, (x, y) => x.cook_id < y.cook_id)
  }
}

// One order's line on the rail.
proof fn same_line(a: State, b: State, cook: User, id: Text, in_a: state.Order, in_b: state.Order) {
  require look_alike(a, b, cook), orders.shown(id, in_a) == orders.shown(id, in_b)
  claim if orders.listed(a, cook, id, in_a) returns x
      and orders.listed(b, cook, id, in_b) returns y {
    identical(x, y)
  }

  same_own_rows(a, b, cook, id)
  same_class(a, b, cook, id)
}

proof fn same_orders(
  a: State,
  b: State,
  cook: User,
  in_a: [(Text, state.Order)],
  in_b: [(Text, state.Order)],
) {
  require look_alike(a, b, cook)
  require in_a == a.orders.entries().filter(((_, order)) => order.status != :draft)
  require in_b == b.orders.entries().filter(((_, order)) => order.status != :draft)
  claim in_a.size == in_b.size and every i in 0..in_a.size {
    in_a[i].0 == in_b[i].0
      and orders.shown(in_a[i].0, in_a[i].1) == orders.shown(in_a[i].0, in_b[i].1)
  }

  ids_in_sight(a, in_a)
  ids_in_sight(b, in_b)
  same_members_sorted(in_a.map(row => row.0), in_b.map(row => row.0), (x, y) => x < y)
}

proof fn ids_in_sight(db: State, rows: [(Text, state.Order)]) {
  require rows == db.orders.entries().filter(((_, order)) => order.status != :draft)

  spec ids = rows.map(row => row.0)
  claim every id: Text { ids.has(id) == (order_in_sight(db, id) is not none) }
  claim ids.strictly_sorted((x, y) => x < y)
  claim every row in rows { db.orders.row(row.0) == row.1 and row.1.status != :draft }
}
