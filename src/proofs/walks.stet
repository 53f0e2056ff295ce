// Lemmas about what src/access.stet's walks find. A walk gives each row in its range once, in the
// order of their keys, which is what each lemma requires.
part of access

proof fn rows_are_attempts(
  db: State,
  order_id: Str,
  cook_id: Str,
  rows: [(AttemptKey, Private<Attempt>)],
) {
  spec numbers = rows.map(row => row.0.2)

  require every i in 0..rows.size {
    db.attempts.row((order_id, cook_id, numbers[i])) == rows[i].1
  }

  require every j in 0..rows.size {
    every i in 0..j { numbers[i] < numbers[j] }
  }

  require every number: Int {
    if db.attempts.row((order_id, cook_id, number)) is not none { numbers.has(number) }
  }

  claim if db.is_valid() {
    every i in 0..rows.size { rows[i].1.owner == cook_id }
  }

  claim if db.is_valid() {
    every number: Int {
      db.attempts.row((order_id, cook_id, number))
        == if 1 <= number <= rows.size { some(rows[number - 1].1) } else { none }
    }
  }

  if db.is_valid() { count_from_one(numbers, numbers.size) }
}

// Rising numbers that each follow another, back to 1, are 1, 2, 3 and so on.
proof fn count_from_one(numbers: [Int], count: Int) {
  require 0 <= count <= numbers.size
  require every j in 0..numbers.size {
    every i in 0..j { numbers[i] < numbers[j] }
  }

  require every number in numbers { number == 1 or (number > 1 and numbers.has(number - 1)) }
  claim every i in 0..count { numbers[i] == i + 1 }

  if count > 0 { count_from_one(numbers, count - 1) }
}

proof fn first_attempts_rise(db: State, order_id: Str, keys: [AttemptKey]) {
  require every key in keys { key.0 == order_id and db.attempts.row(key) is not none }
  require every j in 0..keys.size {
    every i in 0..j {
      keys[i].1 < keys[j].1 or (keys[i].1 == keys[j].1 and keys[i].2 < keys[j].2)
    }
  }

  require every cook_id: Text {
    if db.attempts.row((order_id, cook_id, 1)) is not none {
      any key in keys { key.1 == cook_id and key.2 == 1 }
    }
  }

  spec firsts = keys.filter(key => key.2 == 1)
  claim every cook_id: Text {
    if db.attempts.row((order_id, cook_id, 1)) is not none { firsts.map(key => key.1).has(cook_id) }
  }

  claim every key in firsts { db.attempts.row((order_id, key.1, 1)) is not none }
  claim every j in 0..firsts.size {
    every i in 0..j { firsts[i].1 < firsts[j].1 }
  }
}

// Looking only for first attempts finds every cook who has a clean plan.
proof fn nobody_is_missed(db: State, order_id: Str) {
  claim every key: AttemptKey {
    if db.is_valid() and key.0 == order_id and db.attempts.row(key) is not none {
      db.attempts.row((order_id, key.1, 1)) is not none
    }
  } by {
    has_a_first(db, key)
  }
}

// With no gaps, a cook who has any attempt at an order has one that's number 1.
proof fn has_a_first(db: State, key: AttemptKey) {
  decreases max(key.2, 0)
  claim if db.is_valid() and db.attempts.row(key) is not none {
    db.attempts.row((key.0, key.1, 1)) is not none
  }

  if key.2 > 1 { has_a_first(db, (key.0, key.1, key.2 - 1)) }
}
