// What the saved rows say, in the words that claims use. None of this is built. It reads each row
// by its key, so it shares nothing with the walks that it judges.
import server/private_rows
import ../share/schedule
import ./state { Attempt, AttemptKey, Note, State }

// What's inside a saved attempt, whoever owns it.
pub spec fn attempt_at(db: State, key: AttemptKey) -> Attempt? {
  row = try db.attempts.row(key)
  row.read(private_rows.read_as(row.owner))
}

pub spec fn note_at(db: State, key: AttemptKey) -> Note? {
  row = try db.notes.row(key)
  row.read(private_rows.read_as(row.owner))
}

// `found` has all of a cook's attempts at an order, in the order of their numbers, and nothing
// else.
pub spec fn are_attempts_of(found: [Attempt], db: State, order_id: Str, cook_id: Str) -> Bool {
  every number: Int {
    attempt_at(db, (order_id, cook_id, number))
      == if 1 <= number <= found.size { some(found[number - 1]) } else { none }
  }
}

// `found` has all the notes on those attempts, by number, and nothing else.
pub spec fn are_notes_to(found: Map<Int, Note>, db: State, order_id: Str, cook_id: Str) -> Bool {
  every number: Int {
    found.get(number) == note_at(db, (order_id, cook_id, number))
  }
}

// When an attempt is served, if it exists and is clean.
pub spec fn time_at(db: State, key: AttemptKey) -> Int? {
  schedule.clean_time((try db.orders.row(key.0)).ticket, (try attempt_at(db, key)).plan)
}

pub spec fn has_clean_plan(db: State, order_id: Str, cook_id: Str) -> Bool {
  any number: Int { time_at(db, (order_id, cook_id, number)) is not none }
}

// This attempt is clean, and its cook has none at that order that's faster, or as fast and earlier.
pub spec fn is_fastest(db: State, key: AttemptKey) -> Bool {
  (order_id, cook_id, number) = key
  time_at(db, key) is some(time) and every other: Int {
    if time_at(db, (order_id, cook_id, other)) is some(other_time) {
      time < other_time or (time == other_time and number <= other)
    }
  }
}

// The cook has made `count` attempts at the order, and their fastest clean one takes
// `best_minutes`.
pub spec fn is_record(
  db: State,
  order_id: Str,
  cook_id: Str,
  count: Int,
  best_minutes: Int?,
) -> Bool {
  count >= 0
    and every number: Int {
      (attempt_at(db, (order_id, cook_id, number)) is not none) == (1 <= number <= count)
    }
    and match best_minutes {
      none => not has_clean_plan(db, order_id, cook_id)
      some(minutes) => any number: Int {
        is_fastest(db, (order_id, cook_id, number))
          and time_at(db, (order_id, cook_id, number)) == minutes
      }
    }
}
