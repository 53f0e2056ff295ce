// What the saved rows say, in the words that claims use. None of this is built. It reads each row
// by its key, so it shares nothing with the walks that it judges.
import server/private_rows
import ../share/schedule
import ./access { PersonalBest }
import ./state { Attempt, AttemptKey, Note, State }

// What's inside a saved attempt, whoever owns it.
pub spec fn attempt_at(db: State, key: AttemptKey) -> Attempt? {
  row = try db.attempts.row(key)
  row.read(private_rows.read_as(row.owner))
}

pub spec fn note_at(db: State, key: AttemptKey) -> Note? {
  row = try db.notes.row(key)
  row.read(private_rows.read_as(row.owner))
}

// `found` has all of a cook's attempts at an order, in the order of their numbers, and nothing
// else.
pub spec fn are_attempts_of(found: [Attempt], db: State, order_id: Str, cook_id: Str) -> Bool {
  every number: Int {
    attempt_at(db, (order_id, cook_id, number))
      == if 1 <= number <= found.size { some(found[number - 1]) } else { none }
  }
}

// `found` has all the notes on those attempts, by number, and nothing else.
pub spec fn are_notes_to(found: Map<Int, Note>, db: State, order_id: Str, cook_id: Str) -> Bool {
  every number: Int {
    found.get(number) == note_at(db, (order_id, cook_id, number))
  }
}

// When an attempt is served, if it exists and is clean.
pub spec fn time_at(db: State, key: AttemptKey) -> Int? {
  schedule.clean_time((try db.orders.row(key.0)).ticket, (try attempt_at(db, key)).plan)
}

pub spec fn has_clean_plan(db: State, order_id: Str, cook_id: Str) -> Bool {
  any number: Int { time_at(db, (order_id, cook_id, number)) is not none }
}

pub spec fn has_time(db: State, order_id: Str, cook_id: Str, minutes: Int) -> Bool {
  any number: Int { time_at(db, (order_id, cook_id, number)) == minutes }
}

// Nobody has handed in a clean plan for the order that's faster than `minutes`.
pub spec fn nobody_is_faster(db: State, order_id: Str, minutes: Int) -> Bool {
  every cook_id: Text {
    every number: Int {
      if time_at(db, (order_id, cook_id, number)) is some(time) { minutes <= time }
    }
  }
}

// This attempt is clean, and its cook has none at that order that's faster, or as fast and earlier.
pub spec fn is_fastest(db: State, key: AttemptKey) -> Bool {
  (order_id, cook_id, number) = key
  time_at(db, key) is some(time) and every other: Int {
    if time_at(db, (order_id, cook_id, other)) is some(other_time) {
      time < other_time or (time == other_time and number <= other)
    }
  }
}

// The cook has made `count` attempts at the order, and their fastest clean one takes
// `best_minutes`.
pub spec fn is_record(
  db: State,
  order_id: Str,
  cook_id: Str,
  count: Int,
  best_minutes: Int?,
) -> Bool {
  count >= 0
    and every number: Int {
      (attempt_at(db, (order_id, cook_id, number)) is not none) == (1 <= number <= count)
    }
    and match best_minutes {
      none => not has_clean_plan(db, order_id, cook_id)
      some(minutes) => any number: Int {
        is_fastest(db, (order_id, cook_id, number))
          and time_at(db, (order_id, cook_id, number)) == minutes
      }
    }
}

// `best` describes its cook's fastest clean attempt at the order.
pub spec fn is_personal_best(db: State, order_id: Str, best: PersonalBest) -> Bool {
  opaque
  any number: Int {
    key = (order_id, best.cook_id, number)
    is_fastest(db, key)
      and time_at(db, key) == best.minutes
      and attempt_at(db, key) == Attempt { plan: best.plan, handed_in: best.handed_in }
  }
}

// `found` has the fastest of each cook who has a clean plan, once, by cook's id, and nothing else.
pub spec fn are_personal_bests(found: [PersonalBest], db: State, order_id: Str) -> Bool {
  (every best: PersonalBest { found.has(best) == is_personal_best(db, order_id, best) })
    and every j in 0..found.size {
      every i in 0..j { found[i].cook_id < found[j].cook_id }
    }
}
