// Lemmas that the cooks' personal bests are enough to find the class best among all the attempts.
part of leaderboard

spec fn has_best_within(db: State, order_id: Str, cook_id: Str, minutes: Int) -> Bool {
  any best: PersonalBest {
    facts.is_personal_best(db, order_id, best)
      and best.cook_id == cook_id
      and best.minutes <= minutes
  }
}

// Going from one clean attempt to a faster one, or to an earlier one that ties, has to end.
proof fn has_a_fastest(db: State, order_id: Str, cook_id: Str, number: Int) {
  decreases (max(facts.time_at(db, (order_id, cook_id, number)) else 0, 0), max(number, 0))
  claim if db.is_valid() and facts.time_at(db, (order_id, cook_id, number)) is some(time) {
    has_best_within(db, order_id, cook_id, time)
  }

  if not db.is_valid() { return }
  key = (order_id, cook_id, number)
  minutes = facts.time_at(db, key) else return
  attempt = facts.attempt_at(db, key) else return
  if facts.is_fastest(db, key) {
    best = PersonalBest { cook_id, minutes, plan: attempt.plan, handed_in: attempt.handed_in }
    prove facts.is_personal_best(db, order_id, best)
    return
  }

  prove every other: Int {
    if facts.time_at(db, (order_id, cook_id, other)) is some(time)
        and (time, other) < (minutes, number) {
      has_best_within(db, order_id, cook_id, minutes)
    }
  } by {
    has_a_fastest(db, order_id, cook_id, other)
  }
}

proof fn every_plan_is_covered(db: State, order_id: Str, bests: [PersonalBest]) {
  claim every cook_id: Text {
    every number: Int {
      if db.is_valid()
          and facts.are_personal_bests(bests, db, order_id)
          and facts.time_at(db, (order_id, cook_id, number)) is some(time) {
        any best in bests { best.cook_id == cook_id and best.minutes <= time }
      }
    }
  } by {
    has_a_fastest(db, order_id, cook_id, number)
  }
}

proof fn bests_are_real(db: State, order_id: Str, bests: [PersonalBest]) {
  claim every best in bests {
    if facts.are_personal_bests(bests, db, order_id) {
      facts.has_time(db, order_id, best.cook_id, best.minutes)
    }
  }
}

proof fn tie_is_whole(db: State, order_id: Str, bests: [PersonalBest], minutes: Int) {
  require every best in bests { minutes <= best.minutes }

  spec tied = bests.filter(best => best.minutes == minutes).map(best => best.cook_id)
  claim if db.is_valid() and facts.are_personal_bests(bests, db, order_id) {
    facts.nobody_is_faster(db, order_id, minutes) and are_tied(tied, db, order_id, minutes)
  }

  every_plan_is_covered(db, order_id, bests)
}
