import ../share/test_tickets { steak_night }

// The plans are handed in a minute apart.
fn best_of(plans: [Plan]) -> Best? {
  attempts =
    List.filled_by(plans.size, i => Attempt { plan: plans[i], handed_in: Moment.epoch() + 1m * i })
  fastest_clean(steak_night(), attempts)
}

test "the fastest clean plan beats a faster one that isn't clean, and a later one that ties" {
  expect best_of([]) is none
  expect best_of([[0, 0, 0]]) is none
  expect best_of([[0, 0, 0], [10, 12, 2], [8, 10, 0], [8, 9, 0], [9, 11, 1]])
    == Best { number: 3, minutes: 14, plan: [8, 10, 0], handed_in: Moment.epoch() + 2m }
}
