import ./ticket { steak_night }

// These plans are for the steak, the fries and the chicken.
fn cooked(plan: [Start]) -> Schedule { Schedule(steak_night(), plan) }

test "an order is served when its last item finishes, however late the first one starts" {
  expect cooked([0, 0, 0]).served == 8
  expect cooked([0, 9, 0]).served == 13
  expect clean_time(steak_night(), [240, 240, 232]) is none
  expect clean_time(steak_night(), [238, 240, 230]) == 244
}

test "a station can be filled again in the minute that it's emptied, and no sooner" {
  grill = copy steak_night().stations[0]
  expect cooked([8, 10, 0]).overfull_minutes(grill).is_empty()
  expect cooked([7, 9, 0]).overfull_minutes(grill) == [7]
  expect cooked([0, 0, 0]).overfull_minutes(grill) == [0, 1, 2, 3, 4, 5]
  expect clean_time(steak_night(), [8, 10, 0]) == 14
  expect clean_time(steak_night(), [7, 9, 0]) is none
}

test "an item may wait for exactly its limit" {
  expect clean_time(steak_night(), [8, 9, 0]) == 14
  expect cooked([8, 8, 0]).late_dishes().map(dish => dish.item.name) == ["Fries"]
  expect clean_time(steak_night(), [8, 8, 0]) is none
}

test "a plan without a start for each item isn't clean" {
  expect clean_time(steak_night(), []) is none
  expect clean_time(steak_night(), [8, 10]) is none
  expect clean_time(steak_night(), [8, 10, 0, 0]) is none
}
