import ./test_tickets { duck_for_two, steak_night }

// These plans are for the steak, the fries and the chicken.
fn cooked(plan: [Start]) -> Schedule { Schedule(steak_night(), plan) }

test "an order is served when its last item finishes, however late the first one starts" {
  expect cooked([0, 0, 0]).served == 8
  expect cooked([0, 9, 0]).served == 13
  expect clean_time(steak_night(), [240, 240, 232]) is none
  expect clean_time(steak_night(), [238, 240, 230]) == 244
}

test "a station can be filled again in the minute that it's emptied, and no sooner" {
  grill = copy steak_night().stations[0]
  expect cooked([8, 10, 0]).overfull_minutes(grill).is_empty()
  expect cooked([7, 9, 0]).overfull_minutes(grill) == [7]
  expect cooked([0, 0, 0]).overfull_minutes(grill) == [0, 1, 2, 3, 4, 5]
  expect clean_time(steak_night(), [8, 10, 0]) == 14
  expect clean_time(steak_night(), [7, 9, 0]) is none
}

test "an item may wait for exactly its limit" {
  expect clean_time(steak_night(), [8, 9, 0]) == 14
  expect cooked([8, 8, 0]).late_items().map(timed => timed.item.name) == ["Fries"]
  expect clean_time(steak_night(), [8, 8, 0]) is none
}

test "a plan without a start for each item isn't clean" {
  expect clean_time(steak_night(), []) is none
  expect clean_time(steak_night(), [8, 10]) is none
  expect clean_time(steak_night(), [8, 10, 0, 0]) is none
}

// ## Steps and rests

fn names(timed_items: [TimedItem]) -> List<Text> { timed_items.map(timed => timed.item.name) }

test "an order is served when its last item has rested, and a rest takes no room" {
  expect Schedule(duck_for_two(), [0, 0, 0, 0, 0, 0, 0]).served == 13
  expect clean_time(duck_for_two(), [0, 6, 14, 9, 10, 18, 15]) == 20
  expect clean_time(duck_for_two(), [0, 8, 16, 11, 12, 20, 17]) == 22
}

test "a step can't start until what goes into it has cooked and rested" {
  early = Schedule(duck_for_two(), [0, 5, 14, 9, 10, 18, 15])
  expect names(early.early_steps()) == ["Roast duck"] and not early.is_clean()
  expect early.late_items().is_empty() and early.overfull_stations().is_empty()

  var rested = duck_for_two()
  rested.items[0].rests = 1
  expect clean_time(rested, [0, 6, 14, 9, 10, 18, 15]) is none
  expect clean_time(rested, [0, 7, 15, 10, 11, 19, 16]) == 21
}

test "an item with a next step waits for that step, and not for the order" {
  late = Schedule(duck_for_two(), [0, 9, 17, 12, 13, 21, 18])
  expect names(late.late_items()) == ["Sear duck"] and not late.is_clean()
  expect late.timed_items.map(timed => late.wait(timed)) == [3, 1, 0, 0, 3, 0, 2]
}

test "a step that's ahead of two items is early once" {
  at_once = Schedule(duck_for_two(), [0, 0, 0, 0, 0, 0, 0])
  expect names(at_once.early_steps()) == ["Roast duck", "Toss"]
  expect names(at_once.unready_for(at_once.timed_items[5])) == ["Linguine", "Clam sauce"]
  expect names(at_once.late_items()) == ["Figs", "Toss", "Greens"]
}
