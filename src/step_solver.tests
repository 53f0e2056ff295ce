import random { Rng }
import ../share/test_tickets {
  Step, banquet, brisket, busy_grill, duck_for_two, even_times, tangle, times_in_fives, with_steps,
}
import ../share/ticket { Name }
import ./plain_solver

// It's none for an order that's called impossible.
fn best_time(ticket: Ticket) -> Int? {
  match solve(ticket) {
    :fastest(plan) => schedule.clean_time(ticket, plan) else panic("its plan isn't clean")
    :needs_later_start | :no_clean_plan => none
    :too_tangled => panic("it's too tangled")
  }
}

test "the duck is seared, roasted and rested in 20 minutes, or 19 with quicker figs" {
  var ticket = duck_for_two()
  expect best_time(ticket) == 20
  ticket.items[2].cooks_for = 5
  expect best_time(ticket) == 19
}

test "a step can start at minute 240, and no later" {
  expect solve(brisket(0)) == :fastest([0, 120, 240]) and best_time(brisket(0)) == 250
  expect solve(brisket(1)) is :needs_later_start
}

test "the longest plan ends at minute 480" {
  steps: [Step] = [("Cure", 0, 120, 120, 0, 1), ("Smoke", 0, 120, 120, 0, none)]
  expect best_time(with_steps([("Smoker", 1)], steps)) == 480
}

test "an order is impossible if taking turns at a station needs a start after minute 240" {
  var ticket = with_steps(
    [("Oven", 1)],
    [
      ("Beef", 0, 120, 0, 120, 2),
      ("Pork", 0, 120, 1, 120, 2),
      ("Glaze", 0, 10, 0, 0, none),
    ],
  )
  expect best_time(ticket) == 250
  ticket.items[0].rests = 1
  expect solve(ticket) is :no_clean_plan
}

test "twelve items on four stations take 27 minutes, and can't be done with a minute less to wait" {
  expect schedule.clean_time(banquet(9), [0, 4, 4, 15, 0, 15, 0, 23, 18, 6, 21, 24]) == 27
  expect best_time(banquet(9)) == 27
  expect solve(banquet(8)) is :no_clean_plan
}

test "a search that runs out of tries says so, and gives no other answer than the full one" {
  ticket = banquet(each(8, 9))
  outcomes = List.filled_by(40, tries => solve(ticket, tries: tries))
  expect outcomes[0] is :too_tangled and outcomes[39] == solve(ticket)
  expect outcomes.all(it => it is :too_tangled or it == outcomes[39])
}

test "nine items that are alike aren't tried in every order" {
  room = each(1, 2)
  steps: List<Step> = List.filled_by(9, i => ("Item {i}", 0, room, 0, 7, none))
  expect solve(with_steps([("Grill", room)], steps), tries: 1) is :no_clean_plan
}

// ## Against trying every plan

type Small = Int where 1 <= it <= 3
type Brief = Int where 0 <= it <= 3
type Ahead = Int where 1 <= it <= 6  // how many rows on its next step is, if there's such a row
data Sketch { is_grilled: Bool, cooks_for: Small, rests: Brief, can_wait: Brief, ahead: Ahead }

// Every clean plan has each item wait from 0 to its limit, so this tries all of those. `leads` has
// how long before serving the last few items start, and an item's next step is among those.
fn best_by_trying_all(ticket: Ticket, leads: [Int]) -> Int? {
  position = ticket.items.size - leads.size - 1
  if position < 0 {
    served = leads.max() else 0
    return schedule.clean_time(ticket, leads.map(lead => Start(served - lead)))
  }

  item = ticket.items[position]
  next = ticket.items[position + 1..].find_where(it => it.id == item.goes_into)
  lead = (next.map(it => leads[it]) else 0) + item.cooks_for + item.rests
  List
    .filled_by(item.can_wait + 1, wait => lead + wait)
    .filter_map(it => best_by_trying_all(ticket, [it] + leads))
    .min()
}

test "no clean plan is faster, and none is missed" (sketches: [Sketch; 6], grill_room: Small) {
  ticket = with_steps([("Fryer", 1), ("Grill", grill_room)], List.filled_by(6, i => {
    Sketch { is_grilled, cooks_for, rests, can_wait, ahead } = sketches[i]
    next = if i + ahead < 6 { some(i + ahead) } else { none }
    ("Item {i}", Int(is_grilled), cooks_for, rests, can_wait, next)
  }))

  best = best_by_trying_all(ticket, [])
  expect best_time(ticket) == best
  expect best_time(Ticket { ..ticket, items: ticket.items.reversed() }) == best
}

type Usual = Int where 1 <= it <= 12
data Plain { is_grilled: Bool, cooks_for: Usual, can_wait: Usual }

test "it agrees with the other solver where there are no steps or rests" (
  plain: [Plain; 9],
  grill_room: Small,
) {
  ticket = with_steps([("Fryer", 3), ("Grill", grill_room)], List.filled_by(9, i => {
    ("Item {i}", Int(plain[i].is_grilled), plain[i].cooks_for, 0, plain[i].can_wait, none)
  }))

  // Nine items on one station may be too tangled for this one.
  if solve(ticket) is :too_tangled { return }
  packed = plain_solver.fastest_plan(ticket) catch _ { List<Start>() }
  expect best_time(ticket) == schedule.clean_time(ticket, packed)
}

// ## How often it gives up

test "an order that's too hard to settle is too tangled" { expect solve(tangle()) is :too_tangled }

test "one rest doesn't tangle an order whose items can't be shared evenly between two spots" {
  (even, fives) = (busy_grill(even_times, 10), busy_grill(times_in_fives, 10))
  expect schedule.clean_time(even, [10, 10, 14, 20, 14, 18, 2, 0, 22, 20, 13, 22]) == 26
  expect schedule.clean_time(fives, [30, 10, 15, 0, 25, 15, 5, 20, 30, 25, 20, 30]) == 35
  expect best_time(even) == 26 and best_time(fives) == 35
}

// Twelve items with times of up to 30 minutes. Short times with long waits make the most work.
fn random_order(edit rng: Rng, station_count: Int) -> Ticket {
  stations: List<(Name, Int)> =
    List.filled_by(station_count, i => ("Station {i}", 1 + rng.below(4)))
  (longest, least_wait, links_in_ten) = (8 + rng.below(23), rng.below(31), rng.below(8))
  var steps = List<Step>()
  for i in 0..12 {
    station = if i < station_count { i } else { rng.below(station_count) }
    rests = if i == 0 or rng.below(4) == 0 { 1 + rng.below(longest) } else { 0 }
    can_wait = least_wait + rng.below(31 - least_wait)
    next = if i < 11 and rng.below(10) < links_in_ten {
      some(i + 1 + rng.below(11 - i))
    } else {
      none
    }

    steps.push(("Item {i}", station, 1 + rng.below(longest), rests, can_wait, next))
  }

  with_steps(stations, steps)
}

fn round_up(edit ticket: Ticket, unit: Int) {
  for edit item in ticket.items {
    item.cooks_for = item.cooks_for.ceil_div(unit) * unit
    item.rests = item.rests.ceil_div(unit) * unit
    item.can_wait = item.can_wait.ceil_div(unit) * unit
  }
}

// It draws 500 orders of one kind, so that an easy kind can't hide a hard one.
fn expect_under_one_in_a_hundred_tangled(draw: fn(edit Rng) -> Ticket) {
  var rng = random.new(1), tangled = 0
  for _ in 0..500 {
    if solve(draw(edit rng)) is :too_tangled { tangled += 1 }
  }

  expect tangled < 5
}

test "under one in a hundred is too tangled, with twelve items at random among the stations" {
  set_time_limit(3m)
  (station_count, unit) = (each(3, 4, 6), each(1, 5))
  expect_under_one_in_a_hundred_tangled((edit rng) => {
    var ticket = random_order(edit rng, station_count)
    round_up(edit ticket, unit)
    ticket
  })
}

// Eight items at one station is the most that still counts as spread over three.
test "under one in a hundred is too tangled, with four or eight items at a station" {
  set_time_limit(3m)
  (counts, unit) = (each([8, 2, 2], [8, 3, 1], [4, 4, 4]), each(1, 5))
  expect_under_one_in_a_hundred_tangled((edit rng) => {
    var ticket = random_order(edit rng, 3)
    var places = List.filled(counts[0], 0) + List.filled(counts[1], 1) + List.filled(counts[2], 2)
    rng.shuffle(edit places)
    for i, edit item in ticket.items { item.station_id = ticket.stations[places[i]].id }
    round_up(edit ticket, unit)
    ticket
  })
}

test "under one in a hundred is too tangled, with a busy grill, long waits and few cooking times" {
  set_time_limit(5m)
  choices = each<List<Int>>([5, 10], [4, 6, 8, 10], [4, 5, 6, 7, 8, 9, 10], [6, 10], [3, 6, 9])
  expect_under_one_in_a_hundred_tangled((edit rng) => {
    times = List.filled_by(12, _ => choices[rng.below(choices.size)])
    busy_grill(times, rng.below(12))
  })
}

// This is why an order that had a best time before there was a least time still has it.
test "knowing the least time never costs a try, or changes the plan that's found" {
  set_time_limit(3m)
  var rng = random.new(2), settled = 0
  for _ in 0..1000 {
    var ticket = random_order(edit rng, 2 + rng.below(2))
    round_up(edit ticket, 1 + rng.below(5))
    var search = Search { tries_left: 500 }
    if not search.explore(ticket, gaps_for(ticket) else continue) { continue }
    outcome: Outcome = if search.best is some(plan) { :fastest(plan) } else { :no_clean_plan }
    expect solve(ticket, tries: 500 - search.tries_left) == outcome
    settled += 1
  }

  expect settled > 900
}
