import ../share/test_tickets { steak_night, with_steps }
import ../share/ticket { Room }

fn best_time(ticket: Ticket) -> Int? {
  schedule.clean_time(ticket, fastest_plan(ticket) catch _ { return none })
}

// Each pair is an item's cooking time and how long it can wait.
fn on_the_grill(room: Room, times: [(Int, Int)]) -> Ticket {
  with_steps([("Grill", room)], List.filled_by(times.size, i => {
    ("Item {i}", 0, times[i].0, 0, times[i].1, none)
  }))
}

expect fastest_plan(steak_night()) == [8, 10, 0]

test "the station that can't keep up is named" {
  expect fastest_plan(on_the_grill(1, [(5, 4), (5, 4)])) fails e and e.station.name == "Grill"
  expect best_time(on_the_grill(1, [(5, 5), (5, 4)])) == 10
}

test "it finds the packing that putting the longest on first would miss" {
  expect best_time(on_the_grill(2, [(3, 9), (3, 9), (2, 9), (2, 9), (2, 9)])) == 6
}

test "the longest plan still fits the minutes that a cook can enter" {
  expect best_time(on_the_grill(1, [(120, 120), (120, 120)])) == 240
}

test "a full ticket on one station is solved, whatever its room" {
  times = List.filled_by(12, i => (7 + i * i % 11, 120))
  room = each(2..=12)
  expect best_time(on_the_grill(room, times)) is some(time) and time * room >= times.sum(it => it.0)
}

// ## Against trying every plan

type Small = Int where 1 <= it <= 3
type Patience = Int where 0 <= it <= 4
data Sketch { is_grilled: Bool, cooks_for: Small, can_wait: Patience }

// Every clean plan has each item wait from 0 to its limit, so this tries all of those.
fn best_by_trying_all(ticket: Ticket, waits: [Int]) -> Int? {
  if ticket.items.get(waits.size) is some(item) {
    return List
      .filled_by(item.can_wait + 1, wait => wait)
      .filter_map(wait => best_by_trying_all(ticket, waits + [wait]))
      .min()
  }

  leads = List.filled_by(waits.size, i => waits[i] + ticket.items[i].cooks_for)
  served = leads.max() else 0
  schedule.clean_time(ticket, leads.map(lead => Start(served - lead)))
}

test "no clean plan is faster, and none is missed" (sketches: [Sketch; 5], grill_room: Small) {
  ticket = with_steps([("Fryer", 2), ("Grill", grill_room)], List.filled_by(sketches.size, i => {
    Sketch { is_grilled, cooks_for, can_wait } = sketches[i]
    ("Item {i}", Int(is_grilled), cooks_for, 0, can_wait, none)
  }))

  expect best_time(ticket) == best_by_trying_all(ticket, [])
}

// ## Full tickets

type Gap = Int where 0 <= it <= 2
type Spot = Int where 0 <= it <= 11
type Usual = Int where 1 <= it <= 8  // so that twelve on one spot can all wait long enough

// An item goes on a spot, and is done `gap` minutes before the next one there starts. It can wait
// for `spare` minutes more than it has to.
data Stacked { spot: Spot, cooks_for: Usual, gap: Gap, spare: Gap }

// Trying every plan would take too long, so this makes up a plan first, and then a ticket that it
// only just suits.
test "twelve items are done at least as fast as a plan that's known to be clean" (
  stacked: [Stacked; 12],
  room: Room,
) {
  var times = List<(Int, Int)>(), leads = List<Int>(), spots = List.filled(room, 0)
  for it in stacked {
    wait = spots[it.spot % room] + it.gap
    spots[it.spot % room] = wait + it.cooks_for
    leads.push(wait + it.cooks_for)
    times.push((it.cooks_for, wait + it.spare))
  }

  ticket = on_the_grill(room, times)
  served = leads.max() else 0
  known = schedule.clean_time(ticket, leads.map(lead => Start(served - lead)))
    else panic("the made-up plan is clean")
  expect best_time(ticket) is some(time) and time <= known
}
