// Finds the fastest clean plan for a ticket that has steps or rests. Steps tie the stations to each
// other, so they can't be packed one at a time, as they are in solver.stet.
//
// It starts from what the steps and the waiting limits say about the gaps between starts, and looks
// at the plan that starts everything as close to serving as those allow. If that overfills a
// station, it picks two of the items there, and tries both that one is off before the other goes
// on, and that it isn't. That can take too long, so it counts its tries.
import ../share/schedule { Plan, Start, last_start }
import ../share/ticket { CookMinutes, Room, Station, Ticket }
import ./gaps { Event, Gaps, longest_plan, minute_zero, serving }

// It goes by a count and not by the clock, so that an order always gets the same answer.
pub const max_tries = 25_000

// With `needs_later_start`, no amount of room at the stations would help.
pub type Outcome = fastest(Plan) | needs_later_start | no_clean_plan | too_tangled

pub fn solve(ticket: Ticket, tries: Size = max_tries) -> Outcome {
  gaps = gaps_for(ticket) else return :needs_later_start
  var search = Search { tries_left: tries }
  if not search.explore(ticket, gaps) { return :too_tangled }
  :fastest(search.best else return :no_clean_plan)
}

// What the steps and the limits ask for, whatever room there is. It's none if they can't be kept.
fn gaps_for(ticket: Ticket) -> Gaps? {
  var gaps = Gaps()
  for position, item in ticket.items {
    next: Event = ticket.items.find_where(it => it.id == item.goes_into) else serving
    is_possible = gaps.put_at_least(minute_zero, position, 0)
      and gaps.put_at_most(minute_zero, position, last_start)
      and gaps.put_at_least(position, next, item.takes())
      and gaps.put_at_most(position, next, item.takes() + item.can_wait)
    if not is_possible { return none }
  }

  gaps
}

type Search { tries_left: Size, best: Plan? = none, best_time: Int = longest_plan + 1 }

// Looks for a better plan among those that `gaps` allows. Returns false if it runs out of tries.
fn Search.explore(edit self, ticket: Ticket, given: Gaps) -> Bool {
  var gaps = copy given
  while @tries_left > 0 {
    @tries_left -= 1
    if not gaps.put_at_most(minute_zero, serving, @best_time - 1) { return true }
    if ticket.stations.any(station => is_overworked(ticket, gaps, station)) { return true }
    choice = match next_move(ticket, gaps) {
      :choose(choice) => choice
      :turn_back => return true
      :keep => {
        @keep(ticket, gaps)
        return true
      }
    }

    cooks_for = ticket.items[choice.first].cooks_for
    var in_turn = copy gaps
    if in_turn.put_at_least(choice.first, choice.second, cooks_for) {
      // allow(deep-input): each call puts one more pair of items in turn, and there are at most 66.
      if not @explore(ticket, in_turn) { return false }
    }

    if not gaps.put_at_most(choice.first, choice.second, cooks_for - 1) { return true }
  }

  false
}

fn Search.keep(edit self, ticket: Ticket, gaps: Gaps) {
  time = gaps.least(minute_zero, serving)
  plan = List.filled_by(ticket.items.size, position => Start(time - gaps.least(position, serving)))
  if schedule.clean_time(ticket, plan) != time { panic("the search only keeps clean plans") }
  (@best, @best_time) = (some(plan), time)
}

// ## Giving up on a branch early

// An item's cooking falls somewhere from `far` minutes before serving until `near` minutes before.
data Window { near: Int, far: Int, cooks_for: CookMinutes }

// The least of its cooking that falls in this part of the plan, wherever it's put.
fn Window.least_within(self, near: Int, far: Int) -> Int {
  at_either_end = min(@near + @cooks_for - near, far - @far + @cooks_for)
  max(min(at_either_end, min(@cooks_for, far - near)), 0)
}

// Whether some part of the plan has more cooking than the station could do in that time. Without
// this, a busy station's items would be tried in every order.
fn is_overworked(ticket: Ticket, gaps: Gaps, station: Station) -> Bool {
  var windows = List<Window>()
  for position, item in ticket.items {
    if item.station_id != station.id { continue }
    near = gaps.least(position, serving) - item.cooks_for
    windows.push(Window { near, far: gaps.most(position, serving), cooks_for: item.cooks_for })
  }

  windows.any(
    last => windows.any(
      first => overflows(windows, station.room, last.near, first.far, last.cooks_for)
    )
  )
}

// It counts the minutes of cooking, and also the items that need `length` of them, since five
// steaks take three turns on a grill for two, and not two and a half.
fn overflows(windows: [Window], room: Room, near: Int, far: Int, length: CookMinutes) -> Bool {
  if far <= near { return false }
  windows.sum(it => it.least_within(near, far)) > room * (far - near)
    or windows.count(it => it.least_within(near, far) >= length) > room * ((far - near) / length)
}

// ## What to try next

// Whether the item at position `first` is off its station before the one at `second` goes on.
// `freedom` is small if its crowd has few ways to make room, which makes it a good one to settle.
data Choice { first: Size, second: Size, freedom: Int }

type Move = keep | turn_back | choose(Choice)

fn next_move(ticket: Ticket, gaps: Gaps) -> Move {
  var tightest: Choice? = none
  for station in ticket.stations {
    for position, item in ticket.items {
      if item.station_id != station.id { continue }
      crowd = crowd_at(ticket, gaps, station.id, gaps.least(position, serving) - item.cooks_for)
      if crowd.size <= station.room { continue }
      choice = way_out(ticket, gaps, crowd[..station.room + 1]) else return :turn_back
      if tightest is some(other) and other.freedom <= choice.freedom { continue }
      tightest = choice
    }
  }

  :choose(tightest else return :keep)
}

// The positions of the items that are on a station in the minute that ends `lead` minutes before
// serving, the longest first.
fn crowd_at(ticket: Ticket, gaps: Gaps, station_id: Int, lead: Int) -> List<Size> {
  var crowd = List<Size>()
  for position, item in ticket.items {
    if item.station_id == station_id
        and 0 < gaps.least(position, serving) - lead <= item.cooks_for {
      crowd.push(position)
    }
  }

  crowd.sorted_by(position => -ticket.items[position].cooks_for)
}

// A crowd is one more than its station has room for, so one of them has to be off before another
// goes on. This picks the two with the most time to spare, and is none if no two have time.
fn way_out(ticket: Ticket, gaps: Gaps, crowd: [Size]) -> Choice? {
  var easiest: (Size, Size)? = none, most_spare = -1, freedom = 0
  for first in crowd {
    for second in crowd {
      spare = gaps.most(first, second) - ticket.items[first].cooks_for
      if spare < 0 { continue }
      freedom += spare + 1
      if spare > most_spare { (easiest, most_spare) = (some((first, second)), spare) }
    }
  }

  (first, second) = try easiest
  Choice { first, second, freedom }
}
