// Finds the fastest clean plan for a ticket that has steps or rests. plain_solver.stet does the
// others. There are three stages:
// 1. It works out what the steps and the waiting limits say about the gaps between starts.
// 2. It has packing.stet pack each station by itself. Steps tie the stations to each other, so that
//    doesn't give a plan, but it does give a least time that no plan can beat.
// 3. It searches, and stops early if it matches that time. It looks at the plan that starts
//    everything as close to serving as the gaps allow. If that overfills a station, it picks two of
//    the items there, and tries both that one is off before the other goes on, and that it isn't.
//    That can take too long, so it counts its tries.
part proofs/least_time
part proofs/timing

import ../share/schedule { Plan, Start, last_start }
import ../share/ticket { Item, Room, Station, Ticket, WaitMinutes }
import ./gaps { Event, Gaps, Times, event_count, longest_plan, minute_zero, serving }
import ./packing { Job, Slot, is_packing, pack, takes_at_most }
import ./windows { Window, are_kept, crowd_at, fit_in, has_room, is_overworked, windows_at }

// It goes by a count and not by the clock, so that an order always gets the same answer.
pub const max_tries = 25_000

// With `needs_later_start`, no amount of room at the stations would help.
pub type Outcome = fastest(Plan) | needs_later_start | no_clean_plan | too_tangled

pub fn solve(ticket: Ticket, tries: Size = max_tries) -> Outcome {
  claim if result is :fastest(plan) { schedule.clean_time(ticket, plan) is not none }

  // If any plan is clean, it finds one, and none is faster, unless it says that it gave up.
  claim every other: Plan {
    if schedule.clean_time(ticket, other) is some(minutes) {
      result is :too_tangled
        or (result is :fastest(plan)
          and schedule.clean_time(ticket, plan) is some(own)
          and own <= minutes)
    }
  }

  claim if result is :needs_later_start {
    every plan: Plan { not is_timely(ticket, plan) }
  }

  proof plans_have_times(ticket)
  timely = gaps_for(ticket) else return :needs_later_start
  gaps = with_least_time(ticket, timely) else return :no_clean_plan
  var search = Search { tries_left: tries }
  if not search.explore(ticket, gaps) { return :too_tangled }
  :fastest(search.best else return :no_clean_plan)
}

// ## The gaps

// What the steps and the limits ask for, whatever room there is. It's none if they can't be kept.
fn gaps_for(ticket: Ticket) -> Gaps? {
  claim every times: Times {
    if keeps_limits(ticket, times) { result is some(gaps) and gaps.allow(times) }
  }

  var gaps = Gaps()
  for position, item in ticket.items {
    invariant every times: Times {
      if keeps_limits(ticket, times) { gaps.allow(times) }
    }

    next = end_of_wait(ticket, item)
    is_possible = gaps.put_at_least(minute_zero, position, 0)
      and gaps.put_at_most(minute_zero, position, last_start)
      and gaps.put_at_least(position, next, item.takes())
      and gaps.put_at_most(position, next, item.takes() + item.can_wait)
    if not is_possible { return none }
  }

  gaps
}

// An item waits until its next step starts, or else until the order is served.
fn end_of_wait(ticket: Ticket, item: Item) -> Event {
  ticket.items.find_where(it => it.id == item.goes_into) else serving
}

// ## The least time

// Adds that serving has to wait for each station to get through its items, so the search can stop
// as soon as it matches that. By itself, it would try every order of a busy station's items to
// learn that they don't share out evenly. It's none if a station can't get through them.
fn with_least_time(ticket: Ticket, given: Gaps) -> Gaps? {
  claim every times: Times {
    if is_clean(ticket, times) and given.allow(times) { result is some(gaps) and gaps.allow(times) }
  }

  var gaps = copy given
  for station in ticket.stations {
    invariant every times: Times {
      if is_clean(ticket, times) and given.allow(times) { gaps.allow(times) }
    }

    minutes = try least_time(windows_at(ticket, given, station), station.room)
    if not gaps.put_at_least(minute_zero, serving, minutes) { return none }
  }

  gaps
}

// No plan gets a station's items through their windows in less time, and it's none if no plan can.
// It packs them as if each could cook right up until serving, and leaves out any that could be off
// for longer than a job can wait.
fn least_time(here: [Window], room: Room) -> Int? {
  require here.all(window => window.near >= 0)
  claim every times: Times {
    if are_kept(here, times) and fit_in(here, times, room) {
      result is some(minutes) and minutes <= times[serving]
    }
  }

  queue =
    here.filter(it => WaitMinutes.of(it.far - it.cooks_for) is not none).sorted_by(it => it.far)
  jobs = queue.map(window => job_in(window))
  proof windows_are_packings(here, queue, jobs, room)
  (try pack(jobs, room)).map(slot => slot.lead).max() else 0
}

fn job_in(window: Window) -> Job {
  Window { start, station_id, far, cooks_for, .. } = window
  Job { position: start, station_id, cooks_for, can_wait: WaitMinutes(far - cooks_for) }
}

// ## The search

type Search { tries_left: Size, best: Plan? = none, best_time: Int = longest_plan + 1 }

// Looks for a better plan among those that `gaps` allows. Returns false if it runs out of tries.
fn Search.explore(edit self, ticket: Ticket, given: Gaps) -> Bool {
  proved require @is_sound(ticket)
  decreases @tries_left
  claim @is_sound(ticket) and @best_time <= old @best_time and @tries_left <= old @tries_left
  claim every times: Times {
    if result and is_clean(ticket, times) and given.allow(times) { @best_time <= times[serving] }
  }

  var gaps = copy given
  while @tries_left > 0 {
    invariant @is_sound(ticket) and @best_time <= old @best_time and @tries_left <= old @tries_left
    invariant every times: Times {
      if is_clean(ticket, times) and given.allow(times) {
        gaps.allow(times) or @best_time <= times[serving]
      }
    }

    @tries_left -= 1
    if not gaps.put_at_most(minute_zero, serving, @best_time - 1) { return true }
    choice = match next_move(ticket, gaps) {
      :choose(choice) => choice
      :turn_back => return true
      :keep => {
        @keep(ticket, gaps)
        return true
      }
    }

    Choice { first, second, .. } = choice
    var in_turn = copy gaps
    if in_turn.put_at_least(first.start, second.start, first.cooks_for) {
      // allow(deep-input): each call puts one more pair of items in turn, and there are at most 66.
      if not @explore(ticket, in_turn) { return false }
    }

    if not gaps.put_at_most(first.start, second.start, first.cooks_for - 1) { return true }
  }

  false
}

fn Search.keep(edit self, ticket: Ticket, gaps: Gaps) {
  claim @is_sound(ticket) and @tries_left == old @tries_left
  claim @best_time == gaps.least(minute_zero, serving) and @best_time < old @best_time

  time = gaps.least(minute_zero, serving)
  plan = List.filled_by(ticket.items.size, position => Start(time - gaps.least(position, serving)))
  if schedule.clean_time(ticket, plan) != time or time >= @best_time {
    panic("the search only keeps a clean plan that beats the last")
  }

  (@best, @best_time) = (some(plan), time)
}

// ## What to try next

// Whether `first` is off its station before `second` goes on. `freedom` is small if their crowd has
// few ways to make room, which makes it a good one to settle.
data Choice { first: Window, second: Window, freedom: Int }

type Move = keep | turn_back | choose(Choice)

fn next_move(ticket: Ticket, gaps: Gaps) -> Move {
  claim every times: Times {
    if is_clean(ticket, times) and gaps.allow(times) { result is not :turn_back }
  }

  var tightest: Choice? = none
  for station in ticket.stations {
    here = windows_at(ticket, gaps, station)
    if is_overworked(here, station.room) { return :turn_back }
    for window in here {
      crowd = crowd_at(here, window.near)
      if crowd.size <= station.room { continue }
      choice = way_out(gaps, crowd, station.room) else return :turn_back
      if tightest is some(other) and other.freedom <= choice.freedom { continue }
      tightest = choice
    }
  }

  :choose(tightest else return :keep)
}

// Of any one more than a station has room for, one has to be off before another goes on. This picks
// the two with the most time to spare, and is none if no two have time.
fn way_out(gaps: Gaps, all_on: [Window], room: Room) -> Choice? {
  require all_on.size > room
  claim every times: Times {
    if gaps.allow(times) and fit_in(all_on, times, room) { result is not none }
  } by {
    windows.someone_makes_room(all_on[..room + 1], times, room)
  }

  crowd = all_on[..room + 1]
  var easiest: (Window, Window)? = none, most_spare = -1, freedom = 0
  for first in crowd {
    for second in crowd {
      spare = gaps.most(first.start, second.start) - first.cooks_for
      if spare < 0 { continue }
      freedom += spare + 1
      if spare > most_spare { (easiest, most_spare) = (some((first, second)), spare) }
    }
  }

  (first, second) = try easiest
  Choice { first, second, freedom }
}
