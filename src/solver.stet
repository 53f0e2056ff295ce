// Finds the fastest clean plan for a ticket that has no steps or rests, and step_solver.stet does
// the others. They stay on the server, so that they aren't in a cook's browser to do their work.
//
// It works backward from the moment that the order is served. A station with room for three has
// three spots, and an item waits for as long as the items after it on its spot take to cook.
// Stations don't affect each other, so each is packed by itself.
part proofs/packing
part proofs/planning
part proofs/easing

import ../share/schedule { Plan, Schedule, Start }
import ../share/ticket { CookMinutes, Room, Station, Ticket, WaitMinutes }
import ./gaps { Times, serving }
import ./windows { Window, are_kept }

// No plan can get this station's items out in time.
pub data Bottleneck { station: Station }

// What the search needs of an item. `position` is the item's on the ticket, and so in a plan.
data Job { position: Size, station_id: Int, cooks_for: CookMinutes, can_wait: WaitMinutes }

// A job goes on `lead` minutes before the order is served.
data Slot { job: Job, lead: Int }

pub fn fastest_plan(ticket: Ticket) -> Plan {
  proved require is_plain(ticket)
  claim if succeeds { schedule.clean_time(ticket, result) is not none }

  // If any plan is clean, it finds one, and none is faster.
  claim every other: Plan {
    if schedule.clean_time(ticket, other) is some(minutes) {
      succeeds and schedule.clean_time(ticket, result) is some(own) and own <= minutes
    }
  }

  claim never panics except ["deep recursion"]

  var leads = ticket.items.map(item => Int(item.cooks_for))
  for done, station in ticket.stations {
    invariant are_leads(leads, ticket) and are_lower_bounds(leads, ticket)
    invariant every i in 0..done { has_room(ticket, leads, ticket.stations[i]) }

    prove every i in 0..done { ticket.stations[i].id != station.id }
    spec earlier = leads
    plan_station(ticket, station, edit leads)
    prove every i in 0..done { has_room(ticket, leads, ticket.stations[i]) } by {
      room_is_kept(ticket, earlier, leads, ticket.stations[i])
    }
  }

  served = leads.max() else panic("a ticket has an item")
  plan = leads.map(lead => Start(served - lead))
  proof leads_make_clean_plan(ticket, leads, served, plan)
  if schedule.clean_time(ticket, plan) is none { panic("the search only makes clean plans") }
  plan
}

// Sets the leads of one station's items.
fn plan_station(ticket: Ticket, station: Station, edit leads: List<Int>) {
  proved require is_plain(ticket)
  proved require ticket.stations.has(station),
    are_leads(leads, ticket),
    are_lower_bounds(leads, ticket)
  claim if fails {
    every plan: Plan { schedule.clean_time(ticket, plan) is none }
  }

  claim are_leads(leads, ticket) and are_lower_bounds(leads, ticket)
  claim if succeeds { has_room(ticket, leads, station) }
  claim every i, item in ticket.items {
    item.station_id == station.id or leads[i] == (old leads)[i]
  }

  jobs = queue_for(ticket, station)
  proof clean_plans_are_packings(ticket, station, jobs)
  slots = pack(jobs, station.room) else fail Bottleneck { station }
  for done, slot in slots {
    invariant are_leads(leads, ticket) and are_lower_bounds(leads, ticket)
    invariant every i, item in ticket.items {
      item.station_id == station.id or leads[i] == (old leads)[i]
    }

    invariant every i in 0..done { leads[slots[i].job.position] == slots[i].lead }

    leads[slot.job.position] = slot.lead
  }

  prove every minute: Size { load_at(ticket, leads, station, minute) <= station.room } by {
    slots_have_load(ticket, station, jobs, slots, leads, minute)
  }
}

// A station's jobs. On one spot, if any order of them works, then so does this one.
fn queue_for(ticket: Ticket, station: Station) -> List<Job> {
  claim are_jobs_at(result, ticket, station) and is_queued(result)

  jobs = List.filled_by(ticket.items.size, position => job_at(ticket, position))
  prove identical(jobs, all_jobs(ticket))
  jobs.filter(job => job.station_id == station.id).sorted_by(job => job.longest_lead())
}

fn job_at(ticket: Ticket, position: Size) -> Job {
  require position < ticket.items.size

  item = ticket.items[position]
  Job { position, station_id: item.station_id, cooks_for: item.cooks_for, can_wait: item.can_wait }
}

fn Job.longest_lead(self) -> Int { @cooks_for + @can_wait }

// No plan gets a station's items through their windows in less time, and it's none if no plan can.
// This is for step_solver.stet. It packs them as if each could cook right up until serving, and
// leaves out any that could be off for longer than a job can wait.
pub fn least_time(here: [Window], room: Room) -> Int? {
  require here.all(window => window.near >= 0)
  claim every times: Times {
    if are_kept(here, times) and windows.fit_in(here, times, room) {
      result is some(minutes) and minutes <= times[serving]
    }
  }

  queue =
    here.filter(it => WaitMinutes.of(it.far - it.cooks_for) is not none).sorted_by(it => it.far)
  jobs = queue.map(window => job_in(window))
  proof windows_are_packings(here, queue, jobs, room)
  (try pack(jobs, room)).map(slot => slot.lead).max() else 0
}

fn job_in(window: Window) -> Job {
  Window { start, station_id, far, cooks_for, .. } = window
  Job { position: start, station_id, cooks_for, can_wait: WaitMinutes(far - cooks_for) }
}

// Returns the quickest packing of one station, or none if there's no packing.
fn pack(jobs: [Job], room: Room) -> List<Slot>? {
  proved require is_queued(jobs)
  claim if result is some(slots) { is_packing(slots, jobs, room) }
  claim every other: List<Slot> {
    every limit: Size {
      if is_packing(other, jobs, room) and takes_at_most(other, limit) {
        result is some(slots) and takes_at_most(slots, limit)
      }
    }
  }

  var search = Search { jobs, spots: List.filled(room, 0) }
  proof search_can_match(jobs, search.spots)
  search.place_the_rest()
  search.best
}

// `spots` has how many minutes of cooking each spot has been given so far.
type Search {
  jobs: List<Job>,
  spots: List<Int>,
  placed: List<Slot> = [],
  best: List<Slot>? = none,
  best_time: Int = Int.max_value(),
}

// Tries every way to share out the remaining jobs that could beat the best so far.
fn Search.place_the_rest(edit self) {
  proved require @is_sound()
  decreases @jobs.size - @placed.size
  claim @is_sound()
  claim identical(self, Search { ..old self, best: @best, best_time: @best_time })
  claim @best_time <= old @best_time
  claim every limit: Int {
    if can_finish(@jobs, @placed.size, @spots, limit) { @best_time <= limit }
  }

  time = @spots.max() else 0
  if time >= @best_time { return }
  if @placed.size == @jobs.size {
    (@best, @best_time) = (some(copy @placed), time)
    return
  }

  job = copy @jobs[@placed.size]
  for spot in 0..@spots.size {
    invariant identical(self, Search { ..old self, best: @best, best_time: @best_time })
    invariant @is_sound() and @best_time <= old @best_time
    invariant every limit: Int {
      every tried in 0..spot {
        if can_finish_by(@jobs, @placed.size, @spots, tried, limit) { @best_time <= limit }
      }
    }

    wait = @spots[spot]
    proof twin_was_tried(@jobs, @placed.size, @spots, spot)

    // Two spots that are equally busy lead to the same packings.
    if wait > job.can_wait or @spots[..spot].has(wait) { continue }
    proof placing_keeps_shape(@placed, @spots, spot, job)
    @spots[spot] = wait + job.cooks_for
    @placed.push(Slot { job, lead: wait + job.cooks_for })

    // allow(deep-input): each call places one more job, and there are at most 12.
    @place_the_rest()
    _ = @placed.pop()
    @spots[spot] = wait
  }
}
