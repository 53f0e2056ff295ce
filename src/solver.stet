// Finds the fastest clean plan for a ticket. This stays on the server, so that it isn't in a cook's
// browser to do their work for them.
//
// It works backward from the moment that the order is served. A station with room for three has
// three spots, and an item waits for as long as the items after it on its spot take to cook.
// Stations don't affect each other, so each is packed by itself.
import ../share/schedule { Plan, Start }
import ../share/ticket { CookMinutes, Room, Station, Ticket, WaitMinutes }

// No plan can get this station's items out in time.
pub data Bottleneck { station: Station }

// What the search needs of an item. `position` is the item's on the ticket, and so in a plan.
data Job { position: Size, station_id: Int, cooks_for: CookMinutes, can_wait: WaitMinutes }

// A job goes on `lead` minutes before the order is served.
data Slot { job: Job, lead: Int }

pub fn fastest_plan(ticket: Ticket) -> Plan {
  claim if succeeds { schedule.clean_time(ticket, result) is not none }

  var leads = ticket.items.map(item => Int(item.cooks_for))
  for station in ticket.stations {
    slots = pack(queue_for(ticket, station), station.room) else fail Bottleneck { station }
    for slot in slots { leads[slot.job.position] = slot.lead }
  }

  served = leads.max() else panic("a ticket has an item")
  plan = leads.map(lead => Start(served - lead))
  if schedule.clean_time(ticket, plan) is none { panic("the search only makes clean plans") }
  plan
}

// A station's jobs. On one spot, if any order of them works, then so does this one.
fn queue_for(ticket: Ticket, station: Station) -> List<Job> {
  jobs = List.filled_by(ticket.items.size, position => job_at(ticket, position))
  jobs.filter(job => job.station_id == station.id).sorted_by(job => job.longest_lead())
}

fn job_at(ticket: Ticket, position: Size) -> Job {
  require position < ticket.items.size

  item = ticket.items[position]
  Job { position, station_id: item.station_id, cooks_for: item.cooks_for, can_wait: item.can_wait }
}

fn Job.longest_lead(self) -> Int { @cooks_for + @can_wait }

// Returns the quickest packing of one station, or none if there's no packing.
fn pack(take jobs: List<Job>, room: Room) -> List<Slot>? {
  var search = Search { jobs, spots: List.filled(room, 0) }
  search.place_the_rest()
  search.best
}

// `spots` has how many minutes of cooking each spot has been given so far.
type Search {
  jobs: List<Job>,
  spots: List<Int>,
  placed: List<Slot> = [],
  best: List<Slot>? = none,
  best_time: Int = Int.max_value(),
}

// Tries every way to share out the remaining jobs that could beat the best so far.
fn Search.place_the_rest(edit self) {
  time = @spots.max() else 0
  if time >= @best_time { return }
  if @placed.size == @jobs.size {
    (@best, @best_time) = (some(copy @placed), time)
    return
  }

  job = copy @jobs[@placed.size]
  for spot in 0..@spots.size {
    wait = @spots[spot]

    // Two spots that are equally busy lead to the same packings.
    if wait > job.can_wait or @spots[..spot].has(wait) { continue }
    @spots[spot] = wait + job.cooks_for
    @placed.push(Slot { job, lead: wait + job.cooks_for })

    // allow(may-not-terminate): each call places one more job, and there are at most 12.
    @place_the_rest()
    _ = @placed.pop()
    @spots[spot] = wait
  }
}
