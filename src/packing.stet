// Finds the quickest way to get one station's items out. plain_solver.stet makes its plans from
// this, and step_solver.stet uses it for a time that no plan can beat.
//
// It works backward from the moment that the order is served. A station with room for three has
// three spots, and an item waits for as long as the items after it on its spot take to cook.
part proofs/packing

import ../share/ticket { CookMinutes, Room, WaitMinutes }

// What the search needs of an item. `position` is the item's on the ticket, and so in a plan.
pub data Job { position: Size, station_id: Int, cooks_for: CookMinutes, can_wait: WaitMinutes }

pub fn Job.longest_lead(self) -> Int { @cooks_for + @can_wait }

// A job goes on `lead` minutes before the order is served.
pub data Slot { job: Job, lead: Int }

// Returns the quickest packing of one station, or none if there's no packing. `jobs` has to be
// sorted by their longest leads.
pub fn pack(jobs: [Job], room: Room) -> List<Slot>? {
  proved require is_queued(jobs)
  claim if result is some(slots) { is_packing(slots, jobs, room) }
  claim every other: List<Slot> {
    every limit: Size {
      if is_packing(other, jobs, room) and takes_at_most(other, limit) {
        result is some(slots) and takes_at_most(slots, limit)
      }
    }
  }

  var search = Search { jobs, spots: List.filled(room, 0) }
  proof search_can_match(jobs, search.spots)
  search.place_the_rest()
  search.best
}

// `spots` has how many minutes of cooking each spot has been given so far.
type Search {
  jobs: List<Job>,
  spots: List<Int>,
  placed: List<Slot> = [],
  best: List<Slot>? = none,
  best_time: Int = Int.max_value(),
}

// Tries every way to share out the remaining jobs that could beat the best so far.
fn Search.place_the_rest(edit self) {
  proved require @is_sound()
  decreases @jobs.size - @placed.size
  claim @is_sound()
  claim identical(self, Search { ..old self, best: @best, best_time: @best_time })
  claim @best_time <= old @best_time
  claim every limit: Int {
    if can_finish(@jobs, @placed.size, @spots, limit) { @best_time <= limit }
  }

  time = @spots.max() else 0
  if time >= @best_time { return }
  if @placed.size == @jobs.size {
    (@best, @best_time) = (some(copy @placed), time)
    return
  }

  job = copy @jobs[@placed.size]
  for spot in 0..@spots.size {
    invariant identical(self, Search { ..old self, best: @best, best_time: @best_time })
    invariant @is_sound() and @best_time <= old @best_time
    invariant every limit: Int {
      every tried in 0..spot {
        if can_finish_by(@jobs, @placed.size, @spots, tried, limit) { @best_time <= limit }
      }
    }

    wait = @spots[spot]
    proof twin_was_tried(@jobs, @placed.size, @spots, spot)

    // Two spots that are equally busy lead to the same packings.
    if wait > job.can_wait or @spots[..spot].has(wait) { continue }
    proof placing_keeps_shape(@placed, @spots, spot, job)
    @spots[spot] = wait + job.cooks_for
    @placed.push(Slot { job, lead: wait + job.cooks_for })

    // allow(deep-input): each call places one more job, and there are at most 12.
    @place_the_rest()
    _ = @placed.pop()
    @spots[spot] = wait
  }
}
