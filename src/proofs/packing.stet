// Why `pack` misses no packing. Minutes are counted backward here, from when the order is served.
part of packing

// ## Packings

pub spec fn Slot.wait(self) -> Int { @lead - @job.cooks_for }
pub spec fn Slot.is_on(self, minute: Int) -> Bool { @wait() <= minute < @lead }

// `slots` gives each job a lead, so that none waits too long and the station is never overfull.
pub spec fn is_packing(slots: [Slot], jobs: [Job], room: Int) -> Bool {
  slots.size == jobs.size and are_in_time(slots, jobs) and fit_in(slots, room)
}

spec fn are_in_time(slots: [Slot], jobs: [Job]) -> Bool {
  slots.size <= jobs.size and every i, slot in slots {
    slot.job == jobs[i] and 0 <= slot.wait() <= slot.job.can_wait
  }
}

spec fn fit_in(slots: [Slot], room: Int) -> Bool {
  every minute: Size { slots.count(slot => slot.is_on(minute)) <= room }
}

pub spec fn takes_at_most(slots: [Slot], limit: Int) -> Bool {
  every slot in slots { slot.lead <= limit }
}

pub spec fn is_queued(jobs: [Job]) -> Bool {
  every j in 0..jobs.size {
    every i in 0..j { jobs[i].longest_lead() <= jobs[j].longest_lead() }
  }
}

// ## What the search makes is a packing

// In each minute, as many slots are on as there are spots whose cooking reaches back that far.
spec fn have_shape(slots: [Slot], spots: [Int]) -> Bool {
  (every load in spots { 0 <= load <= 240 })
    and (every slot in slots {
      any load in spots { slot.lead <= load }
    })
    and every minute: Size {
      slots.count(slot => slot.is_on(minute)) == spots.count(load => minute < load)
    }
}

spec fn Search.is_sound(self) -> Bool {
  @spots.size > 0 and are_in_time(@placed, @jobs) and have_shape(@placed, @spots) and match @best {
    some(best) => is_packing(best, @jobs, @spots.size) and takes_at_most(best, @best_time)
    none => @best_time == Int.max_value()
  }
}

proof fn placing_keeps_shape(slots: [Slot], spots: [Int], spot: Int, job: Job) {
  require have_shape(slots, spots), 0 <= spot < spots.size, spots[spot] <= job.can_wait

  spec lead = spots[spot] + job.cooks_for
  claim have_shape(slots + [Slot { job, lead }], spots.with_item_at(spot, lead))
}

// ## The search tries enough

// The jobs from `next` on can be shared out in their order, with no spot given more than `limit`.
spec fn can_finish(jobs: [Job], next: Int, spots: [Int], limit: Int) -> Bool {
  decreases (max(jobs.size - next, 0), 1)

  (every load in spots { load <= limit })
    and (next >= jobs.size
      or any spot in 0..spots.size { can_finish_by(jobs, next, spots, spot, limit) })
}

// The same, with the next job on this spot.
spec fn can_finish_by(jobs: [Job], next: Int, spots: [Int], spot: Int, limit: Int) -> Bool {
  decreases (max(jobs.size - next, 0), 0)

  0 <= next < jobs.size
    and 0 <= spot < spots.size
    and spots[spot] <= jobs[next].can_wait
    and can_finish(
      jobs,
      next + 1,
      spots.with_item_at(spot, spots[spot] + jobs[next].cooks_for),
      limit,
    )
}

spec fn swapped(spots: [Int], a: Int, b: Int) -> [Int] {
  require 0 <= a < spots.size, 0 <= b < spots.size

  spots.with_item_at(a, spots[b]).with_item_at(b, spots[a])
}

// It doesn't matter which spot is which.
proof fn spots_can_swap(jobs: [Job], next: Int, spots: [Int], a: Int, b: Int, limit: Int) {
  require 0 <= a < spots.size, 0 <= b < spots.size, can_finish(jobs, next, spots, limit)
  decreases max(jobs.size - next, 0)
  claim can_finish(jobs, next, swapped(spots, a, b), limit)

  if next >= jobs.size { return }
  if range_list(0, spots.size).first_where(it => can_finish_by(jobs, next, spots, it, limit))
      is some(spot) {
    load = spots[spot] + jobs[next].cooks_for
    moved = if spot == a { b } else if spot == b { a } else { spot }
    spots_can_swap(jobs, next + 1, spots.with_item_at(spot, load), a, b, limit)
    prove can_finish_by(jobs, next, swapped(spots, a, b), moved, limit)
  }
}

// So a spot that's as busy as another leads to nothing new.
proof fn twins_agree(jobs: [Job], next: Int, spots: [Int], spot: Int, twin: Int, limit: Int) {
  require 0 <= spot < spots.size, 0 <= twin < spots.size, spots[spot] == spots[twin]
  require can_finish_by(jobs, next, spots, spot, limit)
  claim can_finish_by(jobs, next, spots, twin, limit)

  load = spots[spot] + jobs[next].cooks_for
  spots_can_swap(jobs, next + 1, spots.with_item_at(spot, load), spot, twin, limit)
}

proof fn twin_was_tried(jobs: [Job], next: Int, spots: [Int], spot: Int) {
  require 0 <= spot < spots.size
  claim if spots[..spot].find(spots[spot]) is some(twin) {
    every limit: Int {
      if can_finish_by(jobs, next, spots, spot, limit) {
        can_finish_by(jobs, next, spots, twin, limit)
      }
    }
  }

  if spots[..spot].find(spots[spot]) is some(twin) {
    prove every limit: Int {
      if can_finish_by(jobs, next, spots, spot, limit) {
        can_finish_by(jobs, next, spots, twin, limit)
      }
    } by {
      twins_agree(jobs, next, spots, spot, twin, limit)
    }
  }
}

// ## Any packing can be shared out among the spots

// `places` has each slot's spot, or -1 if it has none yet. No two are on one spot at once.
spec fn are_apart(slots: [Slot], places: [Int], room: Int) -> Bool {
  places.size == slots.size
    and (every place in places { -1 <= place < room })
    and every i in 0..slots.size {
      every j in 0..slots.size {
        if i != j and places[i] >= 0 and places[i] == places[j] {
          slots[i].lead <= slots[j].wait() or slots[j].lead <= slots[i].wait()
        }
      }
    }
}

// Gives out the spots minute by minute. This covers the slots that begin before `minute`, and those
// of the first `count` that begin in it.
spec fn share_out(slots: [Slot], room: Int, minute: Size, count: Int) -> [Int] {
  require room > 0,
    fit_in(slots, room),
    0 <= count <= slots.size,
    every slot in slots { slot.wait() >= 0 }
  decreases (minute, count)
  claim are_apart(slots, result, room)
  claim every i, slot in slots {
    (result[i] >= 0) == (slot.wait() < minute or (slot.wait() == minute and i < count))
  }

  if count == 0 {
    return if minute == 0 {
      slots.map(_ => -1)
    } else {
      share_out(slots, room, minute - 1, slots.size)
    }
  }

  places = share_out(slots, room, minute, count - 1)
  if slots[count - 1].wait() != minute { return places }
  proof a_spot_is_free(slots, places, room, minute, count - 1)
  free = range_list(0, room)
      .first_where(spot => not is_taken(slots, places, spot, minute, slots.size))
    else 0
  prove 0 <= free < room and not is_taken(slots, places, free, minute, slots.size)
  places.with_item_at(count - 1, free)
}

// Whether one of the first `count` slots is on this spot in this minute.
spec fn is_taken(slots: [Slot], places: [Int], spot: Int, minute: Int, count: Int) -> Bool {
  require count <= slots.size, places.size == slots.size

  any i in 0..count { places[i] == spot and slots[i].is_on(minute) }
}

// If every spot were taken while another slot is on too, the station would be overfull.
proof fn a_spot_is_free(slots: [Slot], places: [Int], room: Int, minute: Size, other: Int) {
  require places.size == slots.size, room > 0, fit_in(slots, room), 0 <= other < slots.size
  require places[other] == -1, slots[other].is_on(minute)
  claim any spot in 0..room { not is_taken(slots, places, spot, minute, slots.size) }

  count_taken(slots, places, room, minute, other, slots.size)
}

proof fn count_taken(slots: [Slot], places: [Int], room: Int, minute: Int, other: Int, count: Int) {
  require places.size == slots.size, room > 0, 0 <= other < slots.size, 0 <= count <= slots.size
  require places[other] == -1, slots[other].is_on(minute)
  claim range_list(0, room).count(spot => is_taken(slots, places, spot, minute, count))
      + Int(other < count)
    <= slots[..count].count(slot => slot.is_on(minute))

  if count == 0 { return }
  count_taken(slots, places, room, minute, other, count - 1)
  if 0 <= places[count - 1] < room and slots[count - 1].is_on(minute) {
    count_differs_at(
      range_list(0, room),
      places[count - 1],
      spot => is_taken(slots, places, spot, minute, count),
      spot => is_taken(slots, places, spot, minute, count - 1),
    )
  }
}

// ## And each spot's jobs can go in the queue's order

// For how many of the minutes before `until` the first `count` slots keep this spot busy.
spec fn busy_for(slots: [Slot], places: [Int], spot: Int, count: Int, until: Int) -> Int {
  require 0 <= count <= slots.size, places.size == slots.size

  if count == 0 { return 0 }
  last = slots[count - 1]
  minutes = if places[count - 1] == spot { max(min(last.lead, until) - last.wait(), 0) } else { 0 }
  busy_for(slots, places, spot, count - 1, until) + minutes
}

proof fn one_more_minute(
  slots: [Slot],
  places: [Int],
  room: Int,
  spot: Int,
  count: Int,
  minute: Int,
) {
  require are_apart(slots, places, room), spot >= 0, 0 <= count <= slots.size
  claim busy_for(slots, places, spot, count, minute + 1)
    == busy_for(slots, places, spot, count, minute)
      + Int(is_taken(slots, places, spot, minute, count))

  if count > 0 {
    one_more_minute(slots, places, room, spot, count - 1, minute)
  }
}

proof fn no_spot_is_overworked(
  slots: [Slot],
  places: [Int],
  room: Int,
  spot: Int,
  count: Int,
  until: Int,
) {
  require are_apart(slots, places, room), spot >= 0, 0 <= count <= slots.size, until >= 0
  require every slot in slots { slot.wait() >= 0 }
  decreases until
  claim busy_for(slots, places, spot, count, until) <= until

  if until > 0 {
    no_spot_is_overworked(slots, places, room, spot, count, until - 1)
    one_more_minute(slots, places, room, spot, count, until - 1)
  }
}

// The search can put each job on its slot's spot. It doesn't wait too long there, since it and the
// jobs before it in the queue all fitted within its own longest lead.
proof fn follow(slots: [Slot], jobs: [Job], places: [Int], spots: [Int], next: Int, limit: Size) {
  require is_queued(jobs),
    slots.size == jobs.size,
    are_in_time(slots, jobs),
    takes_at_most(slots, limit)
  require are_apart(slots, places, spots.size),
    every place in places { place >= 0 },
    0 <= next <= jobs.size
  require every spot, load in spots { load == busy_for(slots, places, spot, next, limit) }
  decreases jobs.size - next
  claim can_finish(jobs, next, spots, limit)

  prove every spot, load in spots { load <= limit } by {
    no_spot_is_overworked(slots, places, spots.size, spot, next, limit)
  }

  if next == jobs.size { return }
  (job, spot) = (jobs[next], places[next])
  no_spot_is_overworked(slots, places, spots.size, spot, next + 1, job.longest_lead())
  follow(
    slots,
    jobs,
    places,
    spots.with_item_at(spot, spots[spot] + job.cooks_for),
    next + 1,
    limit,
  )
}

proof fn search_can_match(jobs: [Job], spots: [Int]) {
  require is_queued(jobs), spots.size > 0, every load in spots { load == 0 }
  claim every slots: List<Slot> {
    every limit: Size {
      if is_packing(slots, jobs, spots.size) and takes_at_most(slots, limit) {
        can_finish(jobs, 0, spots, limit)
      }
    }
  } by {
    // No job can wait beyond minute 120, so by 121 they all have spots.
    follow(slots, jobs, share_out(slots, spots.size, 121, 0), spots, 0, limit)
  }
}
