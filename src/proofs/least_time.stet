// Why a station's quickest packing is a least time for an order that has steps or rests.
part of step_solver

// `queue` has some of a station's windows, and `jobs` has the job for each.
spec fn are_jobs_in(jobs: [Job], queue: [Window], here: [Window]) -> Bool {
  is_permutation(queue, here.filter(it => WaitMinutes.of(it.far - it.cooks_for) is not none))
    and jobs.size == queue.size <= Size.max_items()
    and every i, window in queue { window.near >= 0 and jobs[i] == job_in(window) }
}

proof fn times_are_a_packing(
  here: [Window],
  queue: [Window],
  jobs: [Job],
  room: Int,
  times: Times,
) {
  require are_jobs_in(jobs, queue, here), are_kept(here, times), fit_in(here, times, room)
  claim any slots: List<Slot> {
    is_packing(slots, jobs, room) and takes_at_most(slots, times[serving])
  }

  slots = queue.map(it => Slot { job: job_in(it), lead: times[serving] - times[it.start] })
  prove every minute: Size { slots.count(slot => slot.is_on(minute)) <= room } by {
    spec forward = times[serving] - 1 - minute
    prove slots.count(slot => slot.is_on(minute)) == windows.load(queue, times, forward)
    prove windows.load(queue, times, forward) <= windows.load(here, times, forward)
  }

  prove is_packing(slots, jobs, room) and takes_at_most(slots, times[serving])
}

proof fn windows_are_packings(here: [Window], queue: [Window], jobs: [Job], room: Int) {
  require are_jobs_in(jobs, queue, here)
  claim every times: Times {
    if are_kept(here, times) and fit_in(here, times, room) {
      any slots: List<Slot> {
        is_packing(slots, jobs, room) and takes_at_most(slots, times[serving])
      }
    }
  } by {
    times_are_a_packing(here, queue, jobs, room, times)
  }
}
