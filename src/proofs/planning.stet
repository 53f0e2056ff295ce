// Why the quickest packing of each station makes the fastest clean plan. `leads` has one for each
// of the ticket's items.
part of plain_solver

spec fn is_plain(ticket: Ticket) -> Bool {
  every item in ticket.items { item.rests == 0 and item.goes_into is none }
}

// No item is late, or waits too long.
spec fn are_leads(leads: [Int], ticket: Ticket) -> Bool {
  leads.size == ticket.items.size and every i, item in ticket.items {
    item.cooks_for <= leads[i] <= item.cooks_for + item.can_wait
  }
}

// No clean plan takes less time than any of these leads.
spec fn are_lower_bounds(leads: [Int], ticket: Ticket) -> Bool {
  every plan: Plan {
    if schedule.clean_time(ticket, plan) is some(minutes) {
      every lead in leads { lead <= minutes }
    }
  }
}

spec fn all_jobs(ticket: Ticket) -> [Job] {
  claim result.size == ticket.items.size and every i, job in result { job == job_at(ticket, i) }

  range_list(0, ticket.items.size).map(position => job_at(ticket, position))
}

spec fn are_jobs_at(jobs: [Job], ticket: Ticket, station: Station) -> Bool {
  is_permutation(jobs, all_jobs(ticket).filter(job => job.station_id == station.id))
    and (every job in jobs {
      job.position < ticket.items.size
        and job == job_at(ticket, job.position)
        and job.station_id == station.id
    })
    and jobs.all_distinct(job => job.position)
}

spec fn is_cooking(job: Job, leads: [Int], minute: Int) -> Bool {
  leads.get(job.position) is some(lead) and lead - job.cooks_for <= minute < lead
}

spec fn load_at(ticket: Ticket, leads: [Int], station: Station, minute: Int) -> Int {
  all_jobs(ticket).count(job => job.station_id == station.id and is_cooking(job, leads, minute))
}

spec fn has_room(ticket: Ticket, leads: [Int], station: Station) -> Bool {
  every minute: Size { load_at(ticket, leads, station, minute) <= station.room }
}

// Planning one station doesn't disturb another.
proof fn room_is_kept(ticket: Ticket, earlier: [Int], leads: [Int], station: Station) {
  require are_leads(earlier, ticket), are_leads(leads, ticket), has_room(ticket, earlier, station)
  require every i, item in ticket.items { item.station_id != station.id or leads[i] == earlier[i] }
  claim has_room(ticket, leads, station)

  prove every minute: Size {
    load_at(ticket, leads, station, minute) == load_at(ticket, earlier, station, minute)
  } by {
    count_same(
      all_jobs(ticket),
      job => job.station_id == station.id and is_cooking(job, leads, minute),
      job => job.station_id == station.id and is_cooking(job, earlier, minute),
    )
  }
}

// ## Slots, leads and plans describe the same kitchen

proof fn slots_have_load(
  ticket: Ticket,
  station: Station,
  jobs: [Job],
  slots: [Slot],
  leads: [Int],
  minute: Int,
) {
  require are_jobs_at(jobs, ticket, station), slots.size == jobs.size
  require every i, slot in slots {
    slot.job == jobs[i] and leads.get(slot.job.position) == slot.lead
  }

  claim slots.count(slot => slot.is_on(minute)) == load_at(ticket, leads, station, minute)

  prove every n in 0..=jobs.size {
    slots[..n].count(slot => slot.is_on(minute))
      == jobs[..n].count(job => is_cooking(job, leads, minute))
  }

  prove jobs.count(job => is_cooking(job, leads, minute)) == load_at(ticket, leads, station, minute)
}

proof fn plan_has_load(
  ticket: Ticket,
  station: Station,
  plan: [Start],
  leads: [Int],
  served: Int,
  minute: Int,
) {
  require plan.size == ticket.items.size,
    leads.size == plan.size,
    every i, start in plan { leads[i] == served - start }

  spec timed_items = Schedule(ticket, plan).timed_items
  claim timed_items.count(timed => timed.is_on(station, minute))
    == load_at(ticket, leads, station, served - 1 - minute)

  prove every n in 0..=plan.size {
    timed_items[..n].count(timed => timed.is_on(station, minute)) == all_jobs(ticket)[..n]
      .count(job => job.station_id == station.id and is_cooking(job, leads, served - 1 - minute))
  }
}

// A clean plan packs each station within its own time.
proof fn clean_plan_is_packing(
  ticket: Ticket,
  station: Station,
  jobs: [Job],
  plan: Plan,
  minutes: Int,
) {
  require is_plain(ticket)
  require ticket.stations.has(station),
    are_jobs_at(jobs, ticket, station),
    schedule.clean_time(ticket, plan) == minutes
  claim 0 <= minutes <= 360
  claim any slots: List<Slot> {
    is_packing(slots, jobs, station.room) and takes_at_most(slots, minutes)
  }

  prove 0 <= minutes <= 360

  leads = plan.map(start => minutes - start)
  prove are_leads(leads, ticket)
  slots = jobs.map(job => Slot { job, lead: minutes - (plan.get(job.position) else 0) })
  prove every minute: Size { slots.count(slot => slot.is_on(minute)) <= station.room } by {
    slots_have_load(ticket, station, jobs, slots, leads, minute)
    plan_has_load(ticket, station, plan, leads, minutes, minutes - 1 - minute)
  }

  prove is_packing(slots, jobs, station.room) and takes_at_most(slots, minutes)
}

proof fn clean_plans_are_packings(ticket: Ticket, station: Station, jobs: [Job]) {
  require is_plain(ticket), ticket.stations.has(station), are_jobs_at(jobs, ticket, station)
  claim every plan: Plan {
    if schedule.clean_time(ticket, plan) is some(minutes) {
      0 <= minutes <= 360 and any slots: List<Slot> {
        is_packing(slots, jobs, station.room) and takes_at_most(slots, minutes)
      }
    }
  } by {
    if schedule.clean_time(ticket, plan) is some(minutes) {
      clean_plan_is_packing(ticket, station, jobs, plan, minutes)
    }
  }
}

// And the other way round.
proof fn leads_make_clean_plan(ticket: Ticket, leads: [Int], served: Int, plan: Plan) {
  require is_plain(ticket),
    are_leads(leads, ticket),
    every station in ticket.stations { has_room(ticket, leads, station) }
  require 0 <= served <= 240,
    plan.size == leads.size,
    every i, start in plan { leads[i] == served - start }
  claim schedule.clean_time(ticket, plan) is some(minutes) and minutes <= served

  cooked = Schedule(ticket, plan)
  prove every station in ticket.stations {
    every minute: Int {
      cooked.timed_items.count(timed => timed.is_on(station, minute)) <= station.room
    }
  } by {
    if 0 <= minute < served { plan_has_load(ticket, station, plan, leads, served, minute) }
  }
}
