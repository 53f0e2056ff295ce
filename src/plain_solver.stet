// Finds the fastest clean plan for a plain ticket, which is one that has no steps or rests. Its
// stations don't affect each other, so this has packing.stet pack each by itself, and serves as
// soon as the slowest allows. step_solver.stet does the other tickets. Both stay on the server, so
// that they aren't in a cook's browser to do their work.
part proofs/planning

import ../share/schedule { Plan, Schedule, Start }
import ../share/ticket { Station, Ticket }
import ./packing { Job, Slot, is_packing, is_queued, pack, takes_at_most }

// No plan can get this station's items out in time.
pub data Bottleneck { station: Station }

pub fn fastest_plan(ticket: Ticket) -> Plan {
  proved require is_plain(ticket)
  claim if succeeds { schedule.clean_time(ticket, result) is not none }

  // If any plan is clean, it finds one, and none is faster.
  claim every other: Plan {
    if schedule.clean_time(ticket, other) is some(minutes) {
      succeeds and schedule.clean_time(ticket, result) is some(own) and own <= minutes
    }
  }

  claim never panics except ["deep recursion"]

  var leads = ticket.items.map(item => Int(item.cooks_for))
  for done, station in ticket.stations {
    invariant are_leads(leads, ticket) and are_lower_bounds(leads, ticket)
    invariant every i in 0..done { has_room(ticket, leads, ticket.stations[i]) }

    prove every i in 0..done { ticket.stations[i].id != station.id }
    spec earlier = leads
    plan_station(ticket, station, edit leads)
    prove every i in 0..done { has_room(ticket, leads, ticket.stations[i]) } by {
      room_is_kept(ticket, earlier, leads, ticket.stations[i])
    }
  }

  served = leads.max() else panic("a ticket has an item")
  plan = leads.map(lead => Start(served - lead))
  proof leads_make_clean_plan(ticket, leads, served, plan)
  if schedule.clean_time(ticket, plan) is none { panic("the search only makes clean plans") }
  plan
}

// Sets the leads of one station's items.
fn plan_station(ticket: Ticket, station: Station, edit leads: List<Int>) {
  proved require is_plain(ticket)
  proved require ticket.stations.has(station),
    are_leads(leads, ticket),
    are_lower_bounds(leads, ticket)
  claim if fails {
    every plan: Plan { schedule.clean_time(ticket, plan) is none }
  }

  claim are_leads(leads, ticket) and are_lower_bounds(leads, ticket)
  claim if succeeds { has_room(ticket, leads, station) }
  claim every i, item in ticket.items {
    item.station_id == station.id or leads[i] == (old leads)[i]
  }

  jobs = queue_for(ticket, station)
  proof clean_plans_are_packings(ticket, station, jobs)
  slots = pack(jobs, station.room) else fail Bottleneck { station }
  for done, slot in slots {
    invariant are_leads(leads, ticket) and are_lower_bounds(leads, ticket)
    invariant every i, item in ticket.items {
      item.station_id == station.id or leads[i] == (old leads)[i]
    }

    invariant every i in 0..done { leads[slots[i].job.position] == slots[i].lead }

    leads[slot.job.position] = slot.lead
  }

  prove every minute: Size { load_at(ticket, leads, station, minute) <= station.room } by {
    slots_have_load(ticket, station, jobs, slots, leads, minute)
  }
}

// A station's jobs. On one spot, if any order of them works, then so does this one.
fn queue_for(ticket: Ticket, station: Station) -> List<Job> {
  claim are_jobs_at(result, ticket, station) and is_queued(result)

  jobs = List.filled_by(ticket.items.size, position => job_at(ticket, position))
  prove identical(jobs, all_jobs(ticket))
  jobs.filter(job => job.station_id == station.id).sorted_by(job => job.longest_lead())
}

fn job_at(ticket: Ticket, position: Size) -> Job {
  require position < ticket.items.size

  item = ticket.items[position]
  Job { position, station_id: item.station_id, cooks_for: item.cooks_for, can_wait: item.can_wait }
}
