// The search reasons about the times of a plan's events. This shows that every clean plan has such
// times, so that the search can't miss it.
part of step_solver

// No step starts too early, and nothing waits too long.
pub spec fn is_timely(ticket: Ticket, plan: Plan) -> Bool {
  plan.size == ticket.items.size
    and schedule.Schedule(ticket, plan).early_steps().is_empty()
    and schedule.Schedule(ticket, plan).late_items().is_empty()
}

spec fn keeps_limits(ticket: Ticket, times: Times) -> Bool {
  times[minute_zero] == 0 and every position, item in ticket.items {
    times[position] <= last_start
      and 0
        <= times[end_of_wait(ticket, item)] - times[position] - item.cooks_for - item.rests
        <= item.can_wait
  }
}

spec fn is_clean(ticket: Ticket, times: Times) -> Bool {
  keeps_limits(ticket, times)
    and every station in ticket.stations { has_room(ticket, times, station) }
}

spec fn Search.is_sound(self, ticket: Ticket) -> Bool {
  match @best {
    some(plan) => schedule.clean_time(ticket, plan) == @best_time
    none => @best_time > longest_plan
  }
}

spec fn are_times_of(times: Times, ticket: Ticket, plan: Plan) -> Bool {
  plan.size == ticket.items.size
    and times[minute_zero] == 0
    and times[serving] == schedule.Schedule(ticket, plan).served
    and every i in 0..serving { times[i] == (plan.get(i) else 0) }
}

spec fn times_of(ticket: Ticket, plan: Plan) -> Times {
  require plan.size == ticket.items.size
  claim are_times_of(result, ticket, plan)

  var times: Times = [0; event_count]
  for i, start in plan { times[i] = start }
  times[serving] = schedule.Schedule(ticket, plan).served
  times
}

proof fn timely_plan_keeps_limits(ticket: Ticket, plan: Plan, times: Times) {
  require is_timely(ticket, plan), are_times_of(times, ticket, plan)
  claim keeps_limits(ticket, times)

  cooked = schedule.Schedule(ticket, plan)
  prove every position, item in ticket.items {
    0
      <= times[end_of_wait(ticket, item)] - times[position] - item.cooks_for - item.rests
      <= item.can_wait
  } by {
    timed = cooked.timed_items[position]
    prove cooked.is_hot(timed)
    if ticket.items.find_where(it => it.id == item.goes_into) is some(next) {
      prove cooked.unready_for(cooked.timed_items[next]).is_empty()
      prove timed.done() <= cooked.timed_items[next].start
    } else {
      prove item.goes_into is none
    }
  }
}

proof fn clean_plan_has_room(ticket: Ticket, plan: Plan, times: Times, station: Station) {
  require schedule.clean_time(ticket, plan) is not none, are_times_of(times, ticket, plan)
  require ticket.stations.has(station)
  claim has_room(ticket, times, station)

  timed_items = schedule.Schedule(ticket, plan).timed_items
  prove every minute: Int {
    timed_items.count(timed => timed.is_on(station, minute))
      == windows.load_at(ticket, times, station, minute)
  } by {
    prove every n in 0..=plan.size {
      timed_items[..n].count(timed => timed.is_on(station, minute)) == range_list(0, n).count(
        i => ticket.items[i].station_id == station.id
          and times[i] <= minute < times[i] + ticket.items[i].cooks_for
      )
    }
  }
}

proof fn plans_have_times(ticket: Ticket) {
  claim every plan: Plan {
    if is_timely(ticket, plan) {
      any times: Times { keeps_limits(ticket, times) }
    }
  } by {
    timely_plan_keeps_limits(ticket, plan, times_of(ticket, plan))
  }

  claim every plan: Plan {
    if schedule.clean_time(ticket, plan) is some(minutes) {
      any times: Times { is_clean(ticket, times) and times[serving] == minutes }
    }
  } by {
    if schedule.clean_time(ticket, plan) is some(minutes) {
      times = times_of(ticket, plan)
      timely_plan_keeps_limits(ticket, plan, times)
      prove every station in ticket.stations { has_room(ticket, times, station) } by {
        clean_plan_has_room(ticket, plan, times, station)
      }

      prove is_clean(ticket, times) and times[serving] == minutes
    }
  }
}
