// Picks out a cook's fastest clean plan.
import ../share/schedule { Plan, clean_time }
import ../share/ticket { Ticket }
import ./state { Attempt }

// `number` says which attempt it was, counting from 1.
pub data Best { number: Int, minutes: Int, plan: Plan, handed_in: Moment }

pub fn fastest_clean(ticket: Ticket, attempts: [Attempt]) -> Best? {
  claim (result is none) == every attempt in attempts { clean_time(ticket, attempt.plan) is none }
  claim if result is some(best) {
    1 <= best.number <= attempts.size
      and attempts[best.number - 1] == Attempt { plan: best.plan, handed_in: best.handed_in }
      and clean_time(ticket, best.plan) == best.minutes
  }

  // None is faster, and of two that are equally fast, it's the earlier.
  claim every index, attempt in attempts {
    if clean_time(ticket, attempt.plan) is some(time) {
      result is some(best)
        and (best.minutes < time or (best.minutes == time and best.number <= index + 1))
    }
  }

  var fastest: Best? = none
  for index, attempt in attempts {
    minutes = clean_time(ticket, attempt.plan) else continue
    if fastest is some(earlier) and earlier.minutes <= minutes { continue }
    fastest = Best { number: index + 1, minutes, plan: attempt.plan, handed_in: attempt.handed_in }
  }

  fastest
}
