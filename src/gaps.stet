// What's known about a plan while it's being searched for: for each two of its events, the least
// time that can pass from one to the other. That's negative if the second may come first.
import ../share/ticket { max_items }

// An item's start goes by its position on the ticket. These two events come after those.
pub const serving = max_items
pub const minute_zero = max_items + 1
pub const event_count = max_items + 2

pub type Event = Int where 0 <= it < event_count

// An item that starts at 240 may cook for 120 minutes, and then rest for 120.
pub const longest_plan = 480

pub type Gaps { rows: [[Int; event_count]; event_count] }

// The minute of each event, in some plan.
pub type Minute = Int where 0 <= it <= longest_plan
pub type Times = [Minute; event_count]

pub spec fn Gaps.allow(self, times: Times) -> Bool {
  every from in 0..event_count {
    every to in 0..event_count { @rows[from][to] <= times[to] - times[from] }
  }
}

pub fn Gaps.new() -> Gaps {
  claim every times: Times { result.allow(times) }

  var rows = [[-longest_plan; event_count]; event_count]
  for event in 0..event_count { rows[event][event] = 0 }
  Gaps { rows }
}

pub fn Gaps.least(self, from: Event, to: Event) -> Int { @rows[from][to] }
pub fn Gaps.most(self, from: Event, to: Event) -> Int { -@rows[to][from] }

// Adds that `to` is at least `minutes` after `from`, with all that follows from it. Returns false
// if that can't be.
pub fn Gaps.put_at_least(edit self, from: Event, to: Event, minutes: Int) -> Bool {
  claim every times: Times {
    if (old self).allow(times) and times[to] - times[from] >= minutes { result and @allow(times) }
  }

  if minutes <= @least(from, to) { return true }
  if minutes > @most(from, to) { return false }
  onward = copy @rows[to]
  for first in 0..event_count {
    invariant every times: Times {
      if (old self).allow(times) and times[to] - times[from] >= minutes { @allow(times) }
    }

    so_far = @rows[first][from] + minutes
    if so_far <= @rows[first][to] { continue }
    for last in 0..event_count {
      invariant every times: Times {
        if (old self).allow(times) and times[to] - times[from] >= minutes { @allow(times) }
      }

      @rows[first][last] = max(@rows[first][last], so_far + onward[last])
    }
  }

  true
}

pub fn Gaps.put_at_most(edit self, from: Event, to: Event, minutes: Int) -> Bool {
  claim every times: Times {
    if (old self).allow(times) and times[to] - times[from] <= minutes { result and @allow(times) }
  }

  @put_at_least(to, from, -minutes)
}

test "a gap carries along a chain, in both directions, and one that contradicts it is refused" {
  var gaps = Gaps()
  expect gaps.put_at_least(0, 1, 6) and gaps.put_at_most(0, 1, 8)
  expect gaps.put_at_least(1, serving, 13) and gaps.put_at_most(1, serving, 15)
  expect gaps.least(0, serving) == 19 and gaps.most(0, serving) == 23
  expect not gaps.put_at_most(0, serving, 18)
  expect gaps.put_at_most(0, serving, 19) and gaps.most(0, 1) == 6
}
