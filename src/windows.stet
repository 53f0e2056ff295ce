// Where a station's items can still go, and whether they can all fit there.
part proofs/fitting

import ../share/ticket { CookMinutes, Room, Station, Ticket }
import ./gaps { Event, Gaps, Times, longest_plan, serving }

// An item's cooking falls somewhere from `far` minutes before serving until `near` minutes before.
pub data Window { start: Event, station_id: Int, near: Int, far: Int, cooks_for: CookMinutes }

pub fn windows_at(ticket: Ticket, gaps: Gaps, station: Station) -> List<Window> {
  claim every times: Times {
    if gaps.allow(times) and has_room(ticket, times, station) {
      are_kept(result, times) and fit_in(result, times, station.room)
    }
  }

  all = List.filled_by(ticket.items.size, start => {
    item = ticket.items[start]
    Window {
      start,
      station_id: item.station_id,
      near: gaps.least(start, serving) - item.cooks_for,
      far: gaps.most(start, serving),
      cooks_for: item.cooks_for,
    }
  })

  prove every times: Times {
    if has_room(ticket, times, station) {
      fit_in(all.filter(window => window.station_id == station.id), times, station.room)
    }
  } by {
    windows_fit(ticket, station, all, times)
  }

  all.filter(window => window.station_id == station.id)
}

// With everything as close to serving as it can be, these are on in the minute that ends `near`
// minutes before it. The longest come first.
pub fn crowd_at(windows: [Window], near: Int) -> List<Window> {
  claim every times: Times {
    every minute: Int { load(result, times, minute) <= load(windows, times, minute) }
  }

  windows.filter(it => it.near <= near < it.near + it.cooks_for).sorted_by(it => -it.cooks_for)
}

// Whether some part of the plan has more cooking than the station could do in that time. Without
// this, a busy station's items would be tried in every order.
pub fn is_overworked(windows: [Window], room: Room) -> Bool {
  claim if result {
    every times: Times {
      not (are_kept(windows, times) and fit_in(windows, times, room))
    }
  }

  for last in windows {
    for first in windows {
      if overflows(windows, room, last.near, first.far, last.cooks_for) { return true }
    }
  }

  false
}

// It counts the minutes of cooking, and also the items that need `length` of them, since five
// steaks take three turns on a grill for two, and not two and a half.
fn overflows(windows: [Window], room: Room, near: Int, far: Int, length: CookMinutes) -> Bool {
  require 0 <= near, far <= longest_plan
  claim every times: Times {
    if are_kept(windows, times) and fit_in(windows, times, room) { not result }
  } by {
    nothing_overflows(windows, times, room, near, far, length)
  }

  if far <= near { return false }
  windows.sum(it => it.least_within(near, far)) > room * (far - near)
    or windows.count(it => it.least_within(near, far) >= length) > room * ((far - near) / length)
}

// The least of its cooking that falls in this part of the plan, wherever it's put.
fn Window.least_within(self, near: Int, far: Int) -> Int {
  at_either_end = min(@near + @cooks_for - near, far - @far + @cooks_for)
  max(min(at_either_end, min(@cooks_for, far - near)), 0)
}
