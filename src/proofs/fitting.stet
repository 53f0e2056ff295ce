// Why a station that's called overworked, or a crowd that has no way out, has no clean plan.
part of windows

pub spec fn load_at(ticket: Ticket, times: Times, station: Station, minute: Int) -> Int {
  range_list(0, ticket.items.size).count(
    i => ticket.items[i].station_id == station.id
      and times[i] <= minute < times[i] + ticket.items[i].cooks_for
  )
}

pub spec fn has_room(ticket: Ticket, times: Times, station: Station) -> Bool {
  every minute: Int { load_at(ticket, times, station, minute) <= station.room }
}

pub spec fn Window.is_on(self, times: Times, minute: Int) -> Bool {
  times[@start] <= minute < times[@start] + @cooks_for
}

pub spec fn load(windows: [Window], times: Times, minute: Int) -> Int {
  windows.count(window => window.is_on(times, minute))
}

pub spec fn fit_in(windows: [Window], times: Times, room: Int) -> Bool {
  every minute: Int { load(windows, times, minute) <= room }
}

// Each item cooks within its window.
pub spec fn are_kept(windows: [Window], times: Times) -> Bool {
  every window in windows {
    window.near + window.cooks_for <= times[serving] - times[window.start] <= window.far
  }
}

proof fn windows_fit(ticket: Ticket, station: Station, all: [Window], times: Times) {
  require has_room(ticket, times, station), all.size == ticket.items.size
  require every i, item in ticket.items {
    all[i].start == i
      and all[i].station_id == item.station_id
      and all[i].cooks_for == item.cooks_for
  }

  spec here = all.filter(window => window.station_id == station.id)
  claim fit_in(here, times, station.room)

  prove every minute: Int {
    load(here, times, minute) == load_at(ticket, times, station, minute)
  } by {
    prove every n in 0..=all.size {
      all[..n].count(it => it.station_id == station.id and it.is_on(times, minute))
        == range_list(0, n).count(
          i => ticket.items[i].station_id == station.id
            and times[i] <= minute < times[i] + ticket.items[i].cooks_for
        )
    }
  }
}

// ## A station does only so much in so many minutes

// How many of the minutes from `from` up to `to` it cooks in.
spec fn Window.overlap(self, times: Times, from: Int, to: Int) -> Int {
  max(min(times[@start] + @cooks_for, to) - max(times[@start], from), 0)
}

// Window.least_within, with numbers that can't overflow.
spec fn Window.least_overlap(self, near: Int, far: Int) -> Int {
  max(min(min(@near + @cooks_for - near, far - @far + @cooks_for), min(@cooks_for, far - near)), 0)
}

proof fn cooking_is_limited(windows: [Window], times: Times, room: Int, from: Int, to: Int) {
  require fit_in(windows, times, room), from <= to
  decreases to - from
  claim windows.sum(it => it.overlap(times, from, to)) <= room * (to - from)

  if from == to { return }
  cooking_is_limited(windows, times, room, from, to - 1)
  prove every n in 0..=windows.size {
    windows[..n].sum(it => it.overlap(times, from, to))
      == windows[..n].sum(it => it.overlap(times, from, to - 1)) + load(windows[..n], times, to - 1)
  }
}

// An item that cooks for `length` of these minutes is on in the last of the first `length`, or else
// does all of that later.
proof fn turns_are_limited(
  windows: [Window],
  times: Times,
  room: Int,
  from: Int,
  to: Int,
  length: Int,
  turns: Int,
) {
  require fit_in(windows, times, room), Int.min_value() <= from, to <= Int.max_value()
  require length > 0, turns >= 0, to - from < (turns + 1) * length
  decreases turns
  claim windows.count(it => it.overlap(times, from, to) >= length) <= room * turns

  if to - from < length { return }
  turns_are_limited(windows, times, room, from + length, to, length, turns - 1)
  prove every n in 0..=windows.size {
    windows[..n].count(it => it.overlap(times, from, to) >= length)
      <= windows[..n].count(it => it.overlap(times, from + length, to) >= length)
        + load(windows[..n], times, from + length - 1)
  }

  prove load(windows, times, from + length - 1) <= room
  prove windows.count(it => it.overlap(times, from, to) >= length)
    <= windows.count(it => it.overlap(times, from + length, to) >= length) + room
}

proof fn nothing_overflows(
  windows: [Window],
  times: Times,
  room: Int,
  near: Int,
  far: Int,
  length: Int,
) {
  require are_kept(windows, times), fit_in(windows, times, room), length > 0
  require 0 <= near, far <= longest_plan
  claim if near < far {
    windows.sum(it => it.least_overlap(near, far)) <= room * (far - near)
      and windows.count(it => it.least_overlap(near, far) >= length)
        <= room * ((far - near) / length)
  }

  if far <= near { return }
  (from, to) = (times[serving] - far, times[serving] - near)
  prove every it in windows { it.least_overlap(near, far) <= it.overlap(times, from, to) }
  cooking_is_limited(windows, times, room, from, to)
  turns_are_limited(windows, times, room, from, to, length, (far - near) / length)
}

// ## Crowds

// If none is off before another goes on, they're all on in the minute that the last one starts.
pub proof fn someone_makes_room(crowd: [Window], times: Times, room: Int) {
  require fit_in(crowd, times, room), crowd.size > room, room >= 0
  claim any first in crowd {
    any second in crowd { times[second.start] - times[first.start] >= first.cooks_for }
  }

  if crowd.max_by(it => times[it.start]) is some(last) {
    prove load(crowd, times, times[last.start]) < crowd.size
    prove any first in crowd { not first.is_on(times, times[last.start]) }
  }
}
