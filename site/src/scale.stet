// How many minutes a timeline shows, and where each of them is.
import ../../share/schedule { Schedule }
import ../../share/ticket { route }

pub data Scale { minutes: Int, tick: Int }

// This leaves room for the busiest station's work and the longest dish's steps, so that the scale
// seldom changes while a plan is being made.
pub fn Scale.fitting(schedule: Schedule) -> Scale {
  var needed = schedule.served
  for station in schedule.stations {
    times = schedule.timed_items
      .filter(timed => timed.item.station_id == station.id)
      .map(timed => Int(timed.item.cooks_for))
    busy_for = max(times.max() else 0, times.sum().ceil_div(station.room))
    needed = max(needed, busy_for + busy_for / 6)
  }

  items = schedule.timed_items.map(timed => timed.item)
  for item in items {
    takes = route(items, item).sum(step => step.takes())
    needed = max(needed, takes + takes / 6)
  }

  tick = tick_for(needed)
  Scale { minutes: (needed + 1).ceil_div(tick) * tick, tick }
}

fn tick_for(minutes: Int) -> Int {
  [1, 2, 5, 10, 30].first_where(tick => minutes <= tick * 12) else 60
}

// The minutes that are labeled.
pub fn Scale.ticks(self) -> List<Int> { List.filled_by(@minutes / @tick, i => i * @tick) }

pub fn Scale.percent(self, minutes: Int) -> F64 { F64(minutes) * 100.0 / F64(@minutes) }
