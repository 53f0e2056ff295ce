// What happens in the kitchen when a plan is followed. The page draws from this and the server
// judges by it, so the two can't disagree.
import ./ticket { Item, Station, Ticket }

pub const last_start = 240

// Minutes are counted from when the order comes in.
pub type Start = Int where 0 <= it <= last_start, "Enter a minute from 0 to 240."

// When to start each of a ticket's items, in the ticket's order.
pub type Plan = List<Start>

// One of a ticket's items, and when the plan starts it.
pub data TimedItem { item: Item, start: Start }

pub fn TimedItem.cooked(self) -> Int { @start + @item.cooks_for }
pub fn TimedItem.done(self) -> Int { @cooked() + @item.rests }

pub fn TimedItem.goes_into(self, step: TimedItem) -> Bool { @item.goes_into == step.item.id }

// An item leaves its station as soon as it's cooked, so the next can go on in that same minute.
pub fn TimedItem.is_on(self, station: Station, minute: Int) -> Bool {
  claim result == (@item.station_id == station.id and @start <= minute < @start + @item.cooks_for)

  @item.station_id == station.id and @start <= minute and minute < @cooked()
}

pub type Schedule {
  pub readonly stations: List<Station>,
  pub readonly timed_items: List<TimedItem>,
  pub readonly served: Int,
}
  // An order is served when its last item is done.
  claim every timed in @timed_items { timed.done() <= @served }
  claim any timed in @timed_items { timed.done() == @served }
  // An item goes into the pass, or into just one other item.
  claim @timed_items.all_distinct(timed => timed.item.id)
  claim every timed in @timed_items {
    timed.item.goes_into is none or any step in @timed_items { timed.goes_into(step) }
  }

pub fn Schedule.new(ticket: Ticket, plan: [Start]) -> Schedule {
  require plan.size == ticket.items.size
  claim result.stations == ticket.stations and result.timed_items.size == plan.size
  claim every i in 0..plan.size {
    result.timed_items[i] == TimedItem { item: ticket.items[i], start: plan[i] }
  }

  // This doesn't go through `done`, so that a slip there can't hide.
  claim every i, item in ticket.items { plan[i] + item.cooks_for + item.rests <= result.served }
  claim any i, item in ticket.items { plan[i] + item.cooks_for + item.rests == result.served }

  timed_items = List.filled_by(plan.size, i => TimedItem { item: ticket.items[i], start: plan[i] })
  served = timed_items.map(timed => timed.done()).max() else panic("a ticket has an item")
  Schedule { stations: ticket.stations, timed_items, served }
}

pub fn Schedule.stations_in_use(self) -> List<Station> {
  // The timeline only draws these, so a station that's left out must have nothing to mark.
  claim every station in @stations {
    result.has(station) or every minute: Int { @load(station, minute) == 0 }
  }

  @stations.filter(station => @timed_items.any(timed => timed.item.station_id == station.id))
}

// How many items are cooking at `station` during the minute that begins at `minute`.
pub fn Schedule.load(self, station: Station, minute: Int) -> Int {
  @timed_items.count(timed => timed.is_on(station, minute))
}

pub fn Schedule.is_overfull(self, station: Station, minute: Int) -> Bool {
  @load(station, minute) > station.room
}

// It's none for an item that goes to the pass.
pub fn Schedule.next_step(self, timed: TimedItem) -> TimedItem? {
  if timed.item.goes_into is none { return none }
  @timed_items.first_where(step => timed.goes_into(step))
}

// What goes into `step`, and isn't done when that starts.
pub fn Schedule.unready_for(self, step: TimedItem) -> List<TimedItem> {
  claim result == @timed_items.filter(
    timed => timed.item.goes_into == step.item.id
      and step.start < timed.start + timed.item.cooks_for + timed.item.rests
  )

  @timed_items.filter(timed => timed.goes_into(step) and step.start < timed.done())
}

pub fn Schedule.early_steps(self) -> List<TimedItem> {
  @timed_items.filter(step => not @unready_for(step).is_empty())
}

// An item waits until its next step starts, or else on the pass until the order is served.
pub fn Schedule.wait_ends(self, timed: TimedItem) -> Int {
  if @next_step(timed) is some(step) { step.start } else { @served }
}

// It's negative if the item's next step starts too early.
pub fn Schedule.wait(self, timed: TimedItem) -> Int { @wait_ends(timed) - timed.done() }

pub fn Schedule.waits_too_long(self, timed: TimedItem) -> Bool {
  @wait(timed) > timed.item.can_wait
}

// It's served, or its next step starts, within its limit.
pub spec fn Schedule.is_hot(self, timed: TimedItem) -> Bool {
  limit = timed.start + timed.item.cooks_for + timed.item.rests + timed.item.can_wait
  match timed.item.goes_into {
    none => @served <= limit
    some(next_id) => every step in @timed_items { step.item.id != next_id or step.start <= limit }
  }
}

pub fn Schedule.late_items(self) -> List<TimedItem> {
  claim result == @timed_items.filter(timed => not @is_hot(timed))

  @timed_items.filter(timed => @waits_too_long(timed))
}

pub fn Schedule.overfull_minutes(self, station: Station) -> List<Int> {
  // This covers every minute there is, and not just those that the loop tries.
  claim every minute: Int { result.has(minute) == @is_overfull(station, minute) }

  var minutes = List<Int>()
  for minute in 0..@served {
    if @is_overfull(station, minute) { minutes.push(minute) }
  }

  minutes
}

pub fn Schedule.overfull_stations(self) -> List<Station> {
  claim every station in @stations {
    result.has(station) == any minute: Int { @load(station, minute) > station.room }
  }

  @stations.filter(station => not @overfull_minutes(station).is_empty())
}

pub fn Schedule.is_clean(self) -> Bool {
  spec is_never_overfull = every station in @stations {
    every minute: Int {
      @timed_items.count(timed => timed.is_on(station, minute)) <= station.room
    }
  }

  spec is_in_order = every timed in @timed_items {
    every step in @timed_items {
      if timed.item.goes_into == step.item.id {
        timed.start + timed.item.cooks_for + timed.item.rests <= step.start
      }
    }
  }

  claim result
    == (is_never_overfull and is_in_order and every timed in @timed_items { @is_hot(timed) })

  @overfull_stations().is_empty() and @early_steps().is_empty() and @late_items().is_empty()
}

// The minute at which a clean plan is served. It's none for any other plan.
pub fn clean_time(ticket: Ticket, plan: [Start]) -> Int? {
  claim (result is not none)
    == (plan.size == ticket.items.size and Schedule(ticket, plan).is_clean())
  claim if result is some(minutes) { minutes == Schedule(ticket, plan).served }

  if plan.size != ticket.items.size { return none }
  schedule = Schedule(ticket, plan)
  if schedule.is_clean() { schedule.served } else { none }
}

// With no steps or rests, an order is served when its last item has cooked. A plan for it is clean
// just when no station is overfull, and nothing waits on the pass beyond its limit.
pub proof fn only_room_and_waits_count_in_a_plain_order(ticket: Ticket, plan: [Start]) {
  require plan.size == ticket.items.size
  require every item in ticket.items { item.rests == 0 and item.goes_into is none }

  spec judged = Schedule(ticket, plan)
  claim every timed in judged.timed_items { timed.start + timed.item.cooks_for <= judged.served }
  claim any timed in judged.timed_items { timed.start + timed.item.cooks_for == judged.served }
  claim judged.is_clean()
    == (judged.overfull_stations().is_empty() and every timed in judged.timed_items {
      judged.served <= timed.start + timed.item.cooks_for + timed.item.can_wait
    })
}

// What would hurt a kitchen, worded without the rule. In a clean plan, no item sits on the pass
// beyond its limit while any other is still cooking or resting.
pub proof fn nothing_goes_cold(schedule: Schedule) {
  claim if schedule.is_clean() {
    every a in schedule.timed_items {
      every b in schedule.timed_items {
        a.item.goes_into is not none
          or b.start + b.item.cooks_for + b.item.rests
            <= a.start + a.item.cooks_for + a.item.rests + a.item.can_wait
      }
    }
  }
}

// Nothing is roasted before it's seared.
pub proof fn steps_keep_their_order(ticket: Ticket, plan: [Start], first: Int, second: Int) {
  require clean_time(ticket, plan) is not none, 0 <= first < plan.size, 0 <= second < plan.size
  require ticket.items[first].goes_into == ticket.items[second].id
  claim plan[first] + ticket.items[first].cooks_for + ticket.items[first].rests <= plan[second]
}

// And two items never need the same one-item station at once.
pub proof fn one_pan_holds_one_item(schedule: Schedule, station: Station, i: Int, j: Int) {
  require schedule.is_clean() and schedule.stations.has(station) and station.room == 1
  require 0 <= i < j < schedule.timed_items.size

  spec a = schedule.timed_items[i]
  spec b = schedule.timed_items[j]
  claim if a.item.station_id == station.id and b.item.station_id == station.id {
    a.start + a.item.cooks_for <= b.start or b.start + b.item.cooks_for <= a.start
  }

  // If they overlapped, they'd both be on in the minute that the later one starts.
  spec later = max(a.start, b.start)
  prove schedule.timed_items.count(timed => timed.is_on(station, later)) <= 1
  prove not (a.is_on(station, later) and b.is_on(station, later))
}
