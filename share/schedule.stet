// What happens in the kitchen when a plan is followed. The page draws from this and the server
// judges by it, so the two can't disagree.
import ./ticket { Item, Station, Ticket }

pub const last_start = 240

// Minutes are counted from when the order comes in.
pub type Start = Int where 0 <= it <= last_start, "Enter a minute from 0 to 240."

// When to start each of a ticket's items, in the ticket's order.
pub type Plan = List<Start>

// An item, and when it's started.
pub data Dish { item: Item, start: Start }

pub fn Dish.done(self) -> Int { @start + @item.cooks_for }

// A dish leaves its station as soon as it's done, so the next can go on in that same minute.
pub fn Dish.is_on(self, station: Station, minute: Int) -> Bool {
  claim result == (@item.station_id == station.id and @start <= minute < @start + @item.cooks_for)

  @item.station_id == station.id and @start <= minute and minute < @done()
}

pub type Schedule {
  pub readonly stations: List<Station>,
  pub readonly dishes: List<Dish>,
  pub readonly served: Int,
}
  // An order is served when its last item finishes.
  claim every dish in @dishes { dish.done() <= @served }
  claim any dish in @dishes { dish.done() == @served }

pub fn Schedule.new(ticket: Ticket, plan: [Start]) -> Schedule {
  require plan.size == ticket.items.size
  claim result.stations == ticket.stations and result.dishes.size == plan.size
  claim every i in 0..plan.size {
    result.dishes[i] == Dish { item: ticket.items[i], start: plan[i] }
  }

  // This doesn't go through `done`, so that a slip there can't hide.
  claim every i in 0..plan.size { plan[i] + ticket.items[i].cooks_for <= result.served }
  claim any i in 0..plan.size { plan[i] + ticket.items[i].cooks_for == result.served }

  dishes = List.filled_by(plan.size, i => Dish { item: ticket.items[i], start: plan[i] })
  served = dishes.map(dish => dish.done()).max() else panic("a ticket has an item")
  Schedule { stations: ticket.stations, dishes, served }
}

pub fn Schedule.stations_in_use(self) -> List<Station> {
  // The timeline only draws these, so a station that's left out must have nothing to mark.
  claim every station in @stations {
    result.has(station) or every minute: Int { @load(station, minute) == 0 }
  }

  @stations.filter(station => @dishes.any(dish => dish.item.station_id == station.id))
}

// How many items are cooking at `station` during the minute that begins at `minute`.
pub fn Schedule.load(self, station: Station, minute: Int) -> Int {
  @dishes.count(dish => dish.is_on(station, minute))
}

pub fn Schedule.is_overfull(self, station: Station, minute: Int) -> Bool {
  @load(station, minute) > station.room
}

// How long a dish sits on the pass.
pub fn Schedule.wait(self, dish: Dish) -> Int { @served - dish.done() }

pub fn Schedule.waits_too_long(self, dish: Dish) -> Bool { @wait(dish) > dish.item.can_wait }

pub fn Schedule.late_dishes(self) -> List<Dish> {
  claim result
    == @dishes.filter(dish => @served > dish.start + dish.item.cooks_for + dish.item.can_wait)

  @dishes.filter(dish => @waits_too_long(dish))
}

pub fn Schedule.overfull_minutes(self, station: Station) -> List<Int> {
  // This covers every minute there is, and not just those that the loop tries.
  claim every minute: Int { result.has(minute) == @is_overfull(station, minute) }

  var minutes = List<Int>()
  for minute in 0..@served {
    if @is_overfull(station, minute) { minutes.push(minute) }
  }

  minutes
}

pub fn Schedule.overfull_stations(self) -> List<Station> {
  claim every station in @stations {
    result.has(station) == any minute: Int { @load(station, minute) > station.room }
  }

  @stations.filter(station => not @overfull_minutes(station).is_empty())
}

pub fn Schedule.is_clean(self) -> Bool {
  spec is_never_overfull = every station in @stations {
    every minute: Int {
      @dishes.count(dish => dish.is_on(station, minute)) <= station.room
    }
  }

  spec is_all_hot = every dish in @dishes {
    @served <= dish.start + dish.item.cooks_for + dish.item.can_wait
  }

  claim result == (is_never_overfull and is_all_hot)

  @overfull_stations().is_empty() and @late_dishes().is_empty()
}

// The minute at which a clean plan is served. It's none for any other plan.
pub fn clean_time(ticket: Ticket, plan: [Start]) -> Int? {
  claim (result is not none)
    == (plan.size == ticket.items.size and Schedule(ticket, plan).is_clean())
  claim if result is some(minutes) { minutes == Schedule(ticket, plan).served }

  if plan.size != ticket.items.size { return none }
  schedule = Schedule(ticket, plan)
  if schedule.is_clean() { schedule.served } else { none }
}

// What would hurt a kitchen, worded without the rule. In a clean plan, no dish sits beyond its
// limit while any other is still cooking.
pub proof fn nothing_goes_cold(schedule: Schedule) {
  claim if schedule.is_clean() {
    every a in schedule.dishes {
      every b in schedule.dishes {
        b.start + b.item.cooks_for <= a.start + a.item.cooks_for + a.item.can_wait
      }
    }
  }
}

// And two dishes never need the same one-item station at once.
pub proof fn one_pan_holds_one_dish(schedule: Schedule, station: Station, i: Int, j: Int) {
  require schedule.is_clean() and schedule.stations.has(station) and station.room == 1
  require 0 <= i < j < schedule.dishes.size

  spec a = schedule.dishes[i]
  spec b = schedule.dishes[j]
  claim if a.item.station_id == station.id and b.item.station_id == station.id {
    a.start + a.item.cooks_for <= b.start or b.start + b.item.cooks_for <= a.start
  }

  // If they overlapped, they'd both be on in the minute that the later one starts.
  spec later = max(a.start, b.start)
  prove schedule.dishes.count(dish => dish.is_on(station, later)) <= 1
  prove not (a.is_on(station, later) and b.is_on(station, later))
}
