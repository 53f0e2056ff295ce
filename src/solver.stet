// Finds the fastest clean plan for a ticket. This stays on the server, so that it isn't in a cook's
// browser to do their work for them.
//
// It works backward from the moment that the order is served. A station with room for three has
// three spots, and an item waits for as long as the items after it on its spot take to cook.
// Stations don't affect each other, so each is packed by itself.
import ../share/schedule { Plan, Start }
import ../share/ticket { Item, Station, Ticket }

// No plan can get this station's items out in time.
pub data Bottleneck { station: Station }

pub fn fastest_plan(ticket: Ticket) -> Plan {
  claim if succeeds { schedule.clean_time(ticket, result) is not none }

  // How long before the order is served each item goes on, by its id.
  var leads = Map<Int, Int>()
  for station in ticket.stations {
    packed = pack(ticket.items.filter(item => item.station_id == station.id), station.room)
      else fail Bottleneck { station }
    for id, lead in packed { leads[id] = lead }
  }

  served = leads.values().max() else panic("a ticket has an item")
  plan = ticket.items.map(
    item => Start(served - (leads.get(item.id) else panic("each item has a station")))
  )
  if schedule.clean_time(ticket, plan) is none { panic("the search only makes clean plans") }
  plan
}

// Returns each item's lead in the quickest packing of one station, or none if there's no packing.
fn pack(take items: List<Item>, room: Int) -> Map<Int, Int>? {
  // On one spot, if any order of the items works, then so does this one.
  items.sort_by(item => item.can_wait + item.cooks_for)
  var search = Search { items, spots: List.filled(room, 0) }
  search.place_from(0)
  search.best
}

// `spots` has how many minutes of cooking each spot has been given so far.
type Search {
  items: List<Item>,
  spots: List<Int>,
  leads: Map<Int, Int> = Map(),
  best: Map<Int, Int>? = none,
  best_time: Int = Int.max_value(),
}

// Tries every way to share out the remaining items that could beat the best so far.
fn Search.place_from(edit self, index: Int) {
  time = @spots.max() else 0
  if time >= @best_time { return }
  if index == @items.size {
    (@best, @best_time) = (some(copy @leads), time)
    return
  }

  (id, cooks_for, can_wait) = (@items[index].id, @items[index].cooks_for, @items[index].can_wait)
  for spot in 0..@spots.size {
    wait = @spots[spot]

    // Two spots that are equally busy lead to the same packings.
    if wait > can_wait or @spots[..spot].has(wait) { continue }
    @spots[spot] = wait + cooks_for
    @leads[id] = wait + cooks_for

    // allow(may-not-terminate): each call places one more item, and there are at most 12.
    @place_from(index + 1)
    @spots[spot] = wait
  }
}
