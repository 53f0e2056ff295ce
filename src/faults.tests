// Every fault in a plan is both marked on the timeline and listed under it.
import random
import test_tabs { BrowserTab, css }
import server/scenarios
import ../share/ticket { Ticket }
import ./account { joined }
import ./main { play }
import ./planner { drawn }
import ./samples { sample }

with scenarios, test_tabs

fn enter_starts(tab: BrowserTab, ticket: Ticket, starts: [Int]) {
  for i, item in ticket.items { tab.type("Start {item.name}", "{starts[i]}") }
}

test "an item that waits one minute beyond its limit is marked, and one that's at its limit isn't" {
  play(() => {
    order = sample("Steak frites for one")
    tab = joined("ann").open_tab("/orders/{order.id}")
    enter_starts(tab, order.ticket, [0, 2, 6])
    expect tab.texts(css("[aria-label=Fryer] .too-long")) == ["+1"]
    expect drawn(tab, ".lane .too-long") == [(8, 9)]
    expect tab.texts(css(".faults li")) == ["Frites: 2 min on the pass, with a limit of 1."]

    tab.type("Start Frites", "3")
    expect tab.count(css(".lane .overfull, .lane .too-long, .crowding, .faults li")) == 0
    expect tab.texts(css(".verdict")) == ["Clean in 9 min"]
  })
}

test "every overfull stretch is marked and listed, even where a station has several" {
  play(() => {
    tab = joined("ann").open_tab("/orders/{sample("Friday night four-top").id}")
    expect tab.texts(css(".faults li"))[..3] == [
      "Grill: 4 items from minute 0 to 5, with room for 2.",
      "Grill: 3 items from minute 5 to 7, with room for 2.",
      "Fryer: 2 items from minute 0 to 3, with room for 1.",
    ]
    expect drawn(tab, ".lane .overfull") == [(0, 5), (5, 7), (0, 3)]
  })
}

// What a fault's mark is called, the station that it's drawn under, and its line in the list.
data Fault { station: Text, mark: Text, line: Text }

// This works from the rules alone, and shares no code with the page.
fn faults_of(ticket: Ticket, starts: [Int]) -> List<Fault> {
  ends = List.filled_by(starts.size, i => starts[i] + ticket.items[i].cooks_for)
  served = ends.max() else panic("a ticket has an item")
  var overfull = List<Fault>(), late = List<Fault>()
  for station in ticket.stations {
    var loads = List.filled(served + 1, 0)
    for i, item in ticket.items {
      if item.station_id != station.id { continue }
      for minute in starts[i]..ends[i] { loads[minute] += 1 }
    }

    var from = 0
    for to in 1..=served {
      load = loads[from]
      if loads[to] == load { continue }
      if load > station.room {
        overfull.push(Fault {
          station: station.name,
          mark: "{load} on from minute {from} to {to}",
          line: "{station.name}: {load} items from minute {from} to {to}, with room for {station.room}.",
        })
      }

      from = to
    }
  }

  for i, item in ticket.items {
    waited = served - ends[i]
    if waited <= item.can_wait { continue }
    late.push(Fault {
      station: ticket.stations[item.station_id].name,
      mark: "{item.name} waits {waited - item.can_wait} min too long",
      line: "{item.name}: {waited} min on the pass, with a limit of {item.can_wait}.",
    })
  }

  overfull + late
}

test "the marks and the list have just the faults that a plain count finds, in many plans" {
  set_time_limit(3m)
  play(() => {
    order = sample("Friday night four-top")
    tab = joined("ann").open_tab("/orders/{order.id}")
    var rng = random.new(1)
    for _ in 0..30 {
      // The first item starts at once, so that the list has no line about a late start.
      var starts: List<Int> = [0]
      for _ in 1..order.ticket.items.size { starts.push(rng.below(13)) }
      enter_starts(tab, order.ticket, starts)

      faults = faults_of(order.ticket, starts)
      expect tab.texts(css(".faults li")) == faults.map(fault => fault.line)
      expect tab.count(css(".lane .overfull, .lane .too-long")) == faults.size
      for fault in faults {
        mark: Text = ":is(.overfull, .too-long)[aria-label='{fault.mark}']"
        expect tab.count(css("[aria-label='{fault.station}'] {mark}")) == 1
      }
    }
  })
}
