// Every fault in a plan is both marked on the timeline and listed under it.
import random
import test_tabs { css }
import server/scenarios
import ../share/ticket { Ticket }
import ./helpers { drawn, duck_sample, enter_plan, joined, sample }
import ./main { play }

with scenarios, test_tabs

test "an item that waits one minute beyond its limit is marked, and one that's at its limit isn't" {
  play(() => {
    order = sample("Steak frites for one")
    tab = joined("ann").open_tab("/orders/{order.id}")
    enter_plan(tab, order.ticket, [0, 2, 6])
    expect tab.texts(css("[aria-label=Fryer] .too-long")) == ["+1"]
    expect drawn(tab, ".lane .too-long") == [(8, 9)]
    expect tab.texts(css(".faults li")) == ["Frites: 2 min on the pass, with a limit of 1."]

    tab.type("Start Frites", "3")
    expect tab.count(css(".lane .overfull, .lane .too-long, .crowding, .faults li")) == 0
    expect tab.texts(css(".verdict")) == ["Clean in 9 min"]
  })
}

test "every overfull stretch is marked and listed, even where a station has several" {
  play(() => {
    tab = joined("ann").open_tab("/orders/{sample("Friday night four-top").id}")
    expect tab.texts(css(".faults li"))[..3] == [
      "Grill: 4 items from minute 0 to 5, with room for 2.",
      "Grill: 3 items from minute 5 to 7, with room for 2.",
      "Fryer: 2 items from minute 0 to 3, with room for 1.",
    ]
    expect drawn(tab, ".lane .overfull") == [(0, 5), (5, 7), (0, 3)]
  })
}

// ## Steps

test "a step that's a minute early is marked and listed, and one that's on time isn't" {
  play(() => {
    order = duck_sample()
    tab = joined("ann").open_tab("/orders/{order.id}")
    enter_plan(tab, order.ticket, [0, 5, 14, 9, 10, 18, 15])
    expect tab.texts(css(".verdict")) == ["1 step starts too early"]
    expect tab.name_of(css("[aria-label=Oven] .too-early")) == "Roast duck starts 1 min too early"
    expect drawn(tab, ".lane .too-early") == [(5, 6)]
    expect tab.texts(css(".faults li"))
      == ["Roast duck: starts at minute 5, before Sear duck is done at 6."]

    tab.type("Start Roast duck", "6")
    expect tab.texts(css(".verdict")) == ["Clean in 20 min"]
    expect tab.count(css(".lane :is(.overfull, .too-early, .too-long), .faults li")) == 0
    expect drawn(tab, "[aria-label=Oven] .cooking") == [(6, 14), (14, 20)]
    expect drawn(tab, ".lane .resting") == [(14, 19)]

    // The sauce, greens and duck
    expect drawn(tab, ".lane .waiting") == [(15, 18), (18, 20), (19, 20)]
  })
}

test "an item that waits too long for its next step is marked until that starts" {
  play(() => {
    order = duck_sample()
    tab = joined("ann").open_tab("/orders/{order.id}")
    enter_plan(tab, order.ticket, [0, 9, 17, 12, 13, 21, 18])
    expect tab.texts(css(".verdict")) == ["1 item waits too long"]
    expect tab.name_of(css(".lane .too-long")) == "Sear duck waits 1 min too long"
    expect tab.texts(css(".lane .too-long")) == ["+1"] and drawn(tab, ".lane .too-long") == [(8, 9)]
    expect tab.texts(css(".faults li"))
      == ["Sear duck: 3 min waiting for Roast duck, with a limit of 2."]
  })
}

test "stations, early steps and long waits are counted and listed in that order" {
  play(() => {
    tab = joined("ann").open_tab("/orders/{duck_sample().id}")
    expect tab.texts(css(".verdict, .flag"))
      == ["2 stations overfull, 2 steps start too early, 3 items wait too long", "Served at 13"]
    expect tab.texts(css(".faults li")) == [
      "Sauté: 4 items from minute 0 to 2, with room for 1.",
      "Sauté: 3 items from minute 2 to 3, with room for 1.",
      "Sauté: 2 items from minute 3 to 5, with room for 1.",
      "Oven: 2 items from minute 0 to 6, with room for 1.",
      "Roast duck: starts at minute 0, before Sear duck is done at 6.",
      "Toss: starts at minute 0, before Linguine is done at 9.",
      "Toss: starts at minute 0, before Clam sauce is done at 5.",
      "Figs: 7 min on the pass, with a limit of 2.",
      "Toss: 11 min on the pass, with a limit of 1.",
      "Greens: 10 min on the pass, with a limit of 3.",
    ]
    expect drawn(tab, ".lane .too-early") == [(0, 9), (0, 6)]
  })
}

// ## Against a plain count

// What a fault's mark is called, the station that it's drawn under, and its line in the list.
data Fault { station: Text, mark: Text, line: Text }

// This works from the rules alone, and shares no code with the page.
fn faults_of(ticket: Ticket, starts: [Int]) -> List<Fault> {
  ends =
    List.filled_by(starts.size, i => starts[i] + ticket.items[i].cooks_for + ticket.items[i].rests)
  served = ends.max() else panic("a ticket has an item")
  var overfull = List<Fault>(), early = List<Fault>(), late = List<Fault>()
  for station in ticket.stations {
    var loads = List.filled(served + 1, 0)
    for i, item in ticket.items {
      if item.station_id != station.id { continue }
      for minute in starts[i]..starts[i] + item.cooks_for { loads[minute] += 1 }
    }

    var from = 0
    for to in 1..=served {
      load = loads[from]
      if loads[to] == load { continue }
      if load > station.room {
        overfull.push(Fault {
          station: station.name,
          mark: "{load} on from minute {from} to {to}",
          line: "{station.name}: {load} items from minute {from} to {to}, with room for {station.room}.",
        })
      }

      from = to
    }
  }

  for i, item in ticket.items {
    feeders = List.filled_by(starts.size, j => j).filter(j => ticket.items[j].goes_into == item.id)
    ready = feeders.map(j => ends[j]).max() else 0
    for j in feeders {
      if ends[j] <= starts[i] { continue }
      early.push(Fault {
        station: ticket.stations[item.station_id].name,
        mark: "{item.name} starts {ready - starts[i]} min too early",
        line: "{item.name}: starts at minute {starts[i]}, before {ticket.items[j].name} is done at {ends[j]}.",
      })
    }

    next = ticket.items.find_where(it => it.id == item.goes_into)
    waited = (next.map(j => starts[j]) else served) - ends[i]
    place: Text = next.map(j => "waiting for {ticket.items[j].name}") else "on the pass"
    if waited <= item.can_wait { continue }
    late.push(Fault {
      station: ticket.stations[item.station_id].name,
      mark: "{item.name} waits {waited - item.can_wait} min too long",
      line: "{item.name}: {waited} min {place}, with a limit of {item.can_wait}.",
    })
  }

  overfull + early + late
}

test "the marks and the list have just the faults that a plain count finds, in many plans" {
  set_time_limit(3m)
  title = each("Friday night four-top", "Duck and linguine for two")
  play(() => {
    order = sample(title)
    tab = joined("ann").open_tab("/orders/{order.id}")
    var rng = random.new(1)
    for _ in 0..30 {
      // The first item starts at once, so that the list has no line about a late start.
      var starts: List<Int> = [0]
      for _ in 1..order.ticket.items.size { starts.push(rng.below(13)) }
      enter_plan(tab, order.ticket, starts)

      faults = faults_of(order.ticket, starts)
      expect tab.texts(css(".faults li")) == faults.map(fault => fault.line)

      // A step has one mark, however many lines it has.
      marks = Set.of(faults.map(fault => (fault.station, fault.mark)))
      expect tab.count(css(".lane :is(.overfull, .too-early, .too-long)")) == marks.size
      for fault in faults {
        mark: Text = ":is(.overfull, .too-early, .too-long)[aria-label='{fault.mark}']"
        expect tab.count(css("[aria-label='{fault.station}'] {mark}")) == 1
      }
    }
  })
}
