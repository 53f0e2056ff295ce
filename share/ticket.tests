// Most tests use this order. The grill has room for one, and only the chicken can wait long enough
// for the steak to follow it, so no clean plan is served before minute 14.
pub fn steak_night() -> Ticket {
  Ticket {
    stations: [
      Station { id: 7, name: "Grill", room: 1 },
      Station { id: 3, name: "Fryer", room: 2 },
    ],
    items: [
      Item { id: 1, name: "Steak", station_id: 7, cooks_for: 6, can_wait: 2 },
      Item { id: 2, name: "Fries", station_id: 3, cooks_for: 4, can_wait: 1 },
      Item { id: 3, name: "Chicken", station_id: 7, cooks_for: 8, can_wait: 7 },
    ],
  }
}

expect names_differ(["Steak 1", "Steak 2"]) and not names_differ(["Steak", "Fries", " steak"])
expect are_distinct([1, 2]) and not are_distinct([1, 2, 1])

// An item's name, its station's position, the minutes that it cooks, rests and can wait, and the
// position of its next step.
pub type Step = (Name, Int, Int, Int, Int, Int?)

// The ids aren't the positions, so that a mix-up of the two shows.
pub fn items_of(steps: [Step]) -> List<Item> {
  List.filled_by(steps.size, i => {
    (name, station_id, cooks_for, rests, can_wait, next) = steps[i]
    Item {
      id: 50 - i,
      name,
      station_id,
      cooks_for,
      can_wait,
      rests,
      goes_into: next.map(it => 50 - it),
    }
  })
}

pub fn with_steps(stations: [(Name, Int)], steps: [Step]) -> Ticket {
  Ticket {
    stations: List.filled_by(stations.size, id => Station {
      id,
      name: stations[id].0,
      room: stations[id].1,
    }),
    items: items_of(steps),
  }
}

pub fn duck_for_two() -> Ticket {
  with_steps(
    [("Sauté", 1), ("Oven", 1), ("Pot", 1)],
    [
      ("Sear duck", 0, 6, 0, 2, 1),
      ("Roast duck", 1, 8, 5, 2, none),
      ("Figs", 1, 6, 0, 2, none),
      ("Linguine", 2, 9, 0, 1, 5),
      ("Clam sauce", 0, 5, 0, 4, 5),
      ("Toss", 0, 2, 0, 1, none),
      ("Greens", 0, 3, 0, 3, none),
    ],
  )
}

test "a circle of any length is found, and a chain of all twelve items isn't one" {
  chain =
    items_of(List.filled_by(12, i => ("Step {i}", 0, 1, 0, 0, if i < 11 { i + 1 } else { none })))
  expect not has_circle(chain) and route(chain, chain[0]) == chain

  var circle = copy chain
  circle[11].goes_into = chain[each(0..12)].id
  expect has_circle(circle) and has_circle(circle.reversed())
}
