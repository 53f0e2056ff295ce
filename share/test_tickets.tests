// The tickets that tests share, and `with_steps`, which builds any other.
import ./ticket { Item, Name, Station, Ticket }

// An item's name, its station's position, the minutes that it cooks, rests and can wait, and the
// position of its next step.
pub type Step = (Name, Int, Int, Int, Int, Int?)

// The ids aren't the positions, so that a mix-up of the two shows.
pub fn items_of(steps: [Step]) -> List<Item> {
  List.filled_by(steps.size, i => {
    (name, station_id, cooks_for, rests, can_wait, next) = steps[i]
    Item {
      id: 50 - i,
      name,
      station_id,
      cooks_for,
      can_wait,
      rests,
      goes_into: next.map(it => 50 - it),
    }
  })
}

// A station is its name and its room.
pub fn with_steps(stations: [(Name, Int)], steps: [Step]) -> Ticket {
  Ticket {
    stations: List.filled_by(stations.size, id => Station {
      id,
      name: stations[id].0,
      room: stations[id].1,
    }),
    items: items_of(steps),
  }
}

// Most tests use this order. The grill has room for one, and only the chicken can wait long enough
// for the steak to follow it, so no clean plan is served before minute 14.
pub fn steak_night() -> Ticket {
  Ticket {
    stations: [
      Station { id: 7, name: "Grill", room: 1 },
      Station { id: 3, name: "Fryer", room: 2 },
    ],
    items: [
      Item { id: 1, name: "Steak", station_id: 7, cooks_for: 6, can_wait: 2 },
      Item { id: 2, name: "Fries", station_id: 3, cooks_for: 4, can_wait: 1 },
      Item { id: 3, name: "Chicken", station_id: 7, cooks_for: 8, can_wait: 7 },
    ],
  }
}

pub fn duck_for_two() -> Ticket {
  with_steps(
    [("Sauté", 1), ("Oven", 1), ("Pot", 1)],
    [
      ("Sear duck", 0, 6, 0, 2, 1),
      ("Roast duck", 1, 8, 5, 2, none),
      ("Figs", 1, 6, 0, 2, none),
      ("Linguine", 2, 9, 0, 1, 5),
      ("Clam sauce", 0, 5, 0, 4, 5),
      ("Toss", 0, 2, 0, 1, none),
      ("Greens", 0, 3, 0, 3, none),
    ],
  )
}

// Its last step starts at minute 240, or would have to start later if the first one rests.
pub fn brisket(rests: Int) -> Ticket {
  with_steps(
    [("Oven", 1)],
    [("Brisket", 0, 120, rests, 0, 1), ("Braise", 0, 120, 0, 0, 2), ("Glaze", 0, 10, 0, 0, none)],
  )
}

// It takes 27 minutes if the gratin can wait 9, and can't be done with 8.
pub fn banquet(gratin_waits: Int) -> Ticket {
  with_steps(
    [("Oven", 3), ("Grill", 1), ("Sauté", 1), ("Fryer", 1)],
    [
      ("Sear lamb", 1, 4, 0, 3, 1),
      ("Roast lamb", 0, 14, 6, 4, none),
      ("Sear filet", 1, 9, 0, 3, 3),
      ("Roast filet", 0, 7, 5, 3, none),
      ("Gratin", 0, 15, 3, gratin_waits, none),
      ("Soufflé", 0, 12, 0, 0, none),
      ("Blanch fries", 3, 5, 4, 15, 7),
      ("Fry fries", 3, 3, 0, 2, none),
      ("Croquettes", 3, 5, 0, 4, none),
      ("Risotto", 2, 17, 0, 1, 11),
      ("Scallops", 1, 3, 0, 0, 11),
      ("Finish risotto", 2, 2, 0, 1, none),
    ],
  )
}

// Twelve long items crowd one oven, and one of them rests.
pub fn tangle() -> Ticket {
  with_steps(
    [("Oven", 4)],
    List.filled_by(12, i => ("Item {i}", 0, 40 + 2 * i, Int(i == 0), 120, none)),
  )
}

// Eight items at the Grill, and two each at the Fryer and the Oven. One of them rests for 5.
pub fn busy_grill(times: [Int], resting: Int) -> Ticket {
  with_steps([("Grill", 2), ("Fryer", 2), ("Oven", 2)], List.filled_by(12, i => {
    ("Item {i}", max(i / 2 - 3, 0), times[i], if i == resting { 5 } else { 0 }, 30, none)
  }))
}

pub const even_times: [Int] = [4, 4, 4, 6, 6, 8, 8, 10, 4, 6, 8, 4]
pub const times_in_fives: [Int] = [5, 5, 5, 10, 10, 10, 10, 10, 5, 10, 10, 5]
