// Orders to get a class started, from the easiest to the hardest.
import server/backend { Staff, Tx }
import ../share/ticket { CookMinutes, Item, Name, RestMinutes, Room, Station, Ticket, WaitMinutes }
import ./authoring { Details }
import ./state { State }

// Opens each sample whose title isn't taken, so a second press adds nothing.
export mutation load(_: Staff, edit db: State, edit tx: Tx) {
  titles = db.orders.all().values().map(order => order.title)
  for details in samples() {
    if not titles.has(details.title) {
      db.orders.insert(tx.new_id(), authoring.solved(details, :open))
    }
  }
}

// One item of a sample. `station` is its station's position, and `goes_into` is its next step's
// name.
data Line {
  name: Name,
  station: Int,
  cooks_for: CookMinutes,
  can_wait: WaitMinutes,
  rests: RestMinutes,
  goes_into: Name?,
}

fn Line.new(
  name: Name,
  station: Int,
  cooks_for: CookMinutes,
  can_wait: WaitMinutes,
  rests: RestMinutes = 0,
  goes_into: Name? = none,
) -> Line {
  Line { name, station, cooks_for, can_wait, rests, goes_into }
}

// Each station's id is its position, and so is each item's.
fn ticket_of(stations: [(Name, Room)], lines: [Line]) -> Ticket {
  Ticket {
    stations: List.filled_by(stations.size, id => Station {
      id,
      name: stations[id].0,
      room: stations[id].1,
    }),
    items: List.filled_by(lines.size, id => {
      Line { name, station, cooks_for, can_wait, rests, goes_into } = lines[id]
      next_id = goes_into.map(
        next => lines.find_where(it => it.name == next) else panic("a next step is in its sample")
      )
      Item { id, name, station_id: station, cooks_for, can_wait, rests, goes_into: next_id }
    }),
  }
}

fn samples() -> List<Details> {
  [steak_frites(), brunch(), friday_grill(), chefs_table(), duck_and_linguine()]
}

fn steak_frites() -> Details {
  Details {
    title: "Steak frites for one",
    brief: "There's room for everything. Find the longest item, and count back from it.",
    ticket: ticket_of(
      [("Grill", 1), ("Fryer", 1), ("Sauté", 1)],
      [Line("Ribeye", 0, 9, 3), Line("Frites", 1, 5, 1), Line("Green beans", 2, 3, 2)],
    ),
  }
}

fn brunch() -> Details {
  Details {
    title: "Sunday brunch",
    brief: "Eggs wait for nobody. Bacon is more forgiving, so let it make room.",
    ticket: ticket_of(
      [("Flat-top", 2), ("Poaching pan", 1), ("Toaster", 1)],
      [
        Line("Bacon", 0, 6, 8), Line("Hash browns", 0, 9, 3), Line("Pancakes", 0, 5, 1),
        Line("Poached eggs", 1, 4, 0), Line("Muffin", 2, 2, 3), Line("Sourdough", 2, 3, 2),
      ],
    ),
  }
}

fn friday_grill() -> Details {
  Details {
    title: "Friday night four-top",
    brief: "Four mains, and room on the grill for two. Which of them can rest?",
    ticket: ticket_of(
      [("Grill", 2), ("Fryer", 1), ("Sauté", 2)],
      [
        Line("Half chicken", 0, 14, 6), Line("Sirloin", 0, 8, 7), Line("Burger", 0, 7, 2),
        Line("Salmon", 0, 5, 1), Line("Fries", 1, 4, 1), Line("Onion rings", 1, 3, 4),
        Line("Mushrooms", 2, 6, 5), Line("Spinach", 2, 2, 1),
      ],
    ),
  }
}

fn chefs_table() -> Details {
  Details {
    title: "Chef's table for six",
    brief: "Every station is tight. Get it clean first, and then find the minutes to save.",
    ticket: ticket_of(
      [("Oven", 2), ("Grill", 2), ("Sauté", 2), ("Fryer", 1)],
      [
        Line("Rack of lamb", 0, 18, 10), Line("Gratin", 0, 15, 14), Line("Roast carrots", 0, 9, 8),
        Line("Cheese soufflé", 0, 12, 0),
        Line("Duck breast", 1, 11, 8), Line("Filet", 1, 9, 7), Line("Swordfish", 1, 7, 2),
        Line("Risotto", 2, 17, 1), Line("Scallops", 2, 4, 0), Line("Red wine jus", 2, 10, 12),
        Line("Croquettes", 3, 5, 4), Line("Zucchini flowers", 3, 3, 1),
      ],
    ),
  }
}

fn duck_and_linguine() -> Details {
  Details {
    title: "Duck and linguine for two",
    brief: "Sear, roast, rest. The oven is free while the duck rests, so make use of it.",
    ticket: ticket_of(
      [("Sauté", 1), ("Oven", 1), ("Pot", 1)],
      [
        Line("Sear duck", 0, 6, 2, goes_into: "Roast duck"),
        Line("Roast duck", 1, 8, 2, rests: 5),
        Line("Figs", 1, 6, 2),
        Line("Linguine", 2, 9, 1, goes_into: "Toss"),
        Line("Clam sauce", 0, 5, 4, goes_into: "Toss"),
        Line("Toss", 0, 2, 1),
        Line("Greens", 0, 3, 3),
      ],
    ),
  }
}
