// Orders to get a class started, from the easiest to the hardest.
import server/backend { Staff, Tx }
import ../share/ticket { CookMinutes, Item, Name, Room, Station, Ticket, WaitMinutes }
import ./authoring { Details }
import ./state { State }

// Opens each sample whose title isn't taken, so a second press adds nothing.
export mutation load(_: Staff, edit db: State, edit tx: Tx) {
  titles = db.orders.all().values().map(order => order.title)
  for details in samples() {
    if not titles.has(details.title) {
      db.orders.insert(tx.new_id(), authoring.solved(details, :open))
    }
  }
}

// An item's name, its station's position, its cooking time and how long it can wait.
type Line = (Name, Int, CookMinutes, WaitMinutes)

fn ticket_of(stations: [(Name, Room)], lines: [Line]) -> Ticket {
  Ticket {
    stations: List.filled_by(stations.size, id => Station {
      id,
      name: stations[id].0,
      room: stations[id].1,
    }),
    items: List.filled_by(lines.size, id => {
      (name, station_id, cooks_for, can_wait) = lines[id]
      Item { id, name, station_id, cooks_for, can_wait }
    }),
  }
}

fn samples() -> List<Details> {
  [steak_frites(), brunch(), friday_grill(), chefs_table(), duck_and_linguine()]
}

fn steak_frites() -> Details {
  Details {
    title: "Steak frites for one",
    brief: "There's room for everything. Find the longest item, and count back from it.",
    ticket: ticket_of(
      [("Grill", 1), ("Fryer", 1), ("Sauté", 1)],
      [("Ribeye", 0, 9, 3), ("Frites", 1, 5, 1), ("Green beans", 2, 3, 2)],
    ),
  }
}

fn brunch() -> Details {
  Details {
    title: "Sunday brunch",
    brief: "Eggs wait for nobody. Bacon is more forgiving, so let it make room.",
    ticket: ticket_of(
      [("Flat-top", 2), ("Poaching pan", 1), ("Toaster", 1)],
      [
        ("Bacon", 0, 6, 8), ("Hash browns", 0, 9, 3), ("Pancakes", 0, 5, 1),
        ("Poached eggs", 1, 4, 0), ("Muffin", 2, 2, 3), ("Sourdough", 2, 3, 2),
      ],
    ),
  }
}

fn friday_grill() -> Details {
  Details {
    title: "Friday night four-top",
    brief: "Four mains, and room on the grill for two. Which of them can rest?",
    ticket: ticket_of(
      [("Grill", 2), ("Fryer", 1), ("Sauté", 2)],
      [
        ("Half chicken", 0, 14, 6), ("Sirloin", 0, 8, 7), ("Burger", 0, 7, 2), ("Salmon", 0, 5, 1),
        ("Fries", 1, 4, 1), ("Onion rings", 1, 3, 4), ("Mushrooms", 2, 6, 5), ("Spinach", 2, 2, 1),
      ],
    ),
  }
}

fn chefs_table() -> Details {
  Details {
    title: "Chef's table for six",
    brief: "Every station is tight. Get it clean first, and then find the minutes to save.",
    ticket: ticket_of(
      [("Oven", 2), ("Grill", 2), ("Sauté", 2), ("Fryer", 1)],
      [
        ("Rack of lamb", 0, 18, 10), ("Gratin", 0, 15, 14), ("Roast carrots", 0, 9, 8),
        ("Cheese soufflé", 0, 12, 0),
        ("Duck breast", 1, 11, 8), ("Filet", 1, 9, 7), ("Swordfish", 1, 7, 2),
        ("Risotto", 2, 17, 1), ("Scallops", 2, 4, 0), ("Red wine jus", 2, 10, 12),
        ("Croquettes", 3, 5, 4), ("Zucchini flowers", 3, 3, 1),
      ],
    ),
  }
}

fn duck_and_linguine() -> Details {
  var ticket = ticket_of(
    [("Sauté", 1), ("Oven", 1), ("Pot", 1)],
    [
      ("Sear duck", 0, 6, 2), ("Roast duck", 1, 8, 2), ("Figs", 1, 6, 2),
      ("Linguine", 2, 9, 1), ("Clam sauce", 0, 5, 4), ("Toss", 0, 2, 1), ("Greens", 0, 3, 3),
    ],
  )

  // An item's id is its position.
  (sear, roast, linguine, sauce, toss) = (0, 1, 3, 4, 5)
  ticket.items[sear].goes_into = roast
  ticket.items[roast].rests = 5
  ticket.items[linguine].goes_into = toss
  ticket.items[sauce].goes_into = toss

  Details {
    title: "Duck and linguine for two",
    brief: "Sear, roast, rest. The oven is free while the duck rests, so make use of it.",
    ticket,
  }
}
