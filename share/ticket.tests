// Most tests use this order. The grill has room for one, and only the chicken can wait long enough
// for the steak to follow it, so no clean plan is served before minute 14.
pub fn steak_night() -> Ticket {
  Ticket {
    stations: [
      Station { id: 7, name: "Grill", room: 1 },
      Station { id: 3, name: "Fryer", room: 2 },
    ],
    items: [
      Item { id: 1, name: "Steak", station_id: 7, cooks_for: 6, can_wait: 2 },
      Item { id: 2, name: "Fries", station_id: 3, cooks_for: 4, can_wait: 1 },
      Item { id: 3, name: "Chicken", station_id: 7, cooks_for: 8, can_wait: 7 },
    ],
  }
}

expect names_differ(["Steak 1", "Steak 2"]) and not names_differ(["Steak", "Fries", " steak"])
expect are_distinct([1, 2]) and not are_distinct([1, 2, 1])
