// A ticket is the part of an order that a plan is judged against: its stations and its items.
import unicode

pub const max_stations = 6
pub const max_items = 12

// A form shows the message that follows each `where`.
pub type Name = Text
  where not it.is_blank() and it.char_count() <= 40, "Enter a name of up to 40 characters."

pub type Room = Int where 1 <= it <= 12, "Enter 1 to 12."
pub type CookMinutes = Int where 1 <= it <= 120, "Enter 1 to 120 minutes."
pub type WaitMinutes = Int where 0 <= it <= 120, "Enter 0 to 120 minutes."

// `room` is how many items can cook there at once.
pub data Station { key id: Int, name: Name, room: Room }

// `can_wait` is how long the item may sit on the pass once it's done.
pub data Item {
  key id: Int,
  name: Name,
  station_id: Int,
  cooks_for: CookMinutes,
  can_wait: WaitMinutes,
}

pub data Ticket { stations: List<Station>, items: List<Item> }
  where 1 <= stations.size <= max_stations, "An order needs 1 to 6 stations.",
    1 <= items.size <= max_items, "An order needs 1 to 12 items.",
    are_distinct(stations.map(it => it.id)), "Two stations have the same id.",
    are_distinct(items.map(it => it.id)), "Two items have the same id.",
    names_differ(stations.map(it => it.name)), "Give each station a name of its own.",
    names_differ(items.map(it => it.name)),
    "Give each item a name of its own, such as Steak 1 and Steak 2.",
    items.all(item => stations.any(it => it.id == item.station_id)),
    "Choose a station for each item."

fn are_distinct(ids: [Int]) -> Bool { Set.of(ids).size == ids.size }

fn names_differ(names: [Name]) -> Bool {
  Set.of(names.map(name => unicode.name_key(name))).size == names.size
}
