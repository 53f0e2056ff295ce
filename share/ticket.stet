// A ticket is the part of an order that a plan is judged against: its stations and its items.
import unicode

pub const max_stations = 6
pub const max_items = 12

// A form shows the message that follows each `where`.
pub type Name = Text
  where not it.is_blank() and it.char_count() <= 40, "Enter a name of up to 40 characters."

pub type Room = Int where 1 <= it <= 12, "Enter 1 to 12."
pub type CookMinutes = Int where 1 <= it <= 120, "Enter 1 to 120 minutes."
pub type RestMinutes = Int where 0 <= it <= 120, "Enter 0 to 120 minutes."
pub type WaitMinutes = Int where 0 <= it <= 120, "Enter 0 to 120 minutes."

// `room` is how many items can cook there at once.
pub data Station { key id: Int, name: Name, room: Room }

// An item cooks and then rests, and `can_wait` is how long it may sit after that. `goes_into` is
// the id of its next step, or none for the pass. A new field would strand trainers' unsaved orders,
// unless site/src/old_drafts.stet adds it to them.
pub data Item {
  key id: Int,
  name: Name,
  station_id: Int,
  cooks_for: CookMinutes,
  can_wait: WaitMinutes,
  rests: RestMinutes = 0,
  goes_into: Int? = none,
}

// The minutes from its start until it's done.
pub fn Item.takes(self) -> Int { @cooks_for + @rests }

pub data Ticket { stations: List<Station>, items: List<Item> }
  where 1 <= stations.size <= max_stations, "An order needs 1 to 6 stations.",
    1 <= items.size <= max_items, "An order needs 1 to 12 items.",
    are_distinct(stations.map(it => it.id)), "Two stations have the same id.",
    are_distinct(items.map(it => it.id)), "Two items have the same id.",
    names_differ(stations.map(it => it.name)), "Give each station a name of its own.",
    names_differ(items.map(it => it.name)),
    "Give each item a name of its own, such as Steak 1 and Steak 2.",
    items.all(item => stations.any(it => it.id == item.station_id)),
    "Choose a station for each item.",
    items.all(item => item.goes_into is none or items.any(it => it.id == item.goes_into)),
    "Choose the pass or another item for each item to go into.",
    not has_circle(items), "Steps can't go in a circle."

pub fn has_steps_or_rests(items: [Item]) -> Bool {
  claim (not result) == every item in items { item.rests == 0 and item.goes_into is none }

  items.any(item => item.rests > 0 or item.goes_into is not none)
}

pub fn has_circle(items: [Item]) -> Bool {
  // With no circle, a way to the pass has each item at most once.
  items.any(item => item.goes_into is not none and route(items, item).size > items.size)
}

// An item, its next step, that one's, and so on to the pass. A circle is cut off once it's longer
// than the ticket.
pub fn route(items: [Item], first: Item) -> List<Item> {
  var steps: List<Item> = [first]
  for _ in items {
    next_id = steps[steps.size - 1].goes_into
    steps.push(items.first_where(it => it.id == next_id) else break)
  }

  steps
}

fn are_distinct(ids: [Int]) -> Bool { Set.of(ids).size == ids.size }

fn names_differ(names: [Name]) -> Bool {
  Set.of(names.map(name => unicode.name_key(name))).size == names.size
}
