// The rows of an order's form that hold its stations and its items.
import editing { Draft }
import icons { Icon }
import ../../share/ticket { Item, Station, Ticket, max_items, max_stations }

// Ids are random, so that two trainers who add rows at once don't choose the same one.
fn new_id() -> Int { Random.below(1 << 50) }

// The new item is at the first station.
pub fn add_item(edit ticket: Draft<Ticket>, id: Int) {
  station_id = ticket.stations.first()?.id.value() else 0
  edit item = ticket.items.add()
  item.id.set(id)
  item.station_id.set(station_id)
}

// Whatever went into it goes to the pass.
fn remove_item(edit ticket: Draft<Ticket>, index: Int) {
  id = ticket.items.remove(index).id.value()
  for edit item in ticket.items {
    if item.goes_into.value() == id { item.goes_into.set(none) }
  }
}

pub view TicketFields(edit ticket: Draft<Ticket>, is_fixed: Bool) {
  <div class="parts">
    <fieldset class="card" disabled={is_fixed}>
      <h2>"Stations"</h2>
      <div class="station-row headings" aria-hidden="true">
        <span>"Name"</span><span>"Room for"</span>
      </div>
      for i, station in @ticket.stations {
        is_needed = @ticket.stations.size == 1
          or @ticket.items.any(item => item.station_id.value() == station.id.value())
        <StationRow
          station={edit @ticket.stations[i]}
          number={i + 1}
          is_needed={is_needed}
          on.remove={_ = @ticket.stations.remove(i)}
        />
      }
      <button
        type="button"
        disabled={@ticket.stations.size >= max_stations}
        on.click={@ticket.stations.add().id.set(new_id())}
      >
        <Icon name={icons.plus}/>"Add a station"
      </button>
    </fieldset>
    <fieldset class="card" disabled={is_fixed}>
      <h2>"Items"</h2>
      <div class="item-row headings" aria-hidden="true">
        <span>"Name"</span>
        <span>"Station"</span>
        <span>"Cooks (min)"</span>
        <span>"Rests (min)"</span>
        <span>"Can wait (min)"</span>
        <span>"Goes into"</span>
      </div>
      for i, item in @ticket.items {
        <ItemRow
          item={edit @ticket.items[i]}
          number={i + 1}
          stations={@ticket.stations}
          items={@ticket.items}
          is_needed={@ticket.items.size == 1}
          on.remove={remove_item(edit @ticket, i)}
        />
      }
      <button
        type="button"
        disabled={@ticket.items.size >= max_items}
        on.click={add_item(edit @ticket, new_id())}
      >
        <Icon name={icons.plus}/>"Add an item"
      </button>
    </fieldset>
  </div>
}

view StationRow(edit station: Draft<Station>, number: Int, is_needed: Bool, on.remove) {
  <div class="station-row">
    <div><input aria-label="Station {number} name" value={edit @station.name} required/></div>
    <div>
      <input aria-label="Station {number} room" type="number" value={edit @station.room} required/>
    </div>
    <RemoveButton aria-label="Remove station {number}" disabled={is_needed} on.click={on.remove()}/>
  </div>
}

view ItemRow(
  edit item: Draft<Item>,
  number: Int,
  stations: Draft<List<Station>>,
  items: Draft<List<Item>>,
  is_needed: Bool,
  on.remove,
) {
  <div class="item-row">
    <div><input aria-label="Item {number} name" value={edit @item.name} required/></div>
    <div>
      <select aria-label="Item {number} station" value={edit @item.station_id}>
        for station in stations {
          <option value={station.id.text()}>{station.name.text()}</option>
        }
      </select>
    </div>
    <div>
      <input
        aria-label="Item {number} cooking minutes"
        type="number"
        value={edit @item.cooks_for}
        required
      />
    </div>
    <div>
      <input
        aria-label="Item {number} resting minutes"
        type="number"
        value={edit @item.rests}
        required
      />
    </div>
    <div>
      <input
        aria-label="Item {number} waiting minutes"
        type="number"
        value={edit @item.can_wait}
        required
      />
    </div>
    <div class="next">
      <span aria-hidden="true">"Goes into"</span>
      <select aria-label="Item {number} goes into" value={edit @item.goes_into}>
        <option value="">"The pass"</option>

        // Someone else's edit can take away the item that was chosen here.
        if @item.goes_into.value() is some(id) and not items.any(it => it.id.value() == id) {
          <option value={id}>"A removed item"</option>
        }
        for i, other in items {
          if i + 1 == number { continue }
          <option value={other.id.text()}>
            if other.name.text().is_blank() { "Item {i + 1}" } else { "{other.name.text()}" }
          </option>
        }
      </select>
    </div>
    <RemoveButton aria-label="Remove item {number}" disabled={is_needed} on.click={on.remove()}/>
  </div>
}

view RemoveButton(...button) {
  <button type="button" class="ghost icon" ...><Icon name={icons.x}/></button>
}
