// The order form, as a trainer uses it.
import test_server { NetworkMode }
import test_tabs { BrowserTab, becomes_true, css }
import server/scenarios
import ./authoring
import ./helpers { all_at_once, joined, open_order, signed_in, table_four, try_plans }
import ./main { play }
import ./orders

with scenarios, test_tabs

fn enter_item(
  tab: BrowserTab,
  number: Int,
  name: Str,
  station: Str,
  cooks_for: Int,
  can_wait: Int,
) {
  tab.type("Item {number} name", name)
  tab.type("Item {number} station", station)
  tab.type("Item {number} cooking minutes", "{cooks_for}")
  tab.type("Item {number} waiting minutes", "{can_wait}")
}

test "a trainer writes an order, is shown that it can't be done, and mends it" {
  play(() => {
    chef = signed_in("admin")
    tab = chef.open_tab("/")
    tab.click("New order")
    tab.type("Title", "Fish supper")
    tab.click("Remove station 3")
    tab.click("Add a station")
    tab.type("Station 3 name", "Steamer")
    tab.type("Station 3 room", "1")
    enter_item(tab, 1, "Cod", "Steamer", 7, 2)
    tab.click("Add an item")
    enter_item(tab, 2, "Peas", "Steamer", 3, 1)
    expect tab.is_disabled("Remove station 3")
    expect tab.has_text(css(".alert"), "Steamer can't get through its items")
    tab.click("Save as a draft")
    expect tab.has_text(css(".form-error"), "Steamer can't get through its items")

    tab.type("Item 1 waiting minutes", "3")
    expect tab.is_visible("The fastest clean plan takes 10 min")
    expect tab.texts(css(".lane .cooking")) == ["0–7", "7–10"]
    tab.click("Save as a draft")
    expect tab.texts(css("h1")) == ["Fish supper Draft"]
    saved = copy chef.send(Server.orders.list())[0].order.ticket
    expect saved.stations.map(it => "{it.name} {it.room}") == ["Grill 2", "Fryer 1", "Steamer 1"]
    expect saved.items.map(it => "{it.name} {it.cooks_for} {it.can_wait}")
      == ["Cod 7 3", "Peas 3 1"]
  })
}

test "a mistake is explained, and what was typed stays" {
  play(() => {
    chef = signed_in("admin")
    tab = chef.open_tab("/orders/{open_order(chef)}/edit")
    tab.type("Item 1 cooking minutes", "0")
    tab.click("Save")
    expect tab.is_visible("Enter 1 to 120 minutes.")
    enter_item(tab, 1, "fries", "Grill", 6, 2)
    tab.click("Save")
    expect tab.has_text(css("form"), "Give each item a name of its own")
    expect tab.value("Item 1 name") == "fries"
  })
}

test "if a cook hands in a plan during an edit, the ticket goes back and the title is still saved" {
  play(() => {
    chef = signed_in("admin")
    id = open_order(chef)
    tab = chef.open_tab("/orders/{id}/edit")
    tab.type("Title", "Table 5")
    tab.type("Item 1 cooking minutes", "5")
    try_plans(joined("ann"), id, [all_at_once])
    expect becomes_true(5s, () => tab.is_disabled("Item 1 name"))
    expect tab.value("Item 1 cooking minutes") == "6"
    scenarios.wait(1s)
    tab.click("Save")
    saved = chef.send(Server.authoring.details_of(id))
    expect saved.title == "Table 5" and saved.ticket == table_four().ticket
  })
}

test "an order is saved once, and so is an edit to it, whatever the network does" {
  set_time_limit(2m)
  trouble = each(NetworkMode.lost_request(1), :lost_reply(1), :repeat(5s))
  play(() => {
    chef = signed_in("admin")
    tab = chef.open_tab("/new-order")
    tab.type("Title", "Fish supper")
    enter_item(tab, 1, "Cod", "Fryer", 7, 2)
    tab.set_network(trouble)
    tab.click("Save as a draft")
    expect becomes_true(20s, () => tab.texts(css("h1")) == ["Fish supper Draft"])

    tab.click("Edit")
    tab.type("Title", "Cod supper")
    tab.set_network(trouble)
    tab.click("Save")
    expect becomes_true(20s, () => tab.texts(css("h1")) == ["Cod supper Draft"])
    scenarios.wait(10s)
    expect chef.send(Server.orders.list()).map(it => it.order.title) == ["Cod supper"]
  })
}

test "a cook isn't offered the form, and is refused at its address" {
  play(() => {
    tab = joined("ann").open_tab("/")
    expect not tab.is_visible("New order")
    tab.visit("/new-order")
    expect tab.count(css("form")) == 0 and tab.is_visible("Go to the orders")
  })
}

// ## An order's buttons

test "an order reaches a cook's rail when it's opened, and leaves when it's deleted" {
  play(() => {
    chef = signed_in("admin")
    office = chef.open_tab("/orders/{chef.send(Server.authoring.create(table_four()))}")
    kitchen = joined("ann").open_tab("/")
    office.click("Open to cooks")
    expect becomes_true(5s, () => kitchen.texts(css("h2, h3")) == ["On the rail", "Table 4"])
    office.click("Close order")
    expect becomes_true(5s, () => kitchen.texts(css("h2, h3")) == ["Closed", "Table 4"])
    office.click("More")
    office.click("Delete order")
    office.click("Delete")
    expect office.address() == "/"
    expect becomes_true(5s, () => kitchen.is_visible("No orders yet."))
  })
}

test "an order that's taken back to draft leaves the rail, and the samples wait until it's deleted" {
  play(() => {
    (chef, ann) = (signed_in("admin"), joined("ann"))
    home: Text = "/orders/{open_order(chef)}"
    office = chef.open_tab(home)
    office.click("More")
    office.click("Take back to draft")
    expect ann.open_tab("/").is_visible("No orders yet.")
    expect ann.open_tab(home)
      .is_visible("That order isn't on the rail. It may have been taken down.")

    office.click("Orders")
    expect office.texts(css("h2, h3")) == ["Drafts", "Table 4"]
    expect not office.is_visible("Load five sample orders")
    office.click("Table 4")
    office.click("More")
    office.click("Delete order")
    office.click("Delete")
    expect office.is_visible("Load five sample orders")
  })
}

test "an order with attempts can only be copied" {
  play(() => {
    chef = signed_in("admin")
    id = open_order(chef)
    try_plans(joined("ann"), id, [all_at_once])
    tab = chef.open_tab("/orders/{id}")
    tab.click("More")
    expect tab.texts(css("[role=menuitem]")) == ["Make a copy"]
    tab.click("Make a copy")
    expect tab.value("Title") == "Table 4 (copy)" and tab.is_enabled("Item 1 name")
  })
}
