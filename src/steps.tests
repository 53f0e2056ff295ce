// Writing an order that has steps, and what becomes of it once cooks have tried it.
import calls { Edit }
import test_tabs { BrowserTab, becomes_true, css, wait }
import server/scenarios { TestClient }
import ../share/test_tickets {
  banquet, brisket, busy_grill, duck_for_two, even_times, tangle, times_in_fives,
}
import ../share/ticket { Ticket }
import ./authoring
import ./helpers { duck_sample, enter_plan, joined, open_order, signed_in, titled }
import ./main { play }
import ./orders
import ./progress

with scenarios, test_tabs

const circle = "Steps can't go in a circle."

fn editor_for(chef: TestClient, ticket: Ticket) -> (BrowserTab, Text) {
  id = open_order(chef, titled(ticket))
  (chef.open_tab("/orders/{id}/edit"), id)
}

// Each saved item that has a next step, as in "Sear duck > Roast duck".
fn links(chef: TestClient, id: Str) -> List<Text> {
  items = copy chef.send(Server.orders.one(id)).ticket.items
  items.filter_map(item => {
    next = try items.first_where(it => it.id == item.goes_into)
    "{item.name} > {next.name}"
  })
}

test "a new item goes to the pass with no rest, and can be given a rest and a next step" {
  play(() => {
    chef = signed_in("admin")
    tab = chef.open_tab("/new-order")
    tab.type("Title", "Duck")
    tab.click("Add an item")
    expect tab.texts(css("[aria-label='Item 1 goes into'] option")) == ["The pass", "Item 2"]
    for i, name in ["Sear", "Roast"] {
      expect tab.value("Item {i + 1} resting minutes") == "0"
        and tab.value("Item {i + 1} goes into") == ""
      tab.type("Item {i + 1} name", name)
      tab.type("Item {i + 1} cooking minutes", "6")
      tab.type("Item {i + 1} waiting minutes", "0")
    }

    tab.type("Item 1 goes into", "Roast")
    tab.type("Item 2 resting minutes", "121")
    tab.click("Save as a draft")
    expect tab.is_visible("Enter 0 to 120 minutes.")
    tab.type("Item 2 resting minutes", "5")
    wait(5s)
    tab.reload()
    expect becomes_true(5s, () => tab.is_visible("The fastest clean plan takes 17 min"))
    tab.click("Save as a draft")
    expect links(chef, chef.send(Server.orders.list())[0].order.id) == ["Sear > Roast"]
  })
}

test "a circle is refused, a renamed item keeps its links, and a removed one's go to the pass" {
  play(() => {
    chef = signed_in("admin")
    (tab, id) = editor_for(chef, duck_for_two())
    tab.type("Item 2 goes into", "Sear duck")
    expect tab.texts(css("[aria-label=Preview] .alert")) == [circle]
    tab.click("Save")
    expect tab.has_text(css("form"), circle)

    tab.type("Item 2 goes into", "The pass")
    tab.type("Item 2 name", "Bake duck")
    tab.click("Remove item 6")
    expect tab.value("Item 4 goes into") == "" and tab.value("Item 5 goes into") == ""
    tab.click("Save")
    expect links(chef, id) == ["Sear duck > Bake duck"]
  })
}

test "the server refuses a circle, or a next step that isn't on the ticket" {
  (next_id, message) = each((50, circle), (49, circle), (7, "Choose the pass or another item"))
  play(() => {
    items = [(50, "49"), (49, "{next_id}")].map(
      ((
        id,
        next,
      )) => `{"id":ID,"name":"ID","station_id":0,"cooks_for":1,"can_wait":0,"goes_into":NEXT}`
        .replace("ID", "{id}")
        .replace("NEXT", next)
    )
    ticket = `{"ticket":{"stations":[{"id":0,"name":"Pot","room":1}],"items":[ITEMS]}}`
    reply =
      signed_in("admin").post("/_calls/authoring/solve", ticket.replace("ITEMS", items.join(",")))
    expect reply.body.contains(message)
  })
}

test "a link to an item that someone else has just removed isn't saved until it's chosen again" {
  play(() => {
    chef = signed_in("admin")
    (tab, id) = editor_for(chef, duck_for_two())
    tab.type("Item 3 goes into", "Greens")
    var shorter = duck_for_two()
    _ = shorter.items.remove(6)
    _ = chef.send(Server.authoring.update(id, Edit.of(titled(duck_for_two()), titled(shorter))))
    wait(2s)
    tab.click("Save")
    expect tab.has_text(css("form"), "Choose the pass or another item")
    expect chef.send(Server.orders.one(id)).ticket == shorter

    tab.type("Item 3 goes into", "The pass")
    tab.click("Save")
    expect tab.has_text(css("form"), "this has changed since you opened it")
    tab.click("Save")
    expect tab.address() == "/orders/{id}" and chef.send(Server.orders.one(id)).ticket == shorter
  })
}

test "the editor gives the best time, or says why there's none" {
  set_time_limit(3m)
  (ticket, minutes, field, entry, refusal) = each(
    (
      brisket(0),
      250,
      "Item 1 resting minutes",
      "1",
      "No plan can be clean, because an item would have to start after minute 240.",
    ),
    (
      banquet(9),
      27,
      "Item 5 waiting minutes",
      "8",
      "No plan can be clean, because the items can't",
    ),
  )
  play(() => {
    (tab, _) = editor_for(signed_in("admin"), ticket)
    expect tab.is_visible("The fastest clean plan takes {minutes} min")
    tab.type(field, entry)
    expect tab.has_text(css(".alert"), refusal) and tab.count(css(".timeline")) == 0
  })
}

test "the editor says when an order is too tangled, and gives it no time" {
  set_time_limit(3m)
  var untangled = tangle()
  untangled.items[0].rests = 0
  play(() => {
    (tab, _) = editor_for(signed_in("admin"), untangled)
    expect tab.count(css(".timeline")) == 1
    tab.type("Item 1 resting minutes", "1")
    expect tab.texts(css("[aria-label=Preview]"))
      == ["This order is too tangled to check. Simplify it."]
  })
}

test "an order with a busy grill keeps its time when an oven item is given a rest, and is saved" {
  set_time_limit(3m)
  (times, minutes) = each((even_times, 26), (times_in_fives, 35))
  var unrested = busy_grill(times, 10)
  unrested.items[10].rests = 0
  play(() => {
    chef = signed_in("admin")
    (tab, id) = editor_for(chef, unrested)
    tab.type("Item 11 resting minutes", "5")
    expect tab.texts(css("[aria-label=Preview] [role=status]"))
      == ["The fastest clean plan takes {minutes} min"]
    tab.click("Save")
    expect chef.send(Server.orders.one(id)).ticket == busy_grill(times, 10)
    expect chef.send(Server.progress.of_order(id)).best_possible == minutes
  })
}

test "a plan with an early step is taken and unlocks nothing, and the steps are then fixed" {
  set_time_limit(3m)
  play(() => {
    (chef, order) = (signed_in("admin"), duck_sample())
    kitchen = joined("ann").open_tab("/orders/{order.id}")
    enter_plan(kitchen, order.ticket, [0, 5, 14, 9, 10, 18, 15])
    kitchen.click("Hand in")
    expect kitchen.is_visible("Attempt 1 is in. 1 step starts too early.")
    office = chef.open_tab("/orders/{order.id}/results")
    expect office.texts(css("tbody .badge")) == ["Not clean yet"]
    kitchen.click("Class plans")
    expect kitchen.has_text(css(".empty"), "Hand in a clean plan of your own")

    kitchen.click("Plan")
    enter_plan(kitchen, order.ticket, [0, 8, 16, 11, 12, 20, 17])
    kitchen.click("Hand in")
    expect kitchen.is_visible("Attempt 2 is in. Clean in 22 min.")
    kitchen.click("Class plans")
    expect kitchen.texts(css(".standing"))
      == ["The best possible is 20 min. You can still save 2 min."]

    office.visit("/orders/{order.id}/edit")
    expect office.is_disabled("Item 2 resting minutes") and office.is_disabled("Item 1 goes into")
    saved = chef.send(Server.authoring.details_of(order.id))
    var rested = copy saved, unlinked = copy saved
    rested.ticket.items[1].rests = 4
    unlinked.ticket.items[0].goes_into = none
    for edited in [rested, unlinked] {
      expect chef.send(Server.authoring.update(order.id, Edit.of(saved, edited))) fails e
        and e.message.contains("its stations and items can't change")
    }

    office.visit("/orders/{order.id}")
    office.click("More")
    office.click("Make a copy")
    expect chef.send(Server.orders.list())[5].order.ticket == order.ticket
    office.type("Item 3 cooking minutes", "5")
    expect office.is_visible("The fastest clean plan takes 19 min")
  })
}
