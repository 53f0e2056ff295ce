// What a device still holds from before items had rests and next steps. The files in old_drafts/
// are what that release stored, with the order's id taken out.
import json { Tree }
import test_tabs { BrowserTab, css, wait }
import server/scenarios { TestClient }
import ./helpers { joined, open_order, signed_in }
import ./main { play }
import ./orders

with scenarios, test_tabs

const new_order: Str = embed "old_drafts/new_order.json"
const edited_order: Str = embed "old_drafts/edit.json"

// Leaves a draft on the device, and comes back to its form. It has to outlast a second return too.
fn returning_to(chef: TestClient, draft: Str) -> BrowserTab {
  stored = Tree.read_json(draft) else panic("a draft is JSON")
  [id, path] =
    ["id", "path"].filter_map(name => stored.get(name)?.as_text()) else panic("a draft has these")
  before = chef.open_tab("/")
  before.store(:unsent, "stet-draft/{id}", draft)
  before.close()

  tab = chef.open_tab(path)
  wait(5s)
  if each(false, true) {
    tab.click("Class")
    tab.back()
    tab.reload()
    wait(5s)
  }

  expect tab.has_text(css("form"), "You typed this earlier")
  tab
}

fn newest_order(chef: TestClient) -> List<Text> {
  order = copy (chef.send(Server.orders.list()).last() else panic("there's an order")).order
  expect order.ticket.items.all(item => item.goes_into is none)
  [order.title] + order.ticket.items.map(
    it => "{it.name} at {it.station_id}: {it.cooks_for} {it.rests} {it.can_wait}"
  )
}

test "a half-written order is put back, and can be finished and saved" {
  set_time_limit(2m)
  play(() => {
    chef = signed_in("admin")
    _ = open_order(chef)
    tab = returning_to(chef, new_order)
    tab.type("Item 1 cooking minutes", "3")
    tab.type("Item 1 waiting minutes", "9")
    tab.type("Item 2 waiting minutes", "1")
    tab.type("Item 2 resting minutes", "2")
    tab.click("Save as a draft")
    expect newest_order(chef) == ["Surprise exam", "Peas at 7: 3 0 9", "Cod at 3: 7 2 1"]
  })
}

test "an edit that changed, removed and added items is put back, and can be saved" {
  set_time_limit(2m)
  play(() => {
    chef = signed_in("admin")
    tab = returning_to(chef, edited_order.replace("ORDER_ID", open_order(chef)))
    tab.click("Save")
    expect newest_order(chef)
      == ["Surprise exam", "Steak at 7: 5 0 2", "Chicken at 7: 8 0 7", "Peas at 3: 3 0 9"]
  })
}

test "a plan in progress is still there" {
  play(() => {
    id = open_order(signed_in("admin"))
    tab = joined("ann").open_tab("/")
    tab.store(:local, "plan {id}", `[{"item_id":1,"start":8},{"item_id":2,"start":10}]`)
    tab.visit("/orders/{id}")
    expect tab.texts(css(".verdict")) == ["Clean in 14 min"]
  })
}
