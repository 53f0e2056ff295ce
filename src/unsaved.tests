// What becomes of things that someone has typed and hasn't saved.
import test_tabs { BrowserTab, TabStorageArea, css, wait }
import server/scenarios
import ./account { sign_in_by_form, signed_in }
import ./attempts { all_at_once, clean_in_16, try_plans }
import ./authoring { open_order }
import ./main { play }
import ./people { invited }

with scenarios, test_tabs

fn stored_text(tab: BrowserTab) -> Text {
  TabStorageArea.all
    .flat_map(area => tab.stored_keys(area).filter_map(key => tab.stored(area, key)))
    .join("\n")
}

test "a trainer's unsaved order isn't left on the device when they sign out" {
  play(() => {
    tab = signed_in("admin").open_tab("/new-order")
    tab.type("Title", "Surprise exam")
    wait(5s)
    expect stored_text(tab).contains("Surprise exam")
    tab.click("Sign out")

    // A test is only shown the signed-in account's storage, but a browser's own tools show it all.
    sign_in_by_form(tab, "admin", "a-password")
    wait(5s)
    expect not stored_text(tab).contains("Surprise exam")
  })
}

test "a half-written note is still there after a look at another attempt" {
  play(() => {
    (chef, (ann, ann_id)) = (signed_in("admin"), invited("ann"))
    id = open_order(chef)
    try_plans(ann, id, [all_at_once, clean_in_16])
    tab = chef.open_tab("/orders/{id}/results/{ann_id}")
    tab.type("Note on this attempt", "Better than last time.")
    tab.click("Attempt 1")
    expect tab.value("Note on this attempt") == ""
    tab.click("Attempt 2")
    expect tab.value("Note on this attempt") == "Better than last time."
  })
}

test "an item that's been added to an order is still there after a reload" {
  play(() => {
    chef = signed_in("admin")
    tab = chef.open_tab("/orders/{open_order(chef)}/edit")
    tab.click("Add an item")
    tab.type("Item 4 name", "Peas")
    tab.reload()
    expect tab.count(css("[aria-label='Item 4 name']")) == 1 and tab.value("Item 4 name") == "Peas"
  })
}
