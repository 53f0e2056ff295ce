// What becomes of things that someone has typed and hasn't saved.
import test_tabs { BrowserTab, TabStorageArea, wait }
import server/scenarios
import ./account { sign_in_by_form, signed_in }
import ./main { play }

with scenarios, test_tabs

fn stored_text(tab: BrowserTab) -> Text {
  TabStorageArea.all
    .flat_map(area => tab.stored_keys(area).filter_map(key => tab.stored(area, key)))
    .join("\n")
}

test "a trainer's unsaved order isn't left on the device when they sign out" {
  play(() => {
    tab = signed_in("admin").open_tab("/new-order")
    tab.type("Title", "Surprise exam")
    wait(5s)
    expect stored_text(tab).contains("Surprise exam")
    tab.click("Sign out")

    // A test is only shown the signed-in account's storage, but a browser's own tools show it all.
    sign_in_by_form(tab, "admin", "a-password")
    wait(5s)
    expect not stored_text(tab).contains("Surprise exam")
  })
}
