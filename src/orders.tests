import test_tabs { css, open_tab }
import server/scenarios { anonymous }
import ./authoring { Details }
import ./helpers {
  all_at_once, clean_in_14, clean_in_16, join_by_form, joined, move_to, open_order, signed_in,
  table_four, try_plans,
}
import ./main { play }
import ./samples

test "a new cook finds no orders, and a sign-out clears every tab" with scenarios, test_tabs {
  play(() => {
    tab = open_tab("/")
    join_by_form(tab, "ann")
    expect tab.is_visible("No orders yet.")
    open_tab("/").click("Sign out")
    expect tab.is_visible("Sign in") and not tab.is_visible("No orders yet.")
    expect anonymous().send(Server.orders.list()) fails e and e.kind is :signed_out
  })
}

test "each ticket shows its items, and how this cook has done at it" with scenarios, test_tabs {
  play(() => {
    (chef, ann) = (signed_in("admin"), joined("ann"))
    ids = ["A", "B", "C"].map(title => open_order(chef, Details { ..table_four(), title }))
    try_plans(ann, ids[0], [all_at_once, clean_in_16])
    try_plans(ann, ids[1], [all_at_once])
    try_plans(joined("bo"), ids[2], [clean_in_14])
    move_to(chef, ids[0], :closed)

    tab = ann.open_tab("/")
    expect tab.texts(css("h2, h3")) == ["On the rail", "B", "C", "Closed", "A"]
    expect tab.texts(css(".ticket li"))[..3] == ["Steak 6 min", "Fries 4 min", "Chicken 8 min"]
    expect tab.texts(css(".ticket footer"))
      == ["Not clean yet 1 attempt", "Not tried", "Clean in 16 min 2 attempts"]
  })
}

test "a trainer loads the samples, and they're only added once" with scenarios, test_tabs {
  play(() => {
    chef = signed_in("admin")
    tab = chef.open_tab("/")
    tab.click("Load five sample orders")
    expect tab.count(css(".ticket")) == 5
    chef.send(Server.samples.load())
    expect joined("ann").send(Server.orders.list()).size == 5
  })
}
