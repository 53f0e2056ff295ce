import test_tabs { css }
import server/scenarios { TestClient, wait }
import ./authoring { Details }
import ./helpers {
  all_at_once, clean_in_14, clean_in_16, invited, joined, joined_as, move_to, open_order, sample,
  signed_in, table_four, try_plans,
}
import ./main { play }
import ./people

with scenarios, test_tabs

// Ann ends with a slower plan than her best, Cy has nothing clean, and Di hasn't tried.
fn set_up_class(chef: TestClient) -> Text {
  id = open_order(chef)
  try_plans(joined("ann"), id, [all_at_once, clean_in_14, clean_in_16])
  try_plans(joined("cy"), id, [all_at_once, [7, 9, 0]])
  wait(10m)
  try_plans(joined("bo"), id, [clean_in_16])
  _ = joined("di")
  wait(5m)
  id
}

test "a trainer sees each cook's fastest clean plan, and then each of their attempts" {
  play(() => {
    chef = signed_in("admin")
    _ = set_up_class(chef)
    tab = chef.open_tab("/")
    tab.click("Table 4")
    expect tab.texts(css(".stats dd")) == ["2 of 4", "6", "14 min", "14 min"]
    expect tab.texts(css("tbody tr")) == [
      "ann ann@example.com Clean in 14 min 3 15 minutes ago",
      "bo bo@example.com Clean in 16 min 1 5 minutes ago",
      "cy cy@example.com Not clean yet 2 15 minutes ago",
      "di di@example.com Not tried 0",
    ]
    expect tab.count(css("[aria-label='Best possible']")) == 1

    tab.click("ann")
    expect tab.texts(css(".choices .row")) == ["Attempt 3", "Attempt 2 Fastest", "Attempt 1"]
    tab.click("Attempt 2")
    expect tab.texts(css(".item-line .start")) == ["8", "0", "10"]
  })
}

test "a cook who has left is only listed for the orders that they tried" {
  play(() => {
    (chef, (ann, ann_id)) = (signed_in("admin"), invited("ann"))
    (id, other_id) = (open_order(chef), open_order(chef))
    try_plans(ann, id, [clean_in_16])
    chef.send(Server.people.set_disabled(ann_id, true))
    expect chef.open_tab("/orders/{id}/results").texts(css(".stats dd"))
      == ["1 of 1", "1", "16 min", "14 min"]
    expect chef.open_tab("/orders/{other_id}/results").is_visible("No cooks have joined yet.")
  })
}

test "a trainer can try an order and see its fastest plan, and a cook is refused both results and plan" {
  play(() => {
    (chef, (ann, ann_id)) = (signed_in("admin"), invited("ann"))
    id = open_order(chef)
    tab = chef.open_tab("/orders/{id}")
    tab.click("Show the fastest plan")
    expect tab.texts(css(".lane .cooking")) == ["8–14", "0–8", "10–14"]
      and not tab.is_visible("Hand in")

    try_plans(ann, id, [clean_in_16])
    expect not ann.open_tab("/orders/{id}").is_visible("Show the fastest plan")
    expect ann.send(Server.progress.of_order(id)) fails e and e.kind is :forbidden
    expect ann.send(Server.progress.of_cook(id, ann_id)) fails e and e.kind is :forbidden
  })
}

test "the class's table and the rail count clean plans, and leave out drafts, trainers and invitees" {
  play(() => {
    chef = signed_in("admin")
    _ = set_up_class(chef)
    _ = invited("sous", :trainer)
    chef.send(Server.people.invite("Not here yet", "ed@example.com", :cook))
    _ = chef.send(Server.authoring.create(table_four()))
    try_plans(signed_in("bo"), open_order(chef, Details { ..table_four(), title: "Table 9" }), [
      clean_in_14,
    ])

    tab = chef.open_tab("/")
    expect tab.texts(css(".ticket footer"))[..2]
      == ["2 of 4 clean Best possible 14 min", "1 of 4 clean Best possible 14 min"]
    tab.click("Class")
    expect tab.texts(css("thead th")) == ["Cook", "Clean", "Table 4", "Table 9"]
    expect tab.texts(css("tbody tr")) == [
      "ann ann@example.com 1 of 2 Clean in 14 min Not tried",
      "bo bo@example.com 2 of 2 Clean in 16 min Clean in 14 min",
      "cy cy@example.com 0 of 2 Not clean yet Not tried",
      "di di@example.com 0 of 2 Not tried Not tried",
    ]
    expect tab.texts(css(".badge:has([aria-label='Best possible'])"))
      == ["Clean in 14 min", "Clean in 14 min"]
    tab.click("Not clean yet")
    expect tab.is_visible("cy's attempts")
  })
}

test "closing an order leaves it, and its results, on the Class screen" {
  play(() => {
    (chef, order) = (signed_in("admin"), sample("Steak frites for one"))
    try_plans(joined_as("Ann", "ann"), order.id, [[0, 3, 6]])
    move_to(chef, order.id, :closed)

    tab = chef.open_tab("/class")
    expect tab.texts(css("thead th"))[2..] == [
      "Steak frites for one",
      "Sunday brunch",
      "Friday night four-top",
      "Chef's table for six",
      "Duck and linguine for two",
    ]
    expect tab.texts(css("tbody tr"))
      == ["Ann ann@example.com 1 of 5 Clean in 9 min Not tried Not tried Not tried Not tried"]
  })
}

test "a cook who is disabled and then enabled is back on the Class screen, with their results" {
  play(() => {
    order = sample("Steak frites for one")
    try_plans(joined_as("Ann", "ann"), order.id, [[0, 4, 6]])
    tab = signed_in("admin").open_tab("/people")
    tab.click("Disable ann@example.com")
    tab.click("Class")
    expect tab.is_visible("No cooks have joined yet.") and tab.count(css(".address")) == 0

    tab.click("People")
    tab.click("Enable ann@example.com")
    tab.click("Class")
    expect tab.texts(css("tbody tr"))
      == ["Ann ann@example.com 1 of 5 Clean in 9 min Not tried Not tried Not tried Not tried"]
    expect signed_in("ann").open_tab("/").texts(css(".class-best")) == ["Class best: 9 min, by you"]
  })
}
