import test_tabs { becomes_true, css }
import server/scenarios { TestClient }
import ./helpers {
  all_at_once, clean_in_14, clean_in_16, joined, move_to, open_order, signed_in, try_plans,
}
import ./main { play }

with scenarios, test_tabs

test "classmates' plans stay locked until a clean one is handed in for that same order" {
  play(() => {
    (chef, ann, bo) = (signed_in("admin"), joined("ann"), joined("bo"))
    (id, other_id) = (open_order(chef), open_order(chef))
    try_plans(bo, id, [clean_in_14])
    try_plans(ann, id, [all_at_once])
    try_plans(ann, other_id, [clean_in_14])
    move_to(chef, id, :closed)
    expect ann.send(Server.leaderboard.of_order(id)) is none

    move_to(chef, id, :open)
    tab = ann.open_tab("/orders/{id}/class")
    expect tab.has_text(css(".empty"), "Hand in a clean plan of your own")
    try_plans(ann, id, [clean_in_16, [1, 1, 1]])
    expect becomes_true(
      5s,
      () => tab.texts(css(".choices li")) == ["1 bo 14 min", "2 ann (you) 16 min"],
    )
    expect tab.texts(css(".standing")) == ["The best possible is 14 min. You can still save 2 min."]
  })
}

test "each cook is ranked by their fastest clean plan, and a tie shares a rank" {
  play(() => {
    id = open_order(signed_in("admin"))
    (ann, bo, cy, di) = (joined("ann"), joined("bo"), joined("cy"), joined("di"))
    try_plans(ann, id, [clean_in_16])
    try_plans(cy, id, [[8, 9, 0], clean_in_16])
    try_plans(bo, id, [all_at_once, clean_in_14])
    try_plans(di, id, [all_at_once])

    tab = bo.open_tab("/orders/{id}")
    tab.click("Class plans")
    expect tab.texts(css(".choices li")) == ["1 cy 14 min", "1 bo (you) 14 min", "3 ann 16 min"]
    expect tab.texts(css(".standing")) == ["The best possible is 14 min. You've matched it."]
    expect tab.texts(css(".item-line .start")) == ["8", "0", "9"]
    tab.click(css(".choices button", showing: "ann"))
    expect tab.texts(css(".item-line .start")) == ["10", "2", "12"] and tab.is_visible("ann's plan")
  })
}

test "a trainer sees the class's plans without handing one in" {
  play(() => {
    chef = signed_in("admin")
    id = open_order(chef)
    tab = chef.open_tab("/orders/{id}/class")
    expect tab.is_visible("Nobody has handed in a clean plan yet.")
    try_plans(joined("ann"), id, [clean_in_16])
    expect becomes_true(5s, () => tab.texts(css(".choices li")) == ["1 ann 16 min"])
    expect tab.texts(css(".standing")) == ["The best possible is 14 min."]
  })
}

test "of two cooks who tie, the one whose fastest plan came first is listed first" {
  (first_name, second_name) = each(("ann", "bo"), ("bo", "ann"))
  play(() => {
    (id, _, _) = (open_order(signed_in("admin")), joined("ann"), joined("bo"))
    (first, second) = (signed_in(first_name), signed_in(second_name))

    // Going by their first attempts, or by their last, would put them the other way round.
    turns: [(TestClient, Plan)] = [
      (second, clean_in_16),
      (first, clean_in_14),
      (second, clean_in_14),
      (first, [8, 9, 0]),
    ]
    for (cook, plan) in turns {
      scenarios.wait(1m)
      try_plans(cook, id, [plan])
    }

    board = first.send(Server.leaderboard.of_order(id)) else panic("they have a clean plan")
    expect board.entries.map(entry => entry.name) == [first_name, second_name]
  })
}
