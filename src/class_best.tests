// The class's best time, on each order's card.
import tasks
import test_tabs
import server/scenarios { TestClient }
import ./account { joined, signed_in }
import ./attempts { all_at_once, clean_in_14, clean_in_16, handing_in, try_plans }
import ./authoring { move_to, open_order }
import ./leaderboard
import ./main { play }
import ./orders
import ./people { invited }

with scenarios, test_tabs

// For each order, its time, whom it names, and how many others have that time.
fn leads(viewer: TestClient) -> List<(Int, Text, Int)?> {
  viewer.send(Server.orders.list()).map(
    it => it.lead.map(
      lead => (lead.minutes, if lead.is_you { "you" } else { lead.name }, lead.others)
    )
  )
}

test "a class best stays locked until a clean plan is handed in for that same order" {
  play(() => {
    (chef, ann, bo) = (signed_in("admin"), joined("ann"), joined("bo"))
    (id, other_id) = (open_order(chef), open_order(chef))
    try_plans(bo, id, [clean_in_14])
    expect leads(ann) == [none, none]
    try_plans(ann, id, [all_at_once])
    try_plans(ann, other_id, [clean_in_16])
    move_to(chef, id, :closed)
    expect leads(ann) == [none, (16, "you", 0)]

    move_to(chef, id, :open)
    try_plans(ann, id, [clean_in_16])
    expect leads(ann) == [(14, "bo", 0), (16, "you", 0)]
  })
}

test "a cook who is promoted still counts, and is no longer sent a class best" {
  play(() => {
    (chef, ann, (bo, bo_id)) = (signed_in("admin"), joined("ann"), invited("bo"))
    id = open_order(chef)
    try_plans(ann, id, [clean_in_16])
    try_plans(bo, id, [clean_in_14])
    chef.send(Server.people.set_role(bo_id, :trainer))
    expect leads(ann) == [(14, "bo", 0)]
    expect leads(signed_in("bo")) == [none] and leads(chef) == [none]
  })
}

test "a tie names whoever handed that time in first, and counts each cook once" {
  (first_name, second_name) = each(("bo", "cy"), ("cy", "bo"))
  play(() => {
    (id, ann, _, _) = (open_order(signed_in("admin")), joined("ann"), joined("bo"), joined("cy"))
    (first, second) = (signed_in(first_name), signed_in(second_name))
    try_plans(ann, id, [clean_in_16])

    // Going by their first clean plans, or by their last, would name the second.
    try_plans(second, id, [clean_in_16])
    try_plans(first, id, [clean_in_14])
    try_plans(second, id, [clean_in_14])
    try_plans(first, id, [[8, 9, 0]])
    expect leads(ann) == [(14, first_name, 1)]
    expect leads(first) == [(14, "you", 1)] and leads(second) == [(14, "you", 1)]
  })
}

test "cooks who tie at once are all counted, and the one named heads the class's plans" {
  play(() => {
    simulate(only: [], () => {
      (id, ann) = (open_order(signed_in("admin")), joined("ann"))
      cooks = ["bo", "cy", "di"].map(name => joined(name))
      try_plans(ann, id, [clean_in_16])
      _ = tasks.map_index(3, i => cooks[i].send(handing_in(id, clean_in_14)))
      board = ann.send(Server.leaderboard.of_order(id)) else panic("she has a clean plan")
      expect leads(ann) == [(14, board.entries[0].name, 2)]
    })
  })
}
