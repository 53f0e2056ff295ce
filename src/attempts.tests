import calls { Edit }
import tasks
import server/scenarios { kill, start }
import ./authoring { Details }
import ./helpers {
  all_at_once, clean_in_14, clean_in_16, handing_in, joined, move_to, open_order, plans_of,
  seen_order, signed_in, table_four, try_plans, with_chicken_waiting,
}
import ./main { play }

with scenarios

test "a cook's attempts are kept in order, apart from other cooks' and other orders'" {
  play(() => {
    (chef, ann, bo) = (signed_in("admin"), joined("ann"), joined("bo"))
    (id, other_id) = (open_order(chef), open_order(chef))
    try_plans(ann, id, [all_at_once, clean_in_16])
    expect bo.send(handing_in(id, clean_in_14)) == 1
    expect ann.send(handing_in(other_id, clean_in_14)) == 1
    expect plans_of(ann, id) == [all_at_once, clean_in_16]
    expect ann.send(Server.attempts.mine(id)).best?.minutes == 16
  })
}

test "a plan is refused if it's incomplete, repeated, a trainer's or too late" {
  play(() => {
    (chef, ann) = (signed_in("admin"), joined("ann"))
    id = open_order(chef)
    try_plans(ann, id, [all_at_once])
    expect ann.send(handing_in(id, [8, 10])) fails e
      and e.message == "Give each item a start minute."
    expect ann.send(handing_in(id, all_at_once)) fails e and e.message.contains("as attempt 1")
    expect chef.send(handing_in(id, clean_in_14)) fails e and e.kind is :forbidden
    move_to(chef, id, :closed)
    expect ann.send(handing_in(id, clean_in_14)) fails e and e.message.contains("has closed")
    draft_id = chef.send(Server.authoring.create(table_four()))
    expect ann.send(handing_in(draft_id, clean_in_14)) fails e and e.kind is :not_found
    expect plans_of(ann, id) == [all_at_once]
  })
}

test "after 50 attempts, only a better plan is taken" {
  play(() => {
    (id, ann) = (open_order(signed_in("admin")), joined("ann"))
    try_plans(ann, id, List.filled_by(50, minute => [0, minute, 0]))
    expect ann.send(handing_in(id, [1, 0, 0])) fails e and e.message.contains("After 50 attempts")
    expect ann.send(handing_in(id, clean_in_16)) == 51
    expect ann.send(handing_in(id, [10, 11, 2])) fails e and e.message.contains("After 50 attempts")
    expect ann.send(handing_in(id, clean_in_14)) == 52
  })
}

test "once there's an attempt, an order can be renamed, but not changed, hidden or deleted" {
  play(() => {
    chef = signed_in("admin")
    id = open_order(chef)
    try_plans(joined("ann"), id, [all_at_once])
    expect chef.send(
      Server.authoring.update(id, Edit.of(table_four(), with_chicken_waiting(9)))
    ) fails e and e.message.contains("handed in plans")
    expect move_to(chef, id, :draft) fails e and e.message.contains("handed in plans")
    expect chef.send(Server.authoring.delete(seen_order(chef, id))) fails e
      and e.message.contains("handed in plans")
    renamed = Details { ..table_four(), title: "Table 5" }
    expect chef.send(Server.authoring.update(id, Edit.of(table_four(), renamed))) == renamed
  })
}

test "if a plan and an edit race, exactly one of them is saved" {
  play(() => {
    simulate(only: [], () => {
      (chef, ann) = (signed_in("admin"), joined("ann"))
      id = open_order(chef)
      editing = Server.authoring.update(id, Edit.of(table_four(), with_chicken_waiting(9)))
      replies = tasks.map_index(2, i => if i == 0 {
        ann.post_call(handing_in(id, clean_in_14))
      } else {
        chef.post_call(editing)
      })

      expect replies.count(reply => reply.status() == 200) == 1
      is_edited = chef.send(Server.authoring.details_of(id)) != table_four()
      expect plans_of(ann, id).is_empty() == is_edited
    })
  })
}

test "plans that are handed in at once all get numbers of their own" {
  play(() => {
    simulate(only: [], () => {
      (id, ann) = (open_order(signed_in("admin")), joined("ann"))
      numbers = tasks.map_index(4, i => ann.send(handing_in(id, [i, 0, 0])))
      expect numbers.sorted() == [1, 2, 3, 4]
    })
  })
}

test "a plan is saved once, even if the server crashes, and is there after a restart" {
  play(() => {
    (id, ann) = (open_order(signed_in("admin")), joined("ann"))
    same_call = ann.with_header("idempotency-key", "first-plan")
    _ = simulate(() => same_call.post_call(handing_in(id, clean_in_14)))
    expect same_call.send(handing_in(id, clean_in_14)) == 1
    kill()
    start([])
    expect plans_of(ann, id) == [clean_in_14]
  })
}
