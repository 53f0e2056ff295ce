import server/access_test { Customer }
import server/scenarios { TestClient, anonymous }
import server/two_worlds
import ../share/test_tickets { duck_for_two }
import ./authoring
import ./helpers {
  all_at_once, clean_in_14, clean_in_16, first_note, handing_in, id_of, invited, joined, move_to,
  open_order, renamed, signed_in, table_four, titled, try_plans,
}
import ./main { play }
import ./people

// This fails if a user can see or change what's another's, or use what's only for trainers. It
// finds each export by itself. What the whole class is meant to share is listed here.
test "each route keeps users apart" with scenarios {
  set_time_limit(5m)
  access_test.run(play, set_up_users, [
    :shared("/_calls/account/join"),
    :shared("/_calls/reset/*"),
    :shared("/_calls/orders/*"),
    :shared("/_calls/leaderboard/of_order"),  // The tests below cover who sees this.
    :shared_input("/_calls/attempts/*", "order_id"),
  ])
}

// The test above lets a `:shared` route send anything. This one plays a scene twice, changing only
// a secret, and fails if any route then sends an outsider something different. The tests at the
// end of this file do the same for drafts, attempts and notes.
test "only a trainer can tell what a cook's email address is" with scenarios {
  set_time_limit(5m)
  two_worlds.run(play, worlds => {
    (admin, (bo, _)) = (signed_in("admin"), invited("bo"))
    _ = worlds.secretly_either(
      owner: admin,
      outsiders: [bo, anonymous()],
      () => admin.post_call(Server.people.invite("Ann", "ann@example.com", :cook)),
      () => admin.post_call(Server.people.invite("Ann", "amy@example.com", :cook)),
    )
    try_plans(bo, open_order(admin), [clean_in_14])
  })
}

// Sam doesn't join, since the outsiders would repeat that call, with the code from Sam's mailbox.
fn invited_sam(mailbox: Str) -> TestClient { renamed(invited(mailbox).0, "Sam") }

test "a cook can't tell the address of a classmate whose plan they can see" with scenarios {
  set_time_limit(5m)

  // They'd repeat Sam's sign-in too, with the right password. The test above covers that route.
  two_worlds.run(play, except: ["POST /_calls/account/sign_in"], worlds => {
    (chef, bo, (cy, _)) = (signed_in("admin"), joined("bo"), invited("cy"))
    id = open_order(chef)
    _ = worlds.secretly_either(
      owner: chef,
      outsiders: [bo, cy, anonymous()],
      () => invited_sam("sam.a").post_call(handing_in(id, clean_in_14)),
      () => invited_sam("sam.z").post_call(handing_in(id, clean_in_14)),
    )
    try_plans(bo, id, [clean_in_16])
  })
}

// List what a lower role may use after `except`, so that a route that's added later is refused too.
const only_for_admins = """
  /_calls/people/* except /_calls/people/list /_calls/people/invite /_calls/people/withdraw
  /_calls/people/set_disabled
  """

// A route that's added for cooks fails the test until it's listed here. If it reads the app's
// tables, first prove in privacy.stet that its reply gives nothing away.
const not_for_cooks = """
  /_calls/* except /_calls/orders/list /_calls/orders/one /_calls/attempts/mine
  /_calls/attempts/hand_in /_calls/leaderboard/of_order /_calls/account/my_name
  /_calls/account/rename /_calls/account/is_trainer /_calls/account/is_admin /_calls/account/join
  /_calls/account/sign_in /_calls/account/change_password /_calls/reset/send_link
  /_calls/reset/set_password /_calls/session /_calls/sign_out /_calls/live
  """

// This is called for each of two users, on one server. If the test can't make an export work, it
// prints a line to add here, and a release waits for that.
fn set_up_users(name: Str) -> Customer {
  (user, signed_out, admin) = (joined(name), joined("old-{name}"), signed_in("admin"))
  expect signed_out.post("/_calls/sign_out", "").status() == 204
  ((clerk, _), (leaver, leaver_id)) =
    (invited("clerk-{name}", :trainer), invited("left-{name}", :trainer))
  move_to(admin, open_order(admin), :closed)
  _ = admin.send(Server.authoring.solve(table_four().ticket))
  _ = admin.send(Server.authoring.solve(duck_for_two()))
  _ = admin.send(Server.authoring.create(titled(duck_for_two())))
  order_id = open_order(admin)
  try_plans(user, order_id, [clean_in_14])
  _ = admin.send(first_note(order_id, id_of(admin, name), "Well done, {name}"))
  Customer {
    people: [copy user],
    staff: [copy admin, copy clerk],  // They may see every user's data.
    staff_only: [
      "/_calls/authoring/*", "/_calls/notes/*", "/_calls/people/*", "/_calls/progress/*",
      "/_calls/samples/*",
    ],
    refused: [
      (signed_out, "/_calls/account/my_name"),
      (clerk, only_for_admins),
      (user, not_for_cooks),
    ],
    leavers: [(leaver, admin.new_call(Server.people.set_disabled(leaver_id, true)))],
  }
}

// In each of these scenes, someone joins and someone is invited. two_worlds learns how to call
// those routes by seeing them used.
test "a cook can't tell that there's a draft" with scenarios {
  set_time_limit(5m)
  two_worlds.run(play, worlds => {
    (chef, ann, (bo, _)) = (signed_in("admin"), joined("ann"), invited("bo"))

    // Once a mutation has been saved, the server draws a random number every 10 seconds. If the
    // draft were the only one, just its world would draw them, and a sign-in that was waiting at
    // such a moment would get a different cookie there.
    open_id = open_order(chef)

    created = worlds.secretly(
      owner: chef,
      outsiders: [ann, bo, anonymous()],
      () => chef.post_call(Server.authoring.create(table_four())),
    )

    draft_id = created.body.replace(`"`, "")
    for cook in [ann, bo] {
      expect cook.send(handing_in(draft_id, clean_in_14)) fails e and e.kind is :not_found
      try_plans(cook, open_id, [clean_in_14])
    }
  })
}

test "without a clean plan, a cook can't tell that a classmate has handed one in" with scenarios {
  set_time_limit(5m)

  // While the order is open, the outsiders would repeat Ann's clean plan, and rightly unlock it. So
  // then they only hand in the plans below.
  is_closed = each(false, true)
  skipped: List<Text> = if is_closed { [] } else { ["POST /_calls/attempts/hand_in"] }
  two_worlds.run(play, except: skipped, worlds => {
    (chef, ann, bo, (cy, _)) = (signed_in("admin"), joined("ann"), joined("bo"), invited("cy"))
    (id, other_id) = (open_order(chef), open_order(chef))
    try_plans(bo, other_id, [clean_in_14])
    _ = worlds.secretly(
      owner: ann,
      outsiders: [bo, cy, anonymous()],
      () => ann.post_call(handing_in(id, clean_in_14)),
    )
    try_plans(bo, id, [all_at_once])
    expect bo.send(handing_in(id, all_at_once)) fails e and e.kind is :invalid
    expect cy.send(handing_in(id, [8, 10])) fails e and e.kind is :invalid
    if is_closed { move_to(chef, id, :closed) }
  })
}

test "even with a clean plan, a cook can't tell what else a classmate has tried" with scenarios {
  set_time_limit(5m)
  two_worlds.run(play, worlds => {
    (id, (ann, _), bo) = (open_order(signed_in("admin")), invited("ann"), joined("bo"))
    _ = worlds.secretly(owner: ann, outsiders: [bo], () => {
      try_plans(ann, id, [all_at_once])
      ann.post_call(handing_in(id, clean_in_16))
    })

    try_plans(ann, id, [clean_in_14])
    try_plans(bo, id, [clean_in_16])
  })
}

test "a cook can't tell that a classmate has been written a note" with scenarios {
  set_time_limit(5m)
  two_worlds.run(play, worlds => {
    (chef, (ann, ann_id), bo) = (signed_in("admin"), invited("ann"), joined("bo"))
    id = open_order(chef)
    try_plans(ann, id, [clean_in_14])
    _ = worlds.secretly(
      owner: ann,
      outsiders: [bo],
      () => chef.post_call(first_note(id, ann_id, "Well done")),
    )
    try_plans(bo, id, [clean_in_16])
  })
}
