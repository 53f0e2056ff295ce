import calls
import test_tabs { becomes_true, css }
import server/scenarios
import ./attempts
import ./helpers {
  all_at_once, clean_in_16, first_note, invited, open_order, sample, signed_in, try_plans,
}
import ./main { play }

with scenarios, test_tabs

test "a cook reads a trainer's note on the attempt that it's about, until it's removed" {
  play(() => {
    (chef, (ann, ann_id)) = (signed_in("admin"), invited("ann"))
    id = open_order(chef)
    try_plans(ann, id, [all_at_once, clean_in_16])
    office = chef.open_tab("/orders/{id}/results/{ann_id}")
    office.click("Attempt 1")
    office.type("Note on this attempt", "Chicken first.")
    office.click("Save note")

    kitchen = ann.open_tab("/")
    kitchen.click("1 note")
    expect kitchen.count(css(".note")) == 0
    expect kitchen.texts(css(".choices .row")) == ["Attempt 2 Fastest", "Attempt 1 Note"]
    kitchen.click("Attempt 1")
    expect kitchen.texts(css(".note")) == ["Admin Chicken first."]

    office.type("Note on this attempt", " ")
    office.click("Save note")
    expect becomes_true(5s, () => kitchen.count(css(".note")) == 0)
  })
}

test "a note isn't written by a cook, on an attempt that isn't there, or over another unseen" {
  play(() => {
    (chef, (sous, _), (ann, ann_id)) =
      (signed_in("admin"), invited("sous", :trainer), invited("ann"))
    id = open_order(chef)
    expect chef.send(first_note(id, ann_id, "Early")) fails e and e.kind is :not_found
    try_plans(ann, id, [all_at_once])
    expect ann.send(first_note(id, ann_id, "Perfect")) fails e and e.kind is :forbidden
    _ = sous.send(first_note(id, ann_id, "Count back."))
    expect chef.send(first_note(id, ann_id, "Try again.")) fails e and e.code == "changed_elsewhere"
    expect ann.send(Server.attempts.mine(id)).attempts[0].note?.trainer == "sous"
  })
}

test "a note is signed by the last trainer who changed it, and not by one who saved it unchanged" {
  play(() => {
    (chef, order) = (signed_in("admin"), sample("Steak frites for one"))
    ((odile, _), (ann, ann_id)) = (invited("Odile", :trainer), invited("Ann"))
    try_plans(ann, order.id, [[0, 0, 0]])
    _ = chef.send(first_note(order.id, ann_id, "Count back."))
    (attempts, results): (Text, Text) =
      ("/orders/{order.id}/attempts", "/orders/{order.id}/results/{ann_id}")

    office = odile.open_tab(results)
    office.click("Save note")
    expect office.is_visible("Your note is saved.")
    expect ann.open_tab(attempts).texts(css(".note")) == ["Admin Count back."]

    office.type("Note on this attempt", "Ribeye first.")
    office.click("Save note")
    expect ann.open_tab(attempts).texts(css(".note")) == ["Odile Ribeye first."]
    expect chef.open_tab(results).has_text(css("form"), "Written by Odile.")
  })
}
