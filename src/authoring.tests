import tasks
import server/scenarios
import ../share/test_tickets { banquet, brisket, duck_for_two, steak_night, tangle }
import ./helpers {
  joined, move_to, open_order, seen_order, signed_in, table_four, titled, with_chicken_waiting,
}
import ./main { play }
import ./samples
import ./leaderboard

with scenarios

test "cooks see an order once it's open, and never while it's a draft" {
  play(() => {
    (chef, ann) = (signed_in("admin"), joined("ann"))
    id = chef.send(Server.authoring.create(table_four()))
    expect ann.send(Server.orders.list()).is_empty()
    expect ann.send(Server.orders.one(id)) fails e and e.kind is :not_found
    move_to(chef, id, each(Status.open, Status.closed))
    expect ann.send(Server.orders.list()).size == 1
    expect ann.send(Server.orders.one(id)).ticket == steak_night()
  })
}

test "editing an order doesn't open it, close it or show it to cooks" {
  status = each(Status.all)
  play(() => {
    chef = signed_in("admin")
    id = open_order(chef)
    move_to(chef, id, status)
    _ = chef.send(Server.authoring.update(id, Edit.of(table_four(), with_chicken_waiting(9))))
    expect chef.send(Server.orders.one(id)).status == status
  })
}

test "an order with no clean plan can't be saved" {
  play(() => {
    chef = signed_in("admin")
    expect chef.send(Server.authoring.create(with_chicken_waiting(5))) fails e
      and e.message.contains("Grill can't get through")
    id = open_order(chef)
    expect chef.send(
      Server.authoring.update(id, Edit.of(table_four(), with_chicken_waiting(5)))
    ) fails e and e.kind is :invalid
    _ = chef.send(Server.authoring.update(id, Edit.of(table_four(), with_chicken_waiting(6))))
    expect chef.send(Server.authoring.details_of(id)) == with_chicken_waiting(6)
  })
}

test "an order that has changed isn't overwritten, closed or deleted from a screen that's behind" {
  play(() => {
    chef = signed_in("admin")
    id = open_order(chef)
    stale = seen_order(chef, id)
    _ = chef.send(Server.authoring.update(id, Edit.of(table_four(), with_chicken_waiting(9))))
    expect chef.send(
      Server.authoring.update(id, Edit.of(table_four(), with_chicken_waiting(8)))
    ) fails e and e.code == "changed_elsewhere"
    expect chef.send(Server.authoring.set_status(stale, :closed)) fails e
      and e.code == "changed_elsewhere"
    expect chef.send(Server.authoring.delete(stale)) fails e and e.code == "changed_elsewhere"
    chef.send(Server.authoring.delete(seen_order(chef, id)))
    expect chef.send(Server.orders.list()).is_empty()
  })
}

test "of two edits at once just one is saved, and neither reopens an order that's closed meanwhile" {
  play(() => {
    simulate(only: [], () => {
      chef = signed_in("admin")
      id = open_order(chef)
      (seen, edits) = (seen_order(chef, id), [with_chicken_waiting(8), with_chicken_waiting(9)])
      worked = tasks.map_index(3, i => {
        reply = if i < 2 {
          chef.post_call(Server.authoring.update(id, Edit.of(table_four(), edits[i])))
        } else {
          chef.post_call(Server.authoring.set_status(seen, :closed))
        }

        reply.status() == 200
      })

      saved = chef.send(Server.orders.one(id))
      expect worked[0] != worked[1] and saved.ticket == edits[Int(worked[1])].ticket
      expect (saved.status is :closed) == worked[2]
    })
  })
}

test "a copy is a draft with the same ticket" {
  play(() => {
    chef = signed_in("admin")
    copied = chef.send(Server.orders.one(chef.send(Server.authoring.duplicate(open_order(chef)))))
    expect copied.title == "Table 4 (copy)"
      and copied.status is :draft
      and copied.ticket == steak_night()
  })
}

test "a copy's title only says that it's a copy if there's room" {
  (length, ending) = each((53, " (copy)"), (54, ""))
  play(() => {
    (chef, title) = (signed_in("admin"), "a".repeat(length))
    id = open_order(chef, Details { ..table_four(), title })
    copied = chef.send(Server.orders.one(chef.send(Server.authoring.duplicate(id))))
    expect copied.title == "{title}{ending}" and copied.status is :draft
  })
}

test "a cook can't write, solve or close an order" {
  play(() => {
    (id, ann) = (open_order(signed_in("admin")), joined("ann"))
    expect ann.send(Server.authoring.create(table_four())) fails e and e.kind is :forbidden
    expect ann.send(Server.authoring.solve(steak_night())) fails e and e.kind is :forbidden
    expect move_to(ann, id, :closed) fails e and e.kind is :forbidden
  })
}

test "a new order starts from the last one's stations" {
  play(() => {
    chef = signed_in("admin")
    chef.send(Server.samples.load())
    _ = open_order(chef)
    expect chef.send(Server.authoring.usual_stations()) == steak_night().stations
  })
}

// ## Steps and rests

test "the fifth and last sample is the duck, which takes 20 minutes" {
  play(() => {
    chef = signed_in("admin")
    chef.send(Server.samples.load())
    [_, _, _, _, last] = chef.send(Server.orders.list()) else panic("there are five samples")
    expect last.order.title == "Duck and linguine for two"

    // The two differ only in their ids.
    var items = duck_for_two().items
    for edit item in items {
      (item.id, item.goes_into) = (50 - item.id, item.goes_into.map(id => 50 - id))
    }

    expect last.order.ticket == Ticket { ..duck_for_two(), items }
    expect chef.send(Server.leaderboard.of_order(last.order.id))?.best_possible == 20
  })
}

test "an order with steps is refused with a true reason, or as too tangled" {
  (ticket, message) = each(
    (brisket(1), "No plan can be clean, because an item would have to start after minute 240."),
    (
      banquet(8),
      "No plan can be clean, because the items can't all take their turns at the stations, keep to their waiting limits and start by minute 240.",
    ),
    (tangle(), "This order is too tangled to check. Simplify it."),
  )
  set_time_limit(2m)
  play(() => {
    chef = signed_in("admin")
    id = open_order(chef)
    expect chef.send(Server.authoring.create(titled(ticket))) fails e and e.message == message
    expect chef.send(Server.authoring.update(id, Edit.of(table_four(), titled(ticket)))) fails e
      and e.message == message
    expect chef.send(Server.orders.list()).map(it => it.order.ticket) == [steak_night()]
  })
}
