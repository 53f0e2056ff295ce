// The planner and its timeline, as a cook uses them.
import calls { Edit }
import test_tabs { BrowserTab, becomes_true, css, wait }
import server/scenarios
import ../share/test_tickets { steak_night, with_steps }
import ../share/ticket { Item }
import ./authoring { Details }
import ./helpers {
  all_at_once, clean_in_14, clean_in_16, drawn, duck_sample, enter_plan, joined, move_to,
  open_order, plans_of, sample, signed_in, table_four, titled, try_plans, with_chicken_waiting,
}
import ./main { play }

with scenarios, test_tabs

fn open_planner() -> BrowserTab {
  joined("ann").open_tab("/orders/{open_order(signed_in("admin"))}")
}

fn starts(tab: BrowserTab) -> List<Text> {
  ["Steak", "Fries", "Chicken"].map(name => tab.value("Start {name}"))
}

test "the timeline marks an overfull station and food that waits too long, until they're mended" {
  play(() => {
    tab = open_planner()
    enter_plan(tab, steak_night(), [5, 2, 1])
    expect tab.texts(css(".verdict")) == ["1 station overfull, 1 item waits too long"]
    expect tab.texts(css(".item-line .label"))
      == ["Steak 6 min, can wait 2", "Chicken 8 min, can wait 7", "Fries 4 min, can wait 1"]
    expect tab.texts(css(".lane .cooking")) == ["5–11", "1–9", "2–6"]
    expect tab.texts(css(".load")) == ["1/1", "2/1", "1/1", "1/2"]
    expect tab.name_of(css(".load.overfull")) == "2 on from minute 5 to 9"
    expect tab.name_of(css(".lane .too-long")) == "Fries waits 4 min too long"
    expect tab.texts(css(".lane .too-long")) == ["+4"]
    expect tab.texts(css(".faults li")) == [
      "Grill: 2 items from minute 5 to 9, with room for 1.",
      "Fries: 5 min on the pass, with a limit of 1.",
      "Nothing starts until minute 1, and that time counts.",
    ]

    enter_plan(tab, steak_night(), [8, 9, 0])
    expect tab.texts(css(".verdict, .flag")) == ["Clean in 14 min", "Served at 14"]
    expect tab.count(css(".lane .overfull, .lane .too-long, .crowding, .faults li")) == 0
  })
}

test "each bar and mark is drawn at its minutes on the axis" {
  play(() => {
    tab = open_planner()
    enter_plan(tab, steak_night(), [5, 2, 1])
    expect drawn(tab, ".tick span").map(it => (it.0 + it.1) / 2) == [0, 2, 4, 6, 8, 10, 12, 14, 16]
    expect drawn(tab, ".lane .cooking") == [(5, 11), (1, 9), (2, 6)]
    expect drawn(tab, ".lane .waiting") == [(9, 11), (6, 7)]
    expect drawn(tab, ".lane .too-long") == [(7, 11)]
    expect drawn(tab, ".lane .overfull, .crowding") == [(5, 9), (5, 9), (5, 9)]
    expect drawn(tab, ".served").all(it => it.0 == 11)
  })
}

test "each line says how long its item rests and where it goes, and a dish's steps share a letter" {
  width = each(1280, 390)
  play(() => {
    tab = joined("ann").open_tab("/orders/{duck_sample().id}")
    tab.resize(width, 800)
    expect tab.texts(css(".item-line .label")) == [
      "A Sear duck 6 min, can wait 2 goes into Roast duck (Oven)",
      "B Clam sauce 5 min, can wait 4 goes into Toss (Sauté)",
      "B Toss 2 min, can wait 1 after Linguine (Pot), Clam sauce (Sauté) goes to the pass",
      "Greens 3 min, can wait 3 goes to the pass",
      "A Roast duck 8 min, rests 5, can wait 2 after Sear duck (Sauté) goes to the pass",
      "Figs 6 min, can wait 2 goes to the pass",
      "B Linguine 9 min, can wait 1 goes into Toss (Sauté)",
    ]
  })
}

// Nothing cooks in its Fryer.
fn roast_and_greens(rests: Int) -> BrowserTab {
  ticket = with_steps(
    [("Oven", 1), ("Pan", 1), ("Fryer", 1)],
    [("Roast", 0, 20, rests, 5, none), ("Greens", 1, 3, 0, 2, none)],
  )
  joined("ann").open_tab("/orders/{open_order(signed_in("admin"), titled(ticket))}")
}

test "an order without steps or rests says nothing about them, or about a station that's unused" {
  play(() => {
    tab = roast_and_greens(0)
    expect tab.texts(css(".flag, .faults li"))
      == ["Served at 20", "Greens: 17 min on the pass, with a limit of 2."]
    expect tab.texts(css(".station .label")) == [
      "Oven room for 1",
      "Roast 20 min, can wait 5",
      "Pan room for 1",
      "Greens 3 min, can wait 2",
    ]
    expect tab.texts(css(".place h3")) == ["Oven 1/1", "Pan 1/1", "The pass"]
    expect tab.texts(css(".legend li"))
      == ["Cooking", "Waiting on the pass", "Waiting too long", "Station overfull"]
  })
}

test "a rest alone changes the timeline's lines and legend, but not the hint about steps" {
  play(() => {
    tab = roast_and_greens(5)
    expect tab.texts(css(".flag, .faults li"))
      == ["Served at 25", "Greens: 22 min on the pass, with a limit of 2."]
    expect tab.texts(css(".item-line .label")) == [
      "Roast 20 min, rests 5, can wait 5 goes to the pass",
      "Greens 3 min, can wait 2 goes to the pass",
    ]
    expect tab.texts(css(".legend li")) == [
      "Cooking", "Resting", "Waiting", "Starts too early", "Waiting too long", "Station overfull",
    ]
    expect tab.texts(css(".place h3")) == ["Oven 1/1", "Pan 1/1", "Resting", "The pass"]
    expect tab.texts(css(".hint"))[0]
      .ends_with("and nothing waits beyond its limit for the last item.")
  })
}

test "a plan in progress outlasts a reload" {
  play(() => {
    tab = open_planner()
    expect starts(tab) == ["0", "0", "0"]
    enter_plan(tab, steak_night(), [8, 9, 1])
    tab.reload()
    expect starts(tab) == ["8", "9", "1"]
  })
}

test "a bar is dragged by whole minutes, no earlier than 0, and each drag is one step to undo" {
  play(() => {
    tab = open_planner()
    steak = css(".lane .cooking[aria-label^=Steak]")
    per_minute = tab.bounding_box(steak).width / 6.0
    tab.point_at(steak, 5.0, 5.0)
    tab.pointer_down()
    tab.point_at(steak, 5.0 + 2.8 * per_minute, 5.0)
    expect tab.texts(steak) == ["3–9"]
    tab.point_at(steak, 5.0 + 5.3 * per_minute, 5.0)
    tab.pointer_up()
    expect starts(tab) == ["8", "0", "0"]

    tab.finger_down(steak, 5.0, 5.0)
    tab.finger_move(steak, 5.0 - 10.0 * per_minute, 5.0)
    tab.finger_up()
    expect starts(tab) == ["0", "0", "0"]
    tab.click("Undo")
    expect starts(tab) == ["8", "0", "0"]
    tab.click("Undo")
    expect starts(tab) == ["0", "0", "0"] and tab.is_disabled("Undo")
    tab.click("Redo")
    expect starts(tab) == ["8", "0", "0"]
  })
}

test "dragging a step moves no other, and leaves its rest on the axis" {
  play(() => {
    tab = joined("ann").open_tab("/orders/{duck_sample().id}")
    roast = css(".lane .cooking[aria-label^=Roast]")
    per_minute = tab.bounding_box(roast).width / 8.0
    tab.point_at(roast, 5.0, 5.0)
    tab.pointer_down()
    tab.point_at(roast, 5.0 + 15.0 * per_minute, 5.0)
    expect drawn(tab, ".lane .resting") == [(19, 24)] and tab.count(css(".tick")) == 12
    tab.pointer_up()
    expect tab.value("Start Roast duck") == "11" and tab.value("Start Sear duck") == "0"
  })
}

test "the axis holds still while a bar is dragged to its end, and then grows" {
  play(() => {
    tab = open_planner()
    steak = css(".lane .cooking[aria-label^=Steak]")
    per_minute = tab.bounding_box(steak).width / 6.0
    tab.point_at(steak, 5.0, 5.0)
    tab.pointer_down()
    tab.point_at(steak, 5.0 + 14.0 * per_minute, 5.0)
    expect tab.texts(steak) == ["12–18"] and tab.count(css(".tick")) == 9
    tab.pointer_up()
    expect tab.count(css(".tick")) == 10
  })
}

test "a drag moves the bar that was picked up and no other, whatever a trainer changes meanwhile" {
  set_time_limit(3m)
  items = copy table_four().ticket.items
  held = copy items[each(1, 2)]

  // The held item moves up, moves down, changes places or goes.
  var edited = table_four()
  peas = Item { id: 4, name: "Peas", station_id: 3, cooks_for: 2, can_wait: 9 }
  edited.ticket.items = each(
    items.filter(item => item.name != "Steak"),
    [peas] + items,
    items.reversed(),
    items.filter(item => item != held),
  )

  play(() => {
    chef = signed_in("admin")
    id = open_order(chef)
    tab = joined("ann").open_tab("/orders/{id}")
    bar = css(".lane .cooking[aria-label^={held.name}]")
    per_minute = tab.bounding_box(bar).width / F64(held.cooks_for)
    tab.point_at(bar, 5.0, 5.0)
    tab.pointer_down()
    tab.point_at(bar, 5.0 + 3.0 * per_minute, 5.0)
    _ = chef.send(Server.authoring.update(id, Edit.of(table_four(), edited)))
    wait(2s)

    expected: List<Text> = edited.ticket.items.map(item => if item == held { "3" } else { "0" })
    expect edited.ticket.items.map(item => tab.value("Start {item.name}")) == expected
    tab.pointer_up()
    expect edited.ticket.items.map(item => tab.value("Start {item.name}")) == expected
  })
}

test "starting over puts everything at minute 0, and can be undone" {
  play(() => {
    tab = open_planner()
    enter_plan(tab, steak_night(), [8, 9, 1])
    tab.click("Start over")
    expect starts(tab) == ["0", "0", "0"]
    tab.click("Undo")
    expect starts(tab) == ["8", "9", "1"]
  })
}

type Overwrite = typing | starting_over | working_from_attempt
type Detour = no_detour | another_tab | another_order

test "whatever overwrites a plan in progress can be undone, even after a look at another screen" {
  set_time_limit(3m)
  (overwrite, detour) = (each(Overwrite.all), each(Detour.all))
  play(() => {
    (chef, ann) = (signed_in("admin"), joined("ann"))
    id = open_order(chef)
    _ = open_order(chef, Details { ..table_four(), title: "Table 9" })
    try_plans(ann, id, [clean_in_16])
    tab = ann.open_tab("/orders/{id}")
    enter_plan(tab, steak_night(), [8, 9, 1])
    match overwrite {
      :typing => tab.type("Start Fries", "2")
      :starting_over => tab.click("Start over")
      :working_from_attempt => {
        tab.click("Your attempts")
        tab.click("Work from this plan")
      }
    }

    overwritten = starts(tab)
    match detour {
      :no_detour => {}
      :another_tab => {
        tab.click("Class plans")
        tab.click("Plan")
      }
      :another_order => {
        tab.click("Orders")
        tab.click("Table 9")
        expect tab.is_disabled("Undo")
        enter_plan(tab, steak_night(), [4, 4, 4])
        tab.click("Orders")
        tab.click("Table 4")
      }
    }

    expect starts(tab) == overwritten and tab.is_enabled("Undo")
    tab.click("Undo")
    expect starts(tab) == ["8", "9", "1"]
    tab.click("Redo")
    expect starts(tab) == overwritten
  })
}

test "the walk-through shows the stations and the pass at each minute, and plays to the end" {
  play(() => {
    tab = open_planner()
    enter_plan(tab, steak_night(), [6, 2, 1])
    tab.type("Minute", "6")
    expect tab.texts(css(".call")) == ["Minute 6 Fries to the pass. Fire Steak."]
    expect tab.texts(css(".place"))
      == ["Grill 2/1 Steak 6 to go Chicken 3 to go", "Fryer 0/2", "The pass Fries waited 0 of 1"]
    expect tab.texts(css(".crowded h3")) == ["Grill 2/1"] and tab.count(css(".free")) == 2
    tab.type("Minute", "7")
    expect tab.count(css(".pass .cold")) == 0

    tab.click("Play")
    wait(10s)
    expect tab.texts(css(".call")) == ["Minute 12 All plates up!"] and tab.is_visible("Play")
    expect tab.texts(css(".pass .cold")) == ["Fries waited 6 of 1"]
  })
}

test "the walk-through calls rests and next steps, and keeps that food off the stations and the pass" {
  play(() => {
    order = duck_sample()
    tab = joined("ann").open_tab("/orders/{order.id}")
    enter_plan(tab, order.ticket, [0, 6, 14, 9, 10, 18, 15])
    calls = [6, 14, 15, 18, 19, 20].flat_map(minute => {
      tab.type("Minute", "{minute}")
      tab.texts(css(".call"))
    })

    expect calls == [
      "Minute 6 Sear duck is ready for Roast duck. Fire Roast duck.",
      "Minute 14 Roast duck off to rest. Fire Figs.",
      "Minute 15 Clam sauce is ready for Toss. Fire Greens.",
      "Minute 18 Linguine is ready for Toss. Greens to the pass. Fire Toss.",
      "Minute 19 Roast duck to the pass.",
      "Minute 20 All plates up!",
    ]
    expect tab.texts(css(".aside li, .pass li")) == [
      "Roast duck waited 1 of 2",
      "Figs waited 0 of 2",
      "Toss waited 0 of 1",
      "Greens waited 2 of 3",
    ]

    tab.type("Minute", "16")
    expect tab.texts(css(".place")) == [
      "Sauté 1/1 Greens 2 to go",
      "Oven 1/1 Figs 4 to go",
      "Pot 1/1 Linguine 2 to go",
      "Resting Roast duck 3 to go",
      "Between steps Clam sauce waited 1 of 4",
      "The pass",
    ]

    tab.type("Minute", "13")
    expect tab.texts(css(".place"))[1..4]
      == ["Oven 1/1 Roast duck 1 to go", "Pot 1/1 Linguine 5 to go", "Resting"]
    tab.type("Start Clam sauce", "6")
    tab.type("Minute", "16")
    expect tab.texts(css(".aside .cold")) == ["Clam sauce waited 5 of 4"]
  })
}

// ## Handing in

test "a plan is handed in once, whatever the network does" {
  play(() => {
    (ann, id) = (joined("ann"), open_order(signed_in("admin")))
    tab = ann.open_tab("/orders/{id}")
    enter_plan(tab, steak_night(), [8, 10, 0])
    tab.set_network(each(:lost_request(1), :lost_reply(1), :repeat(5s)))
    tab.click("Hand in")
    expect becomes_true(20s, () => tab.is_visible("Attempt 1 is in. Clean in 14 min."))
    wait(10s)
    tab.click("Hand in")
    expect tab.is_visible("You've already handed in this plan, as attempt 1.")
    expect plans_of(ann, id) == [clean_in_14]
  })
}

test "a start that's blank or isn't a minute stops the plan from being handed in" {
  play(() => {
    (ann, id) = (joined("ann"), open_order(signed_in("admin")))
    tab = ann.open_tab("/orders/{id}")
    tab.type("Start Fries", each("", "-1", "241", "2.5"))
    tab.click("Hand in")
    expect plans_of(ann, id).is_empty()
  })
}

test "pressing Enter after a start doesn't hand in the plan" {
  play(() => {
    (ann, id) = (joined("ann"), open_order(signed_in("admin")))
    ann.open_tab("/orders/{id}").press_in("Start Fries", "enter")
    expect plans_of(ann, id).is_empty()
  })
}

test "a cook is told if the order was changed while they were planning" {
  play(() => {
    (chef, ann) = (signed_in("admin"), joined("ann"))
    id = open_order(chef)
    tab = ann.open_tab("/orders/{id}")
    enter_plan(tab, steak_night(), [8, 10, 0])
    var shorter = with_chicken_waiting(9)
    _ = shorter.ticket.items.remove(1)
    _ = chef.send(Server.authoring.update(id, Edit.of(table_four(), shorter)))
    expect becomes_true(5s, () => tab.texts(css(".lane .cooking")) == ["8–14", "0–8"])
    wait(1s)
    tab.click("Hand in")
    expect tab.has_text(css("body"), "has changed") and plans_of(ann, id).is_empty()
    tab.click("Hand in")
    expect plans_of(ann, id) == [[8, 0]]
  })
}

test "a plan that arrives after the order has closed is refused, and the cook is told" {
  play(() => {
    (chef, ann) = (signed_in("admin"), joined("ann"))
    id = open_order(chef)
    tab = ann.open_tab("/orders/{id}")
    tab.set_network(:late_request(3s))
    tab.click("Hand in")
    move_to(chef, id, :closed)
    expect becomes_true(5s, () => tab.has_text(css("body"), "Your trainer has closed this order"))
    wait(5s)  // The page has sent it again meanwhile, and the first one is still on its way.
    expect not tab.is_visible("Hand in") and plans_of(ann, id).is_empty()
  })
}

test "a closed order is just for practice, and that plan can be handed in once it's open again" {
  play(() => {
    order = sample("Steak frites for one")
    office = signed_in("admin").open_tab("/orders/{order.id}")
    office.click("Close order")
    kitchen = joined("Ann").open_tab("/orders/{order.id}")
    expect kitchen.has_text(css(".hint"), "This order is closed, so it's just for practice.")
    enter_plan(kitchen, order.ticket, [0, 4, 6])
    expect kitchen.is_visible("Clean in 9 min") and not kitchen.is_visible("Hand in")
    kitchen.click("Class plans")
    expect kitchen.is_visible(
      "Your classmates' plans are for those who handed in a clean one before this order closed."
    )

    office.click("Open again")
    invitation = "Hand in a clean plan of your own, and you'll see how your classmates did it."
    expect becomes_true(5s, () => kitchen.is_visible(invitation))
    kitchen.click("Plan")
    kitchen.click("Hand in")
    expect kitchen.is_visible("Attempt 1 is in. Clean in 9 min.")
  })
}

test "a cook looks back at their attempts, and works from one of them" {
  play(() => {
    (ann, id) = (joined("ann"), open_order(signed_in("admin")))
    try_plans(ann, id, [all_at_once, clean_in_14, clean_in_16])
    wait(5m)
    tab = ann.open_tab("/orders/{id}")
    enter_plan(tab, steak_night(), [1, 2, 3])
    tab.click("Your attempts")
    expect tab.texts(css(".choices li")) == [
      "Attempt 3 Clean in 16 min 5 minutes ago",
      "Attempt 2 Fastest Clean in 14 min 5 minutes ago",
      "Attempt 1 1 station overfull, 1 item waits too long 5 minutes ago",
    ]
    expect tab.texts(css(".item-line .start")) == ["10", "2", "12"]
    tab.click("Attempt 2")
    tab.click("Work from this plan")
    expect starts(tab) == ["8", "10", "0"]
    expect tab.count(css("#notices *")) == 0
  })
}
