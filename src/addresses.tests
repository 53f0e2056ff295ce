// Trainers tell two cooks of one name apart by their email addresses.
import test_tabs { BrowserTab, becomes_true, css, wait }
import server/scenarios { TestClient }
import ./helpers { first_note, id_of, invited, joined, joined_as, sample, signed_in, try_plans }
import ./main { play }
import ./orders { Order }
import ./people
import ./attempts
import ./progress

with scenarios, test_tabs

data TwoSams { chef: TestClient, order: Order, sam_z: TestClient, sam_a: TestClient }

// sam.z joins first, and has a clean plan. sam.a's isn't clean.
fn two_sams() -> TwoSams {
  order = sample("Steak frites for one")
  (sam_z, sam_a) = (joined_as("Sam", "sam.z"), joined_as("Sam", "sam.a"))
  try_plans(sam_z, order.id, [[0, 4, 6]])
  try_plans(sam_a, order.id, [[0, 0, 0]])
  TwoSams { chef: signed_in("admin"), order, sam_z, sam_a }
}

// The first two cells of each row.
fn rows(tab: BrowserTab) -> List<Text> {
  tab.texts(css("tbody tr > :nth-child(-n+2)")).chunks(2).map(cells => cells.join(" | "))
}

fn mailboxes(tab: BrowserTab) -> List<Text> {
  tab.texts(css(".address")).map(address => address.replace("@example.com", ""))
}

test "an order's results have each Sam's address, and a note goes to the one who was opened" {
  play(() => {
    TwoSams { chef, order, sam_z, sam_a } = two_sams()
    tab = chef.open_tab("/orders/{order.id}/results")
    expect rows(tab)
      == ["Sam sam.z@example.com | Clean in 9 min", "Sam sam.a@example.com | Not clean yet"]

    tab.click(test_tabs.in_row("sam.a@example.com", "Sam"))
    expect tab.texts(css("h2, .address")) == ["Sam's attempts", "sam.a@example.com"]
    tab.type("Note on this attempt", "Count back from the ribeye.")
    tab.click("Save note")

    attempts: Text = "/orders/{order.id}/attempts"
    expect sam_a.open_tab(attempts).texts(css(".note")) == ["Admin Count back from the ribeye."]
    expect sam_z.send(Server.attempts.mine(order.id)).attempts.map(it => it.note) == [none]
  })
}

test "the Class screen has each Sam's address, and finds a cook by address or by name" {
  play(() => {
    tab = two_sams().chef.open_tab("/class")
    expect rows(tab) == ["Sam sam.a@example.com | 0 of 5", "Sam sam.z@example.com | 1 of 5"]
    tab.type("Find a cook", "sam.z")
    expect becomes_true(2s, () => rows(tab) == ["Sam sam.z@example.com | 1 of 5"])
    tab.click("Best possible Clean in 9 min")
    expect tab.texts(css("h2, .address")) == ["Sam's attempts", "sam.z@example.com"]

    _ = joined_as("Odile", "chef.o")
    tab.visit("/class")
    tab.type("Find a cook", "odile")
    expect becomes_true(2s, () => rows(tab) == ["Odile chef.o@example.com | 0 of 5"])
  })
}

test "a Sam who is disabled or promoted leaves the Class screen, and keeps their address in the results" {
  play(() => {
    TwoSams { chef, order, .. } = two_sams()
    id = id_of(chef, "sam.z")
    chef.send(each(Server.people.set_disabled(id, true), Server.people.set_role(id, :trainer)))
    expect rows(chef.open_tab("/class")) == ["Sam sam.a@example.com | 0 of 5"]

    tab = chef.open_tab("/orders/{order.id}/results")
    expect rows(tab)
      == ["Sam sam.z@example.com | Clean in 9 min", "Sam sam.a@example.com | Not clean yet"]
    tab.click(test_tabs.in_row("sam.z@example.com", "Sam"))
    expect tab.texts(css("h2, .address")) == ["Sam's attempts", "sam.z@example.com"]
  })
}

test "a cook who has made an attempt can't be removed, so their results always have an address" {
  play(() => {
    TwoSams { chef, order, .. } = two_sams()
    id = id_of(chef, "sam.z")
    chef.send(Server.people.set_disabled(id, each(false, true)))
    expect chef.send(Server.people.invite("Sam", "sam.z@example.com", :cook)) fails _
    expect chef.send(Server.people.withdraw(id)) fails _
    expect chef.send(Server.progress.of_cook(order.id, id)).email == "sam.z@example.com"
    expect chef.send(Server.progress.of_cook(order.id, "nobody")) fails e and e.kind is :not_found
  })
}

test "sorted by name in either direction, equal names go by address" {
  play(() => {
    TwoSams { chef, order, .. } = two_sams()
    (_, _, _) = (joined_as("Sam", "Sam.M"), joined_as("Zed", "abe"), joined_as("Abe", "zed"))
    tab = chef.open_tab(each<Text>("/class", "/orders/{order.id}/results"))
    sams: List<Text> = ["sam.a", "Sam.M", "sam.z"]
    if tab.address() != "/class" { tab.click("Cook") }  // The class starts out sorted by name.
    expect mailboxes(tab) == ["zed"] + sams + ["abe"]
    tab.click("Cook")
    expect mailboxes(tab) == ["abe"] + sams + ["zed"]
  })
}

test "sorted by clean plans, the class's ties go by who joined first, or by name and address if that's added" {
  play(() => {
    chef = two_sams().chef
    (_, _) = (joined_as("Zed", "abe"), joined_as("Sam", "sam"))
    (_, tab) = (joined_as("Sam", "bo"), chef.open_tab("/class"))
    tab.click("Clean")
    expect mailboxes(tab) == ["sam.a", "abe", "sam", "bo", "sam.z"]
    tab.key_down("shift")
    tab.click("Cook")
    expect mailboxes(tab) == ["bo", "sam.a", "sam", "abe", "sam.z"]
  })
}

// ## Cooks see no addresses

test "class plans list both Sams by name, and a cook's browser is sent nobody else's address" {
  play(() => {
    TwoSams { chef, order, sam_a, .. } = two_sams()
    _ = chef.send(first_note(order.id, id_of(chef, "sam.a"), "Count back from the ribeye."))
    try_plans(sam_a, order.id, [[0, 3, 6]])
    tab = sam_a.open_tab("/")
    tab.click(order.title)
    tab.click("Class plans")
    expect tab.texts(css(".choices li")) == ["1 Sam 9 min", "1 Sam (you) 9 min"]

    // Nor does it help to ask for the trainers' screens.
    home: Text = "/orders/{order.id}"
    other_id = id_of(chef, "sam.z")
    screens: [Text] = [
      "{home}/attempts",
      "{home}/results",
      "{home}/results/{other_id}",
      "/class",
      "/people",
    ]
    for screen in screens { tab.visit(screen) }
    received = tab.received_text()
    expect received.contains(other_id) and received.contains("Count back from the ribeye.")
    expect not received.contains("sam.z") and not received.contains("admin@example.com")
  })
}

test "a trainer who is made a cook is sent no more addresses, even in a tab that was left open" {
  play(() => {
    (chef, (sous, sous_id), _) = (signed_in("admin"), invited("sous", :trainer), joined("ann"))
    tab = sous.open_tab("/class")
    expect tab.received_text().contains("ann@example.com")
    chef.send(Server.people.set_role(sous_id, :cook))
    _ = joined("bo")
    wait(1m)
    expect not tab.received_text().contains("bo@example.com")
  })
}
