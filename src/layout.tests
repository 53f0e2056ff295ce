// Whether things can be seen, where they fall in a real browser's window.
import calls { Edit }
import test_tabs { css }
import server/scenarios { TestClient }
import ./authoring { Details }
import ./helpers {
  all_at_once, clean_in_14, duck_sample, enter_plan, invited, joined, joined_as, open_order,
  renamed, sample, signed_in, table_four, try_plans,
}
import ./main { play }
import ./notes
import ./orders
import ./samples

with scenarios, test_tabs

test "a field that's reached by the keyboard isn't under any of the bars that stay in the window" {
  set_time_limit(5m)
  (is_planner, width) = (each(true, false), each(1280, 800, 390))
  play(() => {
    chef = signed_in("admin")
    chef.send(Server.samples.load())
    id = copy chef.send(Server.orders.list())[3].order.id
    tab = if is_planner {
      joined("ann").open_tab("/orders/{id}")
    } else {
      chef.open_tab("/orders/{id}/edit")
    }

    tab.resize(width, 500)
    tab.focus(if is_planner { "Start Rack of lamb" } else { "Item 7 name" })
    for key in ["tab", "shift+tab"] {
      for _ in 0..if is_planner { 11 } else { 40 } {
        tab.press(key)
        field = tab.bounding_box(css(":focus"))
        for bar in tab.bounding_boxes(css(".shell > header, nav, .toolbar")) {
          expect not field.overlaps(bar)
        }
      }
    }
  })
}

fn longest(length: Int, last: Int) -> Text { "{"W".repeat(length - 1)}{last}" }

// Together these make an address of 254 bytes, which is the most that's accepted.
fn longest_mailbox(last: Int) -> Text { longest(64, last).lower_ascii() }
const longest_domain = "{"w".repeat(63)}.{"w".repeat(63)}.{"w".repeat(53)}.example"

test "every screen fits the window, with every name, address and note as long as it can be" {
  set_time_limit(5m)
  width = each(1280, 800, 390)
  var ticket = table_four().ticket
  for i, edit station in ticket.stations { station.name = longest(40, i) }
  for i, edit item in ticket.items { item.name = longest(40, i) }

  // The plans stay as clean.
  if each(false, true) { ticket.items[2].goes_into = ticket.items[0].id }

  play(() => {
    chef = signed_in("admin")
    (ann, ann_id) = invited(longest_mailbox(1), domain: longest_domain)
    (bo, bo_id) = invited(longest_mailbox(2), domain: longest_domain)
    for i, person in [chef, ann, bo] { _ = renamed(person, longest(100, i)) }
    id = open_order(chef, Details { title: longest(60, 0), brief: longest(500, 0), ticket })
    try_plans(ann, id, [clean_in_14, all_at_once])
    _ = chef.send(Server.notes.write(id, ann_id, 2, Edit.of("", longest(500, 0))))

    order: Text = "/orders/{id}"
    screens: [(TestClient, List<Text>)] = [
      (ann, ["/", order, "{order}/attempts", "{order}/class", "/account"]),
      (
        chef,
        [
          "/class",
          "/people",
          "{order}/edit",
          "{order}/results",
          "{order}/results/{ann_id}",
          "{order}/results/{bo_id}",
        ],
      ),
    ]
    for (viewer, addresses) in screens {
      tab = viewer.open_tab("/")
      tab.resize(width, 800)
      for address in addresses {
        tab.visit(address)
        expect not tab.overflows_horizontally(css("html"))
      }
    }
  })
}

test "the longest address takes no width from the results, and at most three lines of a table" {
  set_time_limit(5m)
  width = each(1280, 800, 390)
  address: Text = "{longest_mailbox(1)}@{longest_domain}"
  expect address.size == 254

  play(() => {
    (chef, order) = (signed_in("admin"), sample("Steak frites for one"))
    try_plans(joined("ann"), order.id, [[0, 4, 6]])
    results: Text = "/orders/{order.id}/results"
    tabs = [chef.open_tab(results), chef.open_tab("/class")]
    for tab in tabs { tab.resize(width, 800) }
    before = tabs.map(tab => tab.bounding_box(css("tbody .badge")))

    (sam, sam_id) = invited(longest_mailbox(1), domain: longest_domain)
    try_plans(renamed(sam, "Sam"), order.id, [[0, 4, 6]])
    for i, tab in tabs {
      tab.reload()
      expect tab.bounding_boxes(css("tbody .badge")).map(box => box.x) == [before[i].x, before[i].x]
      [short, long] = tab.bounding_boxes(css(".address")) else panic("there are two cooks")
      expect short.height < long.height < 60.0  // A line is about 18 pixels high.
      expect tab.attribute(css(".address", text: address), "title") == address
    }

    // Over the cook's attempts, none of it is left out.
    tab = chef.open_tab("{results}/{sam_id}")
    tab.resize(width, 800)
    expect tab.texts(css(".address")) == [address]
    expect not tab.overflows_horizontally(css("html, .address"))
  })
}

test "the People screen shows all of the longest name, and under it all of the longest address" {
  set_time_limit(3m)
  width = each(1280, 390)
  (name, address) = (longest(100, 1), "{longest_mailbox(1)}@{longest_domain}")
  play(() => {
    _ = renamed(invited(longest_mailbox(1), domain: longest_domain).0, name)
    _ = joined("mallory")
    tab = signed_in("admin").open_tab("/people")
    tab.resize(width, 800)
    expect tab.texts(css(".address")) == ["admin@example.com", address, "mallory@example.com"]
    expect tab.bounding_boxes(css(".address"))[2].height < 24.0  // A line is about 18.

    above = tab.bounding_box(css(".list :has(+ .address)", text: name))
    expect above.y + above.height <= tab.bounding_box(css(".address", text: address)).y
    expect not tab.overflows_horizontally(css("html, .list *"))
  })
}

test "with twelve orders, the Class screen cuts off no title and no result" {
  set_time_limit(5m)
  width = each(1280, 800, 390)

  // Its best time has three digits, and earns a star.
  var ticket = table_four().ticket
  ticket.items[1].cooks_for = 120

  play(() => {
    (chef, ann) = (signed_in("admin"), joined("ann"))
    for i in 0..12 {
      title: Text = if i % 2 == 0 { "Steak frites for one, table {i}" } else { longest(60, i % 10) }
      id = open_order(chef, Details { title, brief: "", ticket })
      try_plans(ann, id, [[114, 0, 106]])
    }

    tab = chef.open_tab("/class")
    tab.resize(width, 800)
    expect tab.texts(css(".badge:has(svg)")) == List.filled(12, "Clean in 120 min")
    expect not tab.overflows_horizontally(css("html, td, th, th :not(.sr-only)"))
  })
}

test "the Class screen shows an ordinary address on one line, however many orders there are" {
  set_time_limit(5m)
  order_count = each(4, 5, 12)
  play(() => {
    (chef, _, _) = (signed_in("admin"), joined("ann"), joined_as("Bel", "annabel.martinez"))
    for _ in 0..order_count { _ = open_order(chef) }

    tab = chef.open_tab("/class")
    tab.resize(1280, 800)
    expect tab.texts(css(".address")) == ["ann@example.com", "annabel.martinez@example.com"]
    expect tab.bounding_boxes(css(".address")).all(box => box.height < 24.0)  // A line is about 18.
    expect not tab.overflows_horizontally(css("html, td, th, .address"))
  })
}

test "the longest verdict leaves the timeline where it was, so it can't move a bar that's held" {
  set_time_limit(3m)
  width = each(1280, 1000, 720, 390)
  play(() => {
    order = duck_sample()
    tab = joined("ann").open_tab("/orders/{order.id}")
    tab.resize(width, 800)
    height = tab.bounding_box(css(".toolbar")).height
    enter_plan(tab, order.ticket, [0, 6, 14, 9, 10, 18, 15])
    expect tab.is_visible("Clean in 20 min") and tab.bounding_box(css(".toolbar")).height == height
  })
}
