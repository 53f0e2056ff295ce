// Whether things can be seen, where they fall in a real browser's window.
import calls { Edit, Seen }
import test_tabs { css }
import server/scenarios { TestClient }
import ./account { joined, signed_in }
import ./attempts { all_at_once, clean_in_14 }
import ./authoring { Details, open_order, table_four }
import ./main { play }
import ./notes
import ./orders
import ./people { invited }
import ./samples

with scenarios, test_tabs

test "a field that's reached by the keyboard isn't under any of the bars that stay in the window" {
  set_time_limit(5m)
  (is_planner, width) = (each(true, false), each(1280, 800, 390))
  play(() => {
    chef = signed_in("admin")
    chef.send(Server.samples.load())
    id = copy chef.send(Server.orders.list())[3].order.id
    tab = if is_planner {
      joined("ann").open_tab("/orders/{id}")
    } else {
      chef.open_tab("/orders/{id}/edit")
    }

    tab.resize(width, 500)
    tab.focus(if is_planner { "Start Rack of lamb" } else { "Item 7 name" })
    for key in ["tab", "shift+tab"] {
      for _ in 0..if is_planner { 11 } else { 28 } {
        tab.press(key)
        field = tab.bounding_box(css(":focus"))
        for bar in tab.bounding_boxes(css(".shell > header, nav, .toolbar")) {
          expect not field.overlaps(bar)
        }
      }
    }
  })
}

fn longest(length: Int, last: Int) -> Text { "{"W".repeat(length - 1)}{last}" }

test "every screen fits the window, with every name and note as long as it can be" {
  set_time_limit(5m)
  width = each(1280, 800, 390)
  var ticket = table_four().ticket
  for i, edit station in ticket.stations { station.name = longest(40, i) }
  for i, edit item in ticket.items { item.name = longest(40, i) }

  play(() => {
    (chef, (ann, ann_id), (_, bo_id)) = (signed_in("admin"), invited("ann"), invited("bo"))
    _ = chef.send(Server.account.rename(Edit.of("Admin", longest(100, 0))))
    _ = ann.send(Server.account.rename(Edit.of("ann", longest(100, 1))))
    _ = signed_in("bo").send(Server.account.rename(Edit.of("bo", longest(100, 2))))
    id = open_order(chef, Details { title: longest(60, 0), brief: longest(500, 0), ticket })
    for plan in [clean_in_14, all_at_once] {
      _ = ann.send(Server.attempts.hand_in(id, Seen.of(ticket), plan))
    }

    _ = chef.send(Server.notes.write(id, ann_id, 2, Edit.of("", longest(500, 0))))

    order: Text = "/orders/{id}"
    screens: [(TestClient, List<Text>)] = [
      (ann, ["/", order, "{order}/attempts", "{order}/class", "/account"]),
      (
        chef,
        [
          "/class",
          "/people",
          "{order}/edit",
          "{order}/results",
          "{order}/results/{ann_id}",
          "{order}/results/{bo_id}",
        ],
      ),
    ]
    for (viewer, addresses) in screens {
      tab = viewer.open_tab("/")
      tab.resize(width, 800)
      for address in addresses {
        tab.visit(address)
        expect not tab.overflows_horizontally(css("html"))
      }
    }
  })
}
