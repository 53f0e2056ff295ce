// Whether things can be seen, where they fall in a real browser's window.
import calls { Edit }
import test_tabs { css }
import server/scenarios
import ./account { joined, signed_in }
import ./main { play }
import ./orders
import ./samples

with scenarios, test_tabs

test "a field that's reached by the keyboard isn't under any of the bars that stay in the window" {
  set_time_limit(5m)
  (is_planner, width) = (each(true, false), each(1280, 800, 390))
  play(() => {
    chef = signed_in("admin")
    chef.send(Server.samples.load())
    id = copy chef.send(Server.orders.list())[3].order.id
    tab = if is_planner {
      joined("ann").open_tab("/orders/{id}")
    } else {
      chef.open_tab("/orders/{id}/edit")
    }

    tab.resize(width, 500)
    tab.focus(if is_planner { "Start Rack of lamb" } else { "Item 7 name" })
    for key in ["tab", "shift+tab"] {
      for _ in 0..if is_planner { 11 } else { 28 } {
        tab.press(key)
        field = tab.bounding_box(css(":focus"))
        for bar in tab.bounding_boxes(css(".shell > header, nav, .toolbar")) {
          expect not field.overlaps(bar)
        }
      }
    }
  })
}

test "the longest name doesn't push Sign out off the screen" {
  play(() => {
    ann = joined("ann")
    _ = ann.send(Server.account.rename(Edit.of("ann", "W".repeat(100))))
    tab = ann.open_tab("/")
    tab.resize(1280, 800)
    expect tab.bounding_box("Sign out").x < 1280.0
  })
}
