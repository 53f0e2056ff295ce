// Whether things can be seen, where they fall in a real browser's window.
import test_tabs { BrowserTab, css }
import server/scenarios
import ./account { joined, signed_in }
import ./main { play }
import ./samples

with scenarios, test_tabs

test "a start that's reached by the keyboard isn't under the toolbar" {
  play(() => {
    signed_in("admin").send(Server.samples.load())
    tab = joined("ann").open_tab("/")
    tab.click("Chef's table for six")
    tab.resize(1280, 600)
    tab.focus("Play")
    for _ in 0..12 {
      tab.press("shift+tab")
      expect not tab.bounding_box(css(":focus")).overlaps(tab.bounding_box(css(".toolbar")))
    }
  })
}
