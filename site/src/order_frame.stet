// What goes around each of an order's screens: its title, and a tab for each screen.
import router
import widgets/tabs
import ../../src/account
import ../../src/orders
import ./layout { Shell }
import ./order_actions { OrderActions }

// `segment` is what follows the order's id in the screen's address.
table Tab     | label: Str      | segment: Str {
  plan        | "Plan"          | ""
  attempts    | "Your attempts" | "attempts"
  class_plans | "Class plans"   | "class"
  results     | "Results"       | "results"
}

pub view OrderFrame(id: Text, children: view()) at "/orders/{id}" in Shell {
  live order = await Server.orders.one(id)
  live is_trainer = await Server.account.is_trainer()
  live offered: List<Tab> = if @is_trainer {
    [:results, :class_plans, :plan]
  } else {
    [:plan, :attempts, :class_plans]
  }

  live selected =
    @offered.first_where(tab => tab.segment == (router.segments().get(2) else "")) else :plan

  fn open(tab: Tab) {
    if tab is :plan {
      router.push("/orders/{id}")
    } else {
      router.push("/orders/{id}/{tab.segment}")
    }
  }

  <title>{@order.title}</title>
  <header>
    <hgroup>
      <h1>
        "{@order.title} "
        if @order.status is :draft { <span class="badge warning">"Draft"</span> }
        if @order.status is :closed { <span class="badge">"Closed"</span> }
      </h1>
      if not @order.brief.is_blank() { <p>{@order.brief}</p> }
    </hgroup>
    if @is_trainer { <OrderActions order={@order}/> }
  </header>
  <div>
    <tabs.Tabs
      id="order"
      aria-label="This order"
      items={@offered}
      selected={@selected}
      on.select={open(value)}
    >
      view label(tab) {
        if tab is :plan and @is_trainer { "Try it" } else { {tab.label} }
      }
    </tabs.Tabs>
    <tabs.Panel id="order" class="stack panel">children()</tabs.Panel>
  </div>
}
