// What goes around each of an order's screens.
import ../../src/orders
import ./layout { Shell }

pub view OrderFrame(id: Text, children: view()) at "/orders/{id}" in Shell {
  live order = await Server.orders.one(id)

  <title>{@order.title}</title>
  <header>
    <hgroup>
      <h1>{@order.title}</h1>
      if not @order.brief.is_blank() { <p>{@order.brief}</p> }
    </hgroup>
  </header>
  <div class="stack">children()</div>
}
