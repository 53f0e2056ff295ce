// The first screen has every order, drawn as the tickets on a kitchen's rail.
import ../../src/orders
import ./layout { Shell }

view OrdersScreen() at "/" in Shell {
  live listed = await Server.orders.list()

  <title>"Orders"</title>
  <h1>"Orders"</h1>
  if @listed.is_empty() { <p class="empty">"No orders yet."</p> }
  <ul>
    for order in @listed { <li>{order.title}</li> }
  </ul>
}
