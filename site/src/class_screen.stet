// A trainer's view of the whole class, with a row for each cook and a column for each order.
import unicode
import extra/data_table
import ../../src/progress { ClassProgress, Cook, OrderColumn }
import ./layout { Shell }
import ./name_and_address { NameAndAddress }
import ./result_badge { ResultBadge }

// Widths are in pixels. An ordinary address, such as annabel.martinez@example.com, takes about 190,
// and the rest is for the cell's padding and for a wider font.
const least_cook_width = 260

// In a window 1,280 wide the table has 1,156. Four orders leave 376 of that for the cook's column,
// and five would leave only 206. So from there on it keeps its least width, and the table scrolls.
const orders_that_crowd_it = 5

// Left to itself, the table narrows its columns until they cut off what's in them. An order's has
// room for the longest result with its star, and its title wraps.
fn columns_for(class: ClassProgress) -> List<data_table.Column> {
  // With no width, the cook's column takes the room that's left.
  cook_width: data_table.Width? = if class.orders.size < orders_that_crowd_it {
    none
  } else {
    least_cook_width
  }

  [
    data_table.column("name", "Cook", width: cook_width, also_shows: ["email"]),
    data_table.column("clean_orders", "Clean", width: 100),
  ]
    + class.orders.map(
      order => data_table.column(order.id, order.title, width: 170, has_data: false)
    )
}

// The table leaves rows that tie as it's given them. So if it sorts by name, they go by address.
fn rows_for(class: ClassProgress, query: data_table.Query) -> List<Cook> {
  if not query.orders("name").any(sort => sort.field == "name") { return class.cooks }
  class.cooks.sorted_by(cook => unicode.name_key(cook.email))
}

view ClassScreen() at "/class" in Shell {
  live class = await Server.progress.of_class()
  var query = data_table.Query {}
  live table = data_table.table(
    rows_for(@class, @query),
    cook => cook.id,
    columns_for(@class),
    @query,
    default_sort: "name",
    is_paged: false,
    on.query: @query = value,
  )

  <title>"Class"</title>
  <header>
    <hgroup>
      <h1>"Class"</h1>
      <p>"Each cook's fastest clean plans. A star means that none could be faster."</p>
    </hgroup>
    <div><data_table.Search table={@table} label="Find a cook"/></div>
  </header>
  <data_table.Table
    table={@table}
    label="Class"
    class="pin-first class-results"
    empty="No cooks have joined yet."
  >
    view cell(cook, field) {
      match field {
        "name" => <NameAndAddress name={cook.name} email={cook.email}/>
        "clean_orders" => "{cook.clean_orders} of {@class.orders.size}"
        else => if @class.orders.first_where(it => it.id == field) is some(order) {
          <Result cook={cook} order={order}/>
        }
      }
    }
  </data_table.Table>
}

view Result(cook: Cook, order: OrderColumn) {
  standing = order.standings.first_where(it => it.cook_id == cook.id) else return

  if standing.attempts == 0 {
    <span class="muted">"Not tried"</span>
  } else {
    <a href="/orders/{order.id}/results/{cook.id}" style.text-decoration="none">
      <ResultBadge
        attempts={standing.attempts}
        best_minutes={standing.best_minutes}
        best_possible={order.best_possible}
      />
    </a>
  }
}
