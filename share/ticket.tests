import ./test_tickets { items_of }

expect names_differ(["Steak 1", "Steak 2"]) and not names_differ(["Steak", "Fries", " steak"])
expect are_distinct([1, 2]) and not are_distinct([1, 2, 1])

test "a circle of any length is found, and a chain of all twelve items isn't one" {
  chain =
    items_of(List.filled_by(12, i => ("Step {i}", 0, 1, 0, 0, if i < 11 { i + 1 } else { none })))
  expect not has_circle(chain) and route(chain, chain[0]) == chain

  var circle = copy chain
  circle[11].goes_into = chain[each(0..12)].id
  expect has_circle(circle) and has_circle(circle.reversed())
}
