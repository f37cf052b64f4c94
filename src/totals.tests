expect by_heading(3, [2, 0, 2], [5, 7, 11]) == [7, 0, 16]
expect with_contents([0, 0, 1, 0], [1, 10, 100, 1000]) == [1111, 110, 100, 1000]

test "an outer limit sees only what the inner one lets through" {
  expect roll_up([0, 0, 1], [0, 500, 4000], [none, 3000, 1000]) == [
    Subtotal { before_limit: 1500, allowed: 1500 },
    Subtotal { before_limit: 1500, allowed: 1500 },
    Subtotal { before_limit: 4000, allowed: 1000 },
  ]
}

test "room to spare under one limit isn't lent to its neighbor" {
  expect roll_up([0, 0, 0], [0, 900, 100], [none, 500, 500])[0].allowed == 600
}

test "a limit of 0 allows nothing, and a limit that's just met takes nothing" {
  expect roll_up([0], [700], [0])[0].allowed == 0
  expect roll_up([0], [700], [700])[0].over_limit() == 0
}
