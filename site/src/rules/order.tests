expect Order.first_come().moved(0, 3).ids == [1, 2, 3, 0, 4, 5, 6, 7]
expect Order.first_come().moved(7, 0).ids == [7, 0, 1, 2, 3, 4, 5, 6]
expect Order.first_come().moved(4, 4) == Order.first_come()

// One place gives a Fibonacci number, and seven give 8 factorial.
expect allowed_counts == [1, 34, 400, 2069, 6902, 17_304, 30_960, 40_320]

test "a list that drops or repeats a flight isn't an order" {
  expect Order.from_ids([]) is none
  expect Order.from_ids([0, 1, 2, 3, 4, 5, 6]) is none
  expect Order.from_ids([0, 1, 2, 3, 4, 5, 6, 6]) is none
  expect Order.from_ids([7, 1, 2, 3, 4, 5, 6, 0]) is not none
}

test "the limit counts a move in either direction" {
  for order in [Order.first_come().moved(1, 4), Order.first_come().moved(4, 1)] {
    expect order.is_within(3)
    expect not order.is_within(2)
  }
}
