// Returns what's billed, the overhead and the expenses that are absorbed, and what remains.
fn shares(ceiling: Limit, direct: Money, overhead: Money) -> List<Money> {
  billing = Billing(ceiling, direct, overhead)
  [billing.billed, billing.absorbed_overhead, billing.absorbed_direct, billing.remaining]
}

test "the sponsor pays everything up to the ceiling" {
  expect shares(200, 100, 50) == [150, 0, 0, 50]
  expect shares(150, 100, 50) == [150, 0, 0, 0]
}

test "the university absorbs overhead first, and then expenses" {
  expect shares(149.99, 100, 50) == [149.99, 0.01, 0, 0]
  expect shares(100, 100, 50) == [100, 50, 0, 0]
  expect shares(90, 100, 50) == [90, 50, 10, 0]
  expect shares(0, 100, 50) == [0, 50, 100, 0]
}

test "refunds can take the overhead or the billing below zero" {
  expect shares(90, 100, -4) == [90, 0, 6, 0]
  expect shares(90, -10, -5) == [-15, 0, 0, 105]
}

test "a cost that doesn't fit is refused" {
  expect shares(0, Money.units(Int.max_value()), 1) fails money.TooLarge {}
}
