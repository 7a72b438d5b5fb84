const largest = Money.units(Int.max_value())

test "a percentage is rounded to the nearest cent" {
  expect percent_of(54.5, 1000) == 545
  expect percent_of(11.1111, 90_000) == 9999.99
  expect percent_of(49.9999, 0.01) == 0
  expect percent_of(0, largest) == 0
}

test "half a cent rounds away from zero" {
  expect percent_of(50, 0.01) == 0.01
  expect percent_of(50, 0.05) == 0.03
  expect percent_of(50, -0.05) == -0.03
}

test "spending leaves room for its overhead" {
  expect most_within(50, 150) == 100
  expect most_within(50, 149.99) == 99.99
  expect most_within(0, largest) == largest
}

test "only a result that doesn't fit is refused" {
  expect percent_of(100, largest) == largest
  expect percent_of(100.0001, largest) fails TooLarge {}
  expect add(largest, 0.01) fails TooLarge {}
  expect subtract(-largest, 0.02) fails TooLarge {}
}
