// Exact amounts and percentages. Arithmetic that doesn't fit fails, and never wraps or panics.

import ./bounds { overhead_multiple, safe_amount, safe_percent }

pub type Money = Decimal(2)
pub type Limit = Money where it >= 0

// 54.5 means 54.5%.
pub type Percent = Decimal(4) where it >= 0

// 100%, in a Percent's units.
pub const whole = 1_000_000

// The claims use `whole` too, so they'd agree with the code even if it were wrong.
const hundred_percent: Percent = 100
claim whole == hundred_percent.units

// A result is beyond Money's range, which is about 92 quadrillion either way.
pub data TooLarge {}

// An amount in cents, without its sign.
pub spec fn magnitude(amount: Money) -> Int { max(amount.units, -amount.units) }

pub fn add(a: Money, b: Money) -> Money { a.checked_add(b) else fail TooLarge {} }

pub fn subtract(a: Money, b: Money) -> Money { a.checked_sub(b) else fail TooLarge {} }

// Whether `overhead` is `percent` of `base`, to the nearest cent. Half a cent rounds away from
// zero.
pub spec fn is_percent_of(overhead: Money, percent: Percent, base: Money) -> Bool {
  twice_the_error = 2 * (overhead.units * whole - base.units * percent.units)
  if base >= 0 { -whole < twice_the_error <= whole } else { -whole <= twice_the_error < whole }
}

// The same rounding, of any number of cents.
pub spec fn rounded_percent(percent: Percent, cents: Int) -> Int {
  rounded = (max(cents, -cents) * percent.units + whole / 2) / whole
  if cents >= 0 { rounded } else { -rounded }
}

// Half a cent rounds away from zero, so that a refund mirrors its charge.
pub fn percent_of(percent: Percent, base: Money) -> Money {
  claim if succeeds { is_percent_of(result, percent, base) }
  claim if succeeds { result.units == rounded_percent(percent, base.units) }
  claim if percent <= safe_percent and magnitude(base) <= safe_amount.units {
    succeeds and magnitude(result) <= overhead_multiple * magnitude(base)
  }

  base.mul_div(percent.units, whole, :half_up) else fail TooLarge {}
}

// Whether `spending` is the most that fits in `budget` with `percent` on top of it.
pub spec fn is_most_within(spending: Money, percent: Percent, budget: Limit) -> Bool {
  with_overhead = whole + percent.units
  spending.units * with_overhead <= budget.units * whole < (spending.units + 1) * with_overhead
}

pub fn most_within(percent: Percent, budget: Limit) -> Money {
  claim is_most_within(result, percent, budget)

  Money.units(Int(i128(budget.units) * whole / (i128(percent.units) + whole)))
}

pub fn total<T>(items: [T], amount: pure fn(T) -> Money) -> Money {
  claim if succeeds { result == items.sum(item => amount(item)) }
  claim if items.sum(item => magnitude(amount(item))) <= Int.max_value() {
    succeeds and magnitude(result) <= items.sum(item => magnitude(amount(item)))
  }

  var sum: Money = 0
  for at, item in items {
    invariant magnitude(sum) <= items[..at].sum(done => magnitude(amount(done)))

    sum = add(sum, amount(item))
  }

  sum
}
