// How large an award's figures can get, which is how the claims show that modest books are never
// refused as too large. Only claims use these. They aren't limits on the books.

import ./money { Money, Percent }

// The two that are chosen, and that README.md gives. `safe_amount` bounds an award's ceiling, and
// its expenses and its invoices when each are added up without their signs.
pub const safe_amount: Money = 1_000_000_000_000_000
pub const safe_percent: Percent = 1000

// The rest follow from those two, and the amounts are in cents.

// Overhead is at most this many times its base: 10, at 1,000%.
pub const overhead_multiple = safe_percent.units.ceil_div(money.whole)

// A statement's base is no more than its expenses, so its overhead is at most 10 safe amounts.
pub const safe_overhead = overhead_multiple * safe_amount.units

// Its bill is its expenses and its overhead, or else its ceiling: 11 safe amounts.
pub const safe_bill = safe_amount.units + safe_overhead

// An account adds up overhead a charge at a time. Rounding can add a cent at each charge that isn't
// 0.00, which is no more than the charge itself. So its multiple is one higher: 11.
pub const running_multiple = overhead_multiple + 1
pub const safe_running_overhead = running_multiple * safe_amount.units

// The bill through a year is the expenses and that overhead, or 12 safe amounts. A year's own bill
// is the difference between two of those: 24.
pub const safe_year_bill = 2 * (safe_amount.units + safe_running_overhead)

// The largest figure is a year's adjustment, which is the difference between two of those in turn.
// That's 48 safe amounts, and Money holds about 92.
claim 2 * safe_year_bill <= Int.max_value()
