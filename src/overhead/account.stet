// Divides an award's settlement among its fiscal years, and sets each against what was invoiced.

part proofs/account

import time { Date }
import ./base { Charge, base_at }
import ./billing { Billing }
import ./books { Invoice, Month }
import ./bounds { running_multiple, safe_amount, safe_running_overhead }
import ./money { Money, magnitude }
import ./rates { Applied }
import ./statement { Line, Statement }

pub data Account {
  invoiced: Money,
  due: Money,          // What to bill the sponsor now. If it's negative, what to pay back.
  over_ceiling: Bool,  // More than the ceiling has been invoiced.
  years: List<Year>,   // Each one that an expense counts in or an invoice names, in order.
}

// The first five amounts are the award's figures through this year, less those through the year
// before. So any of them can be negative.
pub data Year {
  year: Int,
  direct: Money,
  overhead: Money,
  absorbed: Money,  // Both overhead and expenses.
  billable: Money,
  adjustment: Money,
  invoiced: Money,
  due: Money,                // What's billable, less what's invoiced.
  awaits_final_rates: Bool,  // Some of its own expenses are still at a provisional rate.

  // An expense counts in it, even if they come to 0.00. A settlement that was saved without this
  // still reads, and has nothing sent from it.
  has_expenses: Bool = false,
}

// A fiscal year is named for the calendar year in which it ends.
pub spec fn year_of(date: Date, starts: Month) -> Int {
  last_month = if starts == 1 { 12 } else { starts - 1 }
  if date.month <= last_month { date.year } else { date.year + 1 }
}

// Whether the items are in order of year, with at most one for a year.
pub spec fn is_by_year<T: Exact>(items: [T], year: fn(T) -> Int) -> Bool {
  every j in 0..items.size {
    every i in 0..j { year(items[i]) < year(items[j]) }
  }
}

pub spec fn through(year: Int, charges: [Charge], starts: Month) -> List<Charge> {
  charges.filter(charge => year_of(charge.cost.date, starts) <= year)
}

pub spec data Figures { direct: Int, overhead: Int, absorbed: Int, billed: Int }

// Each line's rate, on the base that these charges give it, rounded once.
pub spec fn overhead_on(charges: [Charge], lines: [Line]) -> Int {
  lines.sum(line => money.rounded_percent(line.rate.percent, base_at(line.rate, charges)))
}

// What a statement would come to with just some of its charges, in cents.
pub spec fn figures_for(charges: [Charge], sheet: Statement) -> Figures {
  direct = charges.sum(charge => charge.cost.amount.units)
  overhead = overhead_on(charges, sheet.lines)
  billed = min(direct + overhead, sheet.billing.ceiling.units)
  Figures { direct, overhead, absorbed: direct + overhead - billed, billed }
}

// A statement's figures through a year, less those through the year before.
pub spec fn figures_in(year: Int, sheet: Statement, starts: Month) -> Figures {
  opaque
  after = figures_for(through(year, sheet.charges, starts), sheet)
  before = figures_for(through(year - 1, sheet.charges, starts), sheet)
  Figures {
    direct: after.direct - before.direct,
    overhead: after.overhead - before.overhead,
    absorbed: after.absorbed - before.absorbed,
    billed: after.billed - before.billed,
  }
}

pub spec fn has_charge_in(year: Int, charges: [Charge], starts: Month) -> Bool {
  any charge in charges { year_of(charge.cost.date, starts) == year }
}

pub spec fn is_provisional_in(year: Int, charges: [Charge], starts: Month) -> Bool {
  any charge in charges {
    year_of(charge.cost.date, starts) == year and charge.cost.rate.source == :provisional
  }
}

pub spec fn invoiced_for(year: Int, invoices: [Invoice]) -> Int {
  invoices.sum(invoice => if invoice.fiscal_year == year { invoice.amount.units } else { 0 })
}

// What the invoices come to if credits are counted as bills.
pub spec fn gross_of(invoices: [Invoice]) -> Int {
  invoices.sum(invoice => magnitude(invoice.amount))
}

pub spec fn is_row_of(
  row: Year,
  provisional: Statement,
  final: Statement,
  invoices: [Invoice],
  starts: Month,
) -> Bool {
  figures = figures_in(row.year, final, starts)
  row.direct.units == figures.direct
    and row.overhead.units == figures.overhead
    and row.absorbed.units == figures.absorbed
    and row.billable.units == figures.billed
    and row.adjustment.units == figures.billed - figures_in(row.year, provisional, starts).billed
    and row.invoiced.units == invoiced_for(row.year, invoices)
    and row.due.units == row.billable.units - row.invoiced.units
    and row.awaits_final_rates == is_provisional_in(row.year, final.charges, starts)
    and row.has_expenses == has_charge_in(row.year, final.charges, starts)
}

// Whether the years are in order, and are just those that have a charge or an invoice.
pub spec fn are_years_of(
  years: [Int],
  charges: [Charge],
  invoices: [Invoice],
  starts: Month,
) -> Bool {
  is_by_year(years, year => year)
    and (every charge in charges { years.has(year_of(charge.cost.date, starts)) })
    and (every invoice in invoices { years.has(invoice.fiscal_year) })
    and every year in years {
      (any charge in charges { year_of(charge.cost.date, starts) == year })
        or any invoice in invoices { invoice.fiscal_year == year }
    }
}

pub spec fn is_account_of(
  found: Account,
  provisional: Statement,
  final: Statement,
  invoices: [Invoice],
  starts: Month,
) -> Bool {
  are_years_of(found.years.map(row => row.year), final.charges, invoices, starts)
    and (every row in found.years { is_row_of(row, provisional, final, invoices, starts) })
    and found.invoiced.units == invoices.sum(invoice => invoice.amount.units)
    and found.due.units == final.billing.billed.units - found.invoiced.units
    and found.over_ceiling == (found.invoiced > final.billing.ceiling)
}

fn fiscal_year(date: Date, starts: Month) -> Int {
  claim result == year_of(date, starts)

  Int(date.year) + if starts > 1 and date.month >= starts { 1 } else { 0 }
}

internal fn Account.new(
  provisional: Statement,
  final: Statement,
  invoices: [Invoice],
  starts: Month,
) -> Account {
  proved require is_orderly(provisional), is_orderly(final)
  claim if succeeds { is_account_of(result, provisional, final, invoices, starts) }
  claim if is_modest(provisional)
      and is_modest(final)
      and gross_of(invoices) <= safe_amount.units
      and magnitude(final.billing.billed) <= bounds.safe_bill {
    succeeds
  }

  years = years_of(final.charges, invoices, starts)
  booked = running_totals(provisional)
  settled = running_totals(final)
  by_year = invoices.group_by(invoice => invoice.fiscal_year)
  var rows = List<Year>()
  for at, year in years {
    invariant rows.map(row => row.year) == years[..at]
    invariant every row in rows { is_row_of(row, provisional, final, invoices, starts) }

    billed: [Invoice] = by_year.get(year) else []
    proof year_is_invoiced(year, billed, invoices)
    row = Year(
      year,
      share_of(year, provisional, booked, starts),
      share_of(year, final, settled, starts),
      billed,
    )
    prove is_row_of(row, provisional, final, invoices, starts)
    rows.push(row)
  }

  invoiced = money.total(invoices, invoice => invoice.amount)
  Account {
    invoiced,
    due: money.subtract(final.billing.billed, invoiced),
    over_ceiling: invoiced > final.billing.ceiling,
    years: rows,
  }
}

fn years_of(charges: [Charge], invoices: [Invoice], starts: Month) -> List<Int> {
  claim are_years_of(result, charges, invoices, starts)

  var years = charges.map(charge => fiscal_year(charge.cost.date, starts))
  years.append(invoices.map(invoice => invoice.fiscal_year))
  years.sort()
  years.dedup()
  years
}

fn Year.new(year: Int, provisional: Share, final: Share, invoices: [Invoice]) -> Year {
  claim if max(magnitude(provisional.billed), magnitude(final.billed)) <= bounds.safe_year_bill
      and gross_of(invoices) <= safe_amount.units {
    succeeds
  }

  invoiced = money.total(invoices, invoice => invoice.amount)
  Year {
    year,
    direct: final.direct,
    overhead: final.overhead,
    absorbed: final.absorbed,
    billable: final.billed,
    adjustment: money.subtract(final.billed, provisional.billed),
    invoiced,
    due: money.subtract(final.billed, invoiced),
    awaits_final_rates: final.is_provisional,
    has_expenses: final.has_charges,
  }
}

// What one year adds to a statement.
data Share {
  direct: Money,
  overhead: Money,
  absorbed: Money,
  billed: Money,
  is_provisional: Bool,
  has_charges: Bool,
}

fn share_of(year: Int, sheet: Statement, totals: [Totals], starts: Month) -> Share {
  proved require is_orderly(sheet), are_totals_of(totals, sheet)
  claim if succeeds { is_share_of(result, year, sheet, starts) }
  claim if are_small(totals) and sheet.billing.ceiling <= safe_amount {
    succeeds and magnitude(result.billed) <= bounds.safe_year_bill
  }

  proof years_ascend(sheet.charges, starts)
  start = sheet.charges.partition_point(charge => fiscal_year(charge.cost.date, starts) < year)
  end = sheet.charges.partition_point(charge => fiscal_year(charge.cost.date, starts) <= year)
  proof cuts_at(year - 1, start, sheet.charges, starts)
  proof cuts_at(year, end, sheet.charges, starts)
  before = Billing(sheet.billing.ceiling, totals[start].direct, totals[start].overhead)
  after = Billing(sheet.billing.ceiling, totals[end].direct, totals[end].overhead)
  Share {
    direct: money.subtract(after.direct, before.direct),
    overhead: money.subtract(after.overhead, before.overhead),
    absorbed: money.subtract(absorbed_by(after), absorbed_by(before)),
    billed: money.subtract(after.billed, before.billed),
    is_provisional: sheet.charges[start..end].any(
      charge => charge.cost.rate.source == :provisional
    ),
    has_charges: start < end,
  }
}

fn absorbed_by(bill: Billing) -> Money { money.add(bill.absorbed_overhead, bill.absorbed_direct) }

data Totals { direct: Money = 0, overhead: Money = 0 }

// Item n is what a statement of just the first n charges would come to. It takes one pass, however
// many years and rate periods there are.
fn running_totals(sheet: Statement) -> List<Totals> {
  proved require is_orderly(sheet)
  claim if succeeds { are_totals_of(result, sheet) }
  claim if is_modest(sheet) { succeeds and are_small(result) }

  var so_far = Totals {}, bases = Map<Applied, Money>()
  var totals: List<Totals> = [so_far]
  for at, charge in sheet.charges {
    invariant totals.size == at + 1 and totals[at] == so_far
    invariant every n, total in totals { is_total_of(total, sheet.charges[..n], sheet.lines) }
    invariant every rate: Applied {
      (bases.get(rate) else 0).units == base_at(rate, sheet.charges[..at])
    }

    invariant if is_modest(sheet) { are_small(totals) }

    proof one_more_charge(sheet, at)
    proof stays_small(sheet, at)
    proof stays_small(sheet, at + 1)

    // The period's whole base is priced again, so that it's still only rounded once.
    rate = charge.cost.rate
    before: Money = bases.get(rate) else 0
    after = money.add(before, charge.chargeable)
    bases[rate] = after
    added =
      money.subtract(money.percent_of(rate.percent, after), money.percent_of(rate.percent, before))

    so_far.direct = money.add(so_far.direct, charge.cost.amount)
    so_far.overhead = money.add(so_far.overhead, added)
    totals.push(so_far)
  }

  totals
}
