// Divides an award's settlement among its fiscal years, and sets each against what was invoiced.

import time { Date }
import ./base { Charge }
import ./billing { Billing }
import ./books { Invoice, Month }
import ./money { Money }
import ./rates { Applied }
import ./statement { Statement }

pub data Account {
  invoiced: Money,
  due: Money,          // What to bill the sponsor now. If it's negative, what to pay back.
  over_ceiling: Bool,  // More than the ceiling has been invoiced.
  years: List<Year>,   // Each one that an expense counts in or an invoice names, in order.
}

// The first five amounts are the award's figures through this year, less those through the year
// before. So any of them can be negative.
pub data Year {
  year: Int,
  direct: Money,
  overhead: Money,
  absorbed: Money,  // Both overhead and expenses.
  billable: Money,
  adjustment: Money,
  invoiced: Money,
  due: Money,                // What's billable, less what's invoiced.
  awaits_final_rates: Bool,  // Some of its own expenses are still at a provisional rate.
}

// A fiscal year is named for the calendar year in which it ends.
fn fiscal_year(date: Date, starts: Month) -> Int {
  Int(date.year) + if starts > 1 and date.month >= starts { 1 } else { 0 }
}

internal fn Account.new(
  provisional: Statement,
  final: Statement,
  invoices: [Invoice],
  starts: Month,
) -> Account {
  var years = final.charges.map(charge => fiscal_year(charge.cost.date, starts))
  years.append(invoices.map(invoice => invoice.fiscal_year))
  years.sort()
  years.dedup()

  booked = running_totals(provisional.charges)
  settled = running_totals(final.charges)
  by_year = invoices.group_by(invoice => invoice.fiscal_year)
  rows = years.map(
    year => Year(
      year,
      share_of(year, provisional, booked, starts),
      share_of(year, final, settled, starts),
      by_year.get(year) else [],
    )
  )

  invoiced = money.total(invoices, invoice => invoice.amount)
  Account {
    invoiced,
    due: money.subtract(final.billing.billed, invoiced),
    over_ceiling: invoiced > final.billing.ceiling,
    years: rows,
  }
}

fn Year.new(year: Int, provisional: Share, final: Share, invoices: [Invoice]) -> Year {
  invoiced = money.total(invoices, invoice => invoice.amount)
  Year {
    year,
    direct: final.direct,
    overhead: final.overhead,
    absorbed: final.absorbed,
    billable: final.billed,
    adjustment: money.subtract(final.billed, provisional.billed),
    invoiced,
    due: money.subtract(final.billed, invoiced),
    awaits_final_rates: final.is_provisional,
  }
}

// What one year adds to a statement.
data Share { direct: Money, overhead: Money, absorbed: Money, billed: Money, is_provisional: Bool }

fn share_of(year: Int, sheet: Statement, totals: [Totals], starts: Month) -> Share {
  start = sheet.charges.partition_point(charge => fiscal_year(charge.cost.date, starts) < year)
  end = sheet.charges.partition_point(charge => fiscal_year(charge.cost.date, starts) <= year)
  before = Billing(sheet.billing.ceiling, totals[start].direct, totals[start].overhead)
  after = Billing(sheet.billing.ceiling, totals[end].direct, totals[end].overhead)
  Share {
    direct: money.subtract(after.direct, before.direct),
    overhead: money.subtract(after.overhead, before.overhead),
    absorbed: money.subtract(absorbed_by(after), absorbed_by(before)),
    billed: money.subtract(after.billed, before.billed),
    is_provisional: sheet.charges[start..end].any(
      charge => charge.cost.rate.source == :provisional
    ),
  }
}

fn absorbed_by(bill: Billing) -> Money { money.add(bill.absorbed_overhead, bill.absorbed_direct) }

data Totals { direct: Money = 0, overhead: Money = 0 }

// Item n is what a statement of just the first n charges would come to. It takes one pass, however
// many years and rate periods there are.
fn running_totals(charges: [Charge]) -> List<Totals> {
  var so_far = Totals {}, bases = Map<Applied, Money>()
  var totals: List<Totals> = [so_far]
  for charge in charges {
    // The period's whole base is priced again, so that it's still only rounded once.
    rate = charge.cost.rate
    before: Money = bases.get(rate) else 0
    after = money.add(before, charge.chargeable)
    bases[rate] = after
    added =
      money.subtract(money.percent_of(rate.percent, after), money.percent_of(rate.percent, before))

    so_far.direct = money.add(so_far.direct, charge.cost.amount)
    so_far.overhead = money.add(so_far.overhead, added)
    totals.push(so_far)
  }

  totals
}
