part of account

// The parts of `statement.is_sound` that an account relies on.
pub spec fn is_orderly(sheet: Statement) -> Bool {
  (every i in 1..sheet.charges.size {
    sheet.charges[i - 1].cost.date <= sheet.charges[i].cost.date
  })
    and (every charge in sheet.charges { base.follows_treatment(charge) })
    and statement.are_lines_of(sheet.lines, sheet.charges)
}

pub spec fn is_modest(sheet: Statement) -> Bool {
  sheet.billing.ceiling <= safe_amount
    and statement.gross_of(sheet.charges) <= safe_amount.units
    and every charge in sheet.charges { charge.cost.rate.percent <= bounds.safe_percent }
}

spec fn is_total_of(total: Totals, charges: [Charge], lines: [Line]) -> Bool {
  total.direct.units == charges.sum(charge => charge.cost.amount.units)
    and total.overhead.units == overhead_on(charges, lines)
}

spec fn are_totals_of(totals: [Totals], sheet: Statement) -> Bool {
  totals.size == sheet.charges.size + 1
    and every n, total in totals { is_total_of(total, sheet.charges[..n], sheet.lines) }
}

spec fn are_small(totals: [Totals]) -> Bool {
  every total in totals {
    magnitude(total.direct) <= safe_amount.units
      and magnitude(total.overhead) <= safe_running_overhead
  }
}

spec fn is_share_of(share: Share, year: Int, sheet: Statement, starts: Month) -> Bool {
  figures = figures_in(year, sheet, starts)
  share.direct.units == figures.direct
    and share.overhead.units == figures.overhead
    and share.absorbed.units == figures.absorbed
    and share.billed.units == figures.billed
    and share.is_provisional == is_provisional_in(year, sheet.charges, starts)
    and share.has_charges == has_charge_in(year, sheet.charges, starts)
}

pub proof fn years_ascend(charges: [Charge], starts: Month) {
  require every i in 1..charges.size { charges[i - 1].cost.date <= charges[i].cost.date }
  claim every j in 0..charges.size {
    every i in 0..j {
      year_of(charges[i].cost.date, starts) <= year_of(charges[j].cost.date, starts)
    }
  }
}

pub proof fn cuts_at(year: Int, n: Int, charges: [Charge], starts: Month) {
  require 0 <= n <= charges.size
  require every i, charge in charges { (i < n) == (year_of(charge.cost.date, starts) <= year) }
  claim through(year, charges, starts) == charges[..n]
}

proof fn year_is_invoiced(year: Int, billed: [Invoice], invoices: [Invoice]) {
  require billed == invoices.filter(invoice => invoice.fiscal_year == year)
  claim billed.sum(invoice => invoice.amount.units) == invoiced_for(year, invoices)
  claim gross_of(billed) <= gross_of(invoices)
}

// A charge only changes the overhead of its own line.
proof fn one_more_charge(sheet: Statement, at: Int) {
  require is_orderly(sheet), 0 <= at < sheet.charges.size

  spec before = sheet.charges[..at]
  spec after = sheet.charges[..at + 1]
  spec rate = sheet.charges[at].cost.rate

  claim overhead_on(after, sheet.lines) - overhead_on(before, sheet.lines)
    == money.rounded_percent(rate.percent, base_at(rate, after))
      - money.rounded_percent(rate.percent, base_at(rate, before))

  if sheet.lines.find_where(line => line.rate == rate) is some(slot) {
    sum_differs_at(
      sheet.lines,
      slot,
      line => money.rounded_percent(line.rate.percent, base_at(line.rate, after)),
      line => money.rounded_percent(line.rate.percent, base_at(line.rate, before)),
    )
  }
}

proof fn step_is_small(percent: money.Percent, before: Int, step: Int) {
  require percent <= bounds.safe_percent

  spec change =
    money.rounded_percent(percent, before + step) - money.rounded_percent(percent, before)
  claim max(change, -change) <= running_multiple * max(step, -step)
}

proof fn overhead_is_small(sheet: Statement, n: Int) {
  require is_orderly(sheet), is_modest(sheet), 0 <= n <= sheet.charges.size
  claim -running_multiple * statement.gross_of(sheet.charges[..n])
    <= overhead_on(sheet.charges[..n], sheet.lines)
    <= running_multiple * statement.gross_of(sheet.charges[..n])
  decreases n

  if n > 0 {
    spec charge = sheet.charges[n - 1]
    overhead_is_small(sheet, n - 1)
    one_more_charge(sheet, n - 1)
    step_is_small(
      charge.cost.rate.percent,
      base_at(charge.cost.rate, sheet.charges[..n - 1]),
      charge.chargeable.units,
    )
  }
}

proof fn stays_small(sheet: Statement, n: Int) {
  require is_orderly(sheet), 0 <= n <= sheet.charges.size

  spec done = sheet.charges[..n]
  spec most = safe_amount.units

  claim if is_modest(sheet) {
    -most <= done.sum(charge => charge.cost.amount.units) <= most
      and -safe_running_overhead <= overhead_on(done, sheet.lines) <= safe_running_overhead
      and every rate: Applied { -most <= base_at(rate, done) <= most }
  }

  if is_modest(sheet) {
    overhead_is_small(sheet, n)
    spec gross = statement.gross_of(done)
    prove gross <= most
    prove -gross <= done.sum(charge => charge.cost.amount.units) <= gross
    prove every rate: Applied { -gross <= base_at(rate, done) <= gross }
  }
}
