// An account's years leave nothing out, so they add up to its award's figures.

part of overhead

proof fn earlier_cut_wins<T: Exact>(items: [T], year_of: fn(T) -> Int, year: Int, later: Int) {
  require year <= later
  claim items.filter(item => year_of(item) <= later).filter(item => year_of(item) <= year)
    == items.filter(item => year_of(item) <= year)
}

// If each row is a figure through its year less that through the year before, the rows' sum
// telescopes to the figure for all of the items.
proof fn rows_telescope<T: Exact>(
  rows: [Year],
  value: fn(Year) -> Int,
  items: [T],
  year_of: fn(T) -> Int,
  figure: fn([T]) -> Int,
) {
  require is_by_year(rows, row => row.year)
  require every item in items {
    any row in rows { row.year == year_of(item) }
  }

  require every row in rows {
    value(row)
      == figure(items.filter(item => year_of(item) <= row.year))
        - figure(items.filter(item => year_of(item) <= row.year - 1))
  }

  claim rows.sum(value) == figure(items) - figure([])
  decreases rows.size

  if rows.last() is some(last) {
    spec earlier = items.filter(item => year_of(item) <= last.year - 1)
    spec rest = rows[..rows.size - 1]
    prove items.filter(item => year_of(item) <= last.year) == items
    prove every row in rest {
      earlier.filter(item => year_of(item) <= row.year)
          == items.filter(item => year_of(item) <= row.year)
        and earlier.filter(item => year_of(item) <= row.year - 1)
          == items.filter(item => year_of(item) <= row.year - 1)
    } by {
      earlier_cut_wins(items, year_of, row.year, last.year - 1)
      earlier_cut_wins(items, year_of, row.year - 1, last.year - 1)
    }

    rows_telescope(rest, value, earlier, year_of, figure)
  } else {
    prove items == []
  }
}

proof fn rounding_is_unique(overhead: Money, percent: Percent, amount: Money) {
  require money.is_percent_of(overhead, percent, amount)
  claim overhead.units == money.rounded_percent(percent, amount.units)
}

// A statement's own figures are those for all of its charges, and no charges come to nothing.
proof fn ends_are_known(sheet: Statement, ceiling: Limit, first_portion: Limit) {
  require statement.is_sound(sheet, ceiling, first_portion)

  spec all = account.figures_for(sheet.charges, sheet)
  spec bill = sheet.billing

  claim all.direct == bill.direct.units
    and all.overhead == bill.overhead.units
    and all.billed == bill.billed.units
  claim all.absorbed == bill.absorbed_overhead.units + bill.absorbed_direct.units
  claim account.figures_for([], sheet)
    == account.Figures { direct: 0, overhead: 0, absorbed: 0, billed: 0 }

  prove every line in sheet.lines {
    line.overhead.units
      == money.rounded_percent(line.rate.percent, base_at(line.rate, sheet.charges))
  } by {
    rounding_is_unique(line.overhead, line.rate.percent, line.base)
  }

  prove account.overhead_on(sheet.charges, sheet.lines) == bill.overhead.units
  prove every line in sheet.lines {
    money.rounded_percent(line.rate.percent, base_at(line.rate, [])) == 0
  }

  prove account.overhead_on([], sheet.lines) == 0
}

spec fn covers(rows: [Year], charges: [Charge], starts: Month) -> Bool {
  is_by_year(rows, row => row.year) and every charge in charges {
    any row in rows { row.year == account.year_of(charge.cost.date, starts) }
  }
}

proof fn figures_add_up(
  rows: [Year],
  sheet: Statement,
  ceiling: Limit,
  first_portion: Limit,
  starts: Month,
) {
  require statement.is_sound(sheet, ceiling, first_portion), covers(rows, sheet.charges, starts)

  spec bill = sheet.billing

  claim rows.sum(row => account.figures_in(row.year, sheet, starts).direct) == bill.direct.units
  claim rows.sum(row => account.figures_in(row.year, sheet, starts).overhead) == bill.overhead.units
  claim rows.sum(row => account.figures_in(row.year, sheet, starts).billed) == bill.billed.units

  ends_are_known(sheet, ceiling, first_portion)
  rows_telescope(
    rows,
    row => account.figures_in(row.year, sheet, starts).direct,
    sheet.charges,
    charge => account.year_of(charge.cost.date, starts),
    charges => account.figures_for(charges, sheet).direct,
  )
  rows_telescope(
    rows,
    row => account.figures_in(row.year, sheet, starts).overhead,
    sheet.charges,
    charge => account.year_of(charge.cost.date, starts),
    charges => account.figures_for(charges, sheet).overhead,
  )
  rows_telescope(
    rows,
    row => account.figures_in(row.year, sheet, starts).billed,
    sheet.charges,
    charge => account.year_of(charge.cost.date, starts),
    charges => account.figures_for(charges, sheet).billed,
  )
}

proof fn invoices_add_up(rows: [Year], invoices: [Invoice]) {
  require is_by_year(rows, row => row.year),
    every invoice in invoices {
      any row in rows { row.year == invoice.fiscal_year }
    }

  claim rows.sum(row => account.invoiced_for(row.year, invoices))
    == invoices.sum(invoice => invoice.amount.units)

  rows_telescope(
    rows,
    row => account.invoiced_for(row.year, invoices),
    invoices,
    invoice => invoice.fiscal_year,
    listed => listed.sum(invoice => invoice.amount.units),
  )
}

spec fn has_date(date: Date, charges: [Charge]) -> Bool {
  any charge in charges { charge.cost.date == date }
}

spec fn spends_on(date: Date, award: Award, input: Books) -> Bool {
  any expense in input.expenses {
    expense.award == award.id and refunds.proper_date(expense, input.expenses) == date
  }
}

// At either stage, the charges have just the dates that the award's expenses count on.
proof fn dates_are_kept(date: Date, charges: [Charge], stage: Stage, award: Award, input: Books) {
  require has_proper_costs(charges, stage, award, input)
  claim has_date(date, charges) == spends_on(date, award, input)

  spec costs = charges.map(charge => some(charge.cost))
  spec parts = expenses_at(stage, award, input)
  spec proper = parts.map(part => proper_cost(part, stage, award, input))
  if charges.first_where(charge => charge.cost.date == date) is some(charge) {
    charges_have_sources(charges, stage, award, input)
    if expenses_at(:provisional, award, input)
          .first_where(expense => comes_from(charge, expense, stage, award, input))
        is some(expense) {
      prove refunds.proper_date(expense, input.expenses) == date
    }

    prove spends_on(date, award, input)
  } else if input.expenses.first_where(
    expense => expense.award == award.id and refunds.proper_date(expense, input.expenses) == date
  ) is some(expense) {
    spec part = parts_at(stage, expense, input)[0]
    prove refunds.proper_date(part, input.expenses) == date
    prove expenses_at(:provisional, award, input).has(expense)
    prove parts.has(part)
    permutation_has_same_items(costs, proper)
    prove proper.has(proper_cost(part, stage, award, input))
    prove costs.has(proper_cost(part, stage, award, input))
  }
}

proof fn rows_add_up(
  found: Account,
  provisional: Statement,
  final: Statement,
  invoices: [Invoice],
  ceiling: Limit,
  first_portion: Limit,
  starts: Month,
) {
  spec rows = found.years

  require account.is_account_of(found, provisional, final, invoices, starts)
  require statement.is_sound(provisional, ceiling, first_portion),
    statement.is_sound(final, ceiling, first_portion)
  require every charge in provisional.charges { has_date(charge.cost.date, final.charges) }

  claim rows.sum(row => row.direct.units) == final.billing.direct.units
  claim rows.sum(row => row.overhead.units) == final.billing.overhead.units
  claim rows.sum(row => row.billable.units) == final.billing.billed.units
  claim rows.sum(row => row.absorbed.units)
    == final.billing.absorbed_overhead.units + final.billing.absorbed_direct.units
  claim rows.sum(row => row.adjustment.units)
    == final.billing.billed.units - provisional.billing.billed.units
  claim rows.sum(row => row.invoiced.units) == found.invoiced.units
  claim rows.sum(row => row.due.units) == found.due.units

  figures_add_up(rows, final, ceiling, first_portion, starts)
  figures_add_up(rows, provisional, ceiling, first_portion, starts)
  invoices_add_up(rows, invoices)
  prove every row in rows {
    row.absorbed.units == row.direct.units + row.overhead.units - row.billable.units
  }
}

proof fn years_are_complete(settlement: Settlement, award: Award, input: Books) {
  require settles(settlement, award, input)
  claim years_add_up(settlement)

  if settlement.account is some(found) and input.rules.fiscal_year_starts is some(starts) {
    prove every charge in settlement.provisional.charges {
      has_date(charge.cost.date, settlement.final.charges)
    } by {
      // The rows go by the final charges, but both statements have their dates from the books.
      dates_are_kept(charge.cost.date, settlement.provisional.charges, :provisional, award, input)
      dates_are_kept(charge.cost.date, settlement.final.charges, :final, award, input)
    }

    rows_add_up(
      found,
      settlement.provisional,
      settlement.final,
      invoices_of(award, input),
      award.ceiling,
      award.first_portion else input.rules.first_portion,
      starts,
    )
  }
}
