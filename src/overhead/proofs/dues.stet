// Invoices don't change what's billable for a year, so invoicing its due leaves nothing.

part of overhead

proof fn empty_year_bills_nothing(year: Int, sheet: Statement, starts: Month) {
  require not account.has_charge_in(year, sheet.charges, starts)
  claim account.figures_in(year, sheet, starts).billed == 0

  prove account.through(year, sheet.charges, starts)
    == account.through(year - 1, sheet.charges, starts)
}

// This holds even of a year that has no row.
proof fn due_is_the_rest(
  year: Int,
  found: Account,
  settlement: Settlement,
  invoices: [Invoice],
  starts: Month,
) {
  require account.is_account_of(found, settlement.provisional, settlement.final, invoices, starts)
  claim found.years.sum(row => if row.year == year { row.due.units } else { 0 })
    == account.figures_in(year, settlement.final, starts).billed
      - account.invoiced_for(year, invoices)

  if found.years.find_where(row => row.year == year) is none {
    prove not found.years.map(row => row.year).has(year)
    empty_year_bills_nothing(year, settlement.final, starts)
  }
}

proof fn account_is_cleared(
  found: Account,
  before: Settlement,
  after: Settlement,
  award: Award,
  input: Books,
  billed: Books,
) {
  require identical(billed, Books { ..input, invoices: billed.invoices })
  require are_valid(input), are_valid(billed), can_settle(award, input), can_settle(award, billed)
  require settles(before, award, input), settles(after, award, billed), before.account == found
  require has_dues_entered(found, invoices_of(award, input), invoices_of(award, billed))
  claim is_cleared(after, award, billed)

  if input.rules.fiscal_year_starts is some(starts) and after.account is some(cleared) {
    prove every row in cleared.years { row.due == 0 } by {
      early_year_matches(row.year, row.year, before, after, award, input, billed, starts)
      due_is_the_rest(row.year, found, before, invoices_of(award, input), starts)
    }

    years_are_complete(after, award, billed)
  }
}

proof fn accounts_are_cleared(
  before: [Settlement],
  after: [Settlement],
  input: Books,
  billed: Books,
) {
  require identical(billed, Books { ..input, invoices: billed.invoices }),
    are_valid(input),
    are_valid(billed)
  require before.size == input.awards.size, after.size == before.size
  require every i, award in input.awards {
    settles(before[i], award, input) and settles(after[i], award, billed)
  }

  claim every i, award in input.awards {
    if before[i].account is some(found)
        and has_dues_entered(found, invoices_of(award, input), invoices_of(award, billed)) {
      is_cleared(after[i], award, billed)
    }
  } by {
    if before[i].account is some(found) {
      account_is_cleared(found, before[i], after[i], award, input, billed)
    }
  }
}
