// The figures through a year depend only on the expenses that count through that year.

part of overhead

proof fn cut_follows_rules(year: Int, charges: [Charge], first_portion: Limit, starts: Month) {
  require base.follows_rules(charges, first_portion)
  claim base.follows_rules(account.through(year, charges, starts), first_portion)

  spec n =
    charges.find_where(charge => account.year_of(charge.cost.date, starts) > year) else charges.size
  account.years_ascend(charges, starts)
  account.cuts_at(year, n, charges, starts)
}

spec fn priced(rate: Applied, charges: [Charge]) -> Int {
  money.rounded_percent(rate.percent, base_at(rate, charges))
}

proof fn rate_is_priced_once(rate: Applied, some_charges: [Charge], sheet: Statement) {
  require statement.are_lines_of(sheet.lines, sheet.charges)
  require every charge in some_charges { sheet.charges.has(charge) }
  claim sheet.lines.sum(line => if line.rate == rate { priced(line.rate, some_charges) } else { 0 })
    == priced(rate, some_charges)

  if sheet.lines.find_where(line => line.rate == rate) is none {
    prove every charge in some_charges { charge.cost.rate != rate }
  }
}

proof fn parts_figure_alike(
  x: [Charge],
  y: [Charge],
  a: Statement,
  b: Statement,
  first_portion: Limit,
  rate_on: fn(Date) -> Applied?,
) {
  require statement.are_lines_of(a.lines, a.charges), statement.are_lines_of(b.lines, b.charges)
  require a.billing.ceiling == b.billing.ceiling
  require every charge in x {
    a.charges.has(charge) and rate_on(charge.cost.date) == charge.cost.rate
  }

  require every charge in y {
    b.charges.has(charge) and rate_on(charge.cost.date) == charge.cost.rate
  }

  require base.follows_rules(x, first_portion),
    base.follows_rules(y, first_portion),
    spend_alike(x, y)
  claim account.figures_for(x, a) == account.figures_for(y, b)

  prove x.sum(charge => charge.cost.amount.units) == y.sum(charge => charge.cost.amount.units) by {
    totals_agree(x, y, charge => slot_of(charge), charge => charge.cost.amount.units, _ => true)
  }

  prove every slot: Slot { base_in(slot, x) == base_in(slot, y) } by {
    slot_bases_agree(slot, x, y, first_portion)
  }

  prove every rate: Applied { base_at(rate, x) == base_at(rate, y) } by {
    totals_agree(
      x,
      y,
      charge => slot_of(charge),
      charge => charge.chargeable.units,
      slot => rate_on(slot.date) == rate,
    )
  }

  prove every rate: Applied {
    a.lines.sum(line => if line.rate == rate { priced(line.rate, x) } else { 0 })
      == b.lines.sum(line => if line.rate == rate { priced(line.rate, x) } else { 0 })
  } by {
    rate_is_priced_once(rate, x, a)
    rate_is_priced_once(rate, y, b)
    sum_same(
      b.lines,
      line => if line.rate == rate { priced(line.rate, x) } else { 0 },
      line => if line.rate == rate { priced(line.rate, y) } else { 0 },
    )
  }

  prove account.overhead_on(x, a.lines) == account.overhead_on(y, b.lines) by {
    totals_agree(a.lines, b.lines, line => line.rate, line => priced(line.rate, x), _ => true)
    sum_same(b.lines, line => priced(line.rate, x), line => priced(line.rate, y))
  }
}

proof fn counts_on_same_date(expense: Expense, year: Int, a: Books, b: Books, starts: Month) {
  require books.has_valid_ids(a), books.has_valid_ids(b), refunds.are_valid(a.expenses)
  require spent_through(year, a, starts) == spent_through(year, b, starts)
  require spent_through(year, a, starts).has(expense)
  claim refunds.proper_date(expense, a.expenses) == refunds.proper_date(expense, b.expenses)

  if expense.reverses is some(id) and refunds.named(id, a.expenses) is some(reversed) {
    prove spent_through(year, a, starts).has(reversed)
    ids_are_unique(b)
  }
}

proof fn other_day_has_no_share(
  slot: Slot,
  expense: Expense,
  stage: Stage,
  award: Award,
  input: Books,
) {
  require refunds.proper_date(expense, input.expenses) != slot.date
  claim share(slot, expense, stage, award, input) == 0

  prove every change in changes_to(expense, input) {
    shift(slot, expense, change, award, input) == 0
  }
}

proof fn slot_is_early(
  slot: Slot,
  year: Int,
  stage: Stage,
  award: Award,
  input: Books,
  starts: Month,
) {
  require account.year_of(slot.date, starts) <= year
  claim input.expenses.sum(expense => share(slot, expense, stage, award, input))
    == spent_through(year, input, starts).sum(expense => share(slot, expense, stage, award, input))

  prove every expense in input.expenses {
    if refunds.proper_date(expense, input.expenses) != slot.date {
      share(slot, expense, stage, award, input) == 0
    }
  } by {
    other_day_has_no_share(slot, expense, stage, award, input)
  }
}

proof fn share_is_same(
  slot: Slot,
  expense: Expense,
  stage: Stage,
  award: Award,
  a: Books,
  b: Books,
) {
  require identical(a.rules, b.rules), changes_to(expense, a) == changes_to(expense, b)
  require refunds.proper_date(expense, a.expenses) == refunds.proper_date(expense, b.expenses)
  claim share(slot, expense, stage, award, a) == share(slot, expense, stage, award, b)

  prove every change in changes_to(expense, a) {
    shift(slot, expense, change, award, a) == shift(slot, expense, change, award, b)
  }

  prove factor(slot, expense, stage, award, a) == factor(slot, expense, stage, award, b)
}

// All that the lemmas below need of two books.
spec fn are_comparable(year: Int, award: Award, a: Books, b: Books, starts: Month) -> Bool {
  agree_through(year, a, b, starts)
    and books.has_valid_ids(a)
    and refunds.are_valid(a.expenses)
    and can_settle(award, a)
    and books.has_valid_ids(b)
    and refunds.are_valid(b.expenses)
    and can_settle(award, b)
}

proof fn early_slots_agree(
  slot: Slot,
  year: Int,
  x: [Charge],
  y: [Charge],
  stage: Stage,
  award: Award,
  a: Books,
  b: Books,
  starts: Month,
) {
  require are_comparable(year, award, a, b, starts), account.year_of(slot.date, starts) <= year
  require has_proper_costs(x, stage, award, a), has_proper_costs(y, stage, award, b)
  claim spent_in(slot, x) == spent_in(slot, y)

  // Each side's slot is the sum of its expenses' shares, and only the early expenses have any.
  shares_make_slot(slot, x, stage, award, a)
  shares_make_slot(slot, y, stage, award, b)
  slot_is_early(slot, year, stage, award, a, starts)
  slot_is_early(slot, year, stage, award, b, starts)
  prove every expense in spent_through(year, a, starts) {
    share(slot, expense, stage, award, a) == share(slot, expense, stage, award, b)
  } by {
    counts_on_same_date(expense, year, a, b, starts)
    share_is_same(slot, expense, stage, award, a, b)
  }

  sum_same(
    spent_through(year, a, starts),
    expense => share(slot, expense, stage, award, a),
    expense => share(slot, expense, stage, award, b),
  )
}

proof fn cut_keeps_slot(slot: Slot, year: Int, charges: [Charge], starts: Month) {
  claim spent_in(slot, account.through(year, charges, starts))
    == if account.year_of(slot.date, starts) <= year { spent_in(slot, charges) } else { 0 }
}

proof fn cuts_agree(
  cut: Int,
  year: Int,
  x: Statement,
  y: Statement,
  stage: Stage,
  award: Award,
  a: Books,
  b: Books,
  starts: Month,
) {
  spec early_x = account.through(cut, x.charges, starts)
  spec early_y = account.through(cut, y.charges, starts)

  require cut <= year, are_comparable(year, award, a, b, starts)
  require is_statement_for(x, stage, award, a), is_statement_for(y, stage, award, b)

  claim account.figures_for(early_x, x) == account.figures_for(early_y, y)

  spec first_portion = award.first_portion else a.rules.first_portion
  prove every slot: Slot { spent_in(slot, early_x) == spent_in(slot, early_y) } by {
    cut_keeps_slot(slot, cut, x.charges, starts)
    if account.year_of(slot.date, starts) <= cut {
      early_slots_agree(slot, year, x.charges, y.charges, stage, award, a, b, starts)
    }
  }

  cut_follows_rules(cut, x.charges, first_portion, starts)
  cut_follows_rules(cut, y.charges, first_portion, starts)
  rates_go_by_date(x.charges, stage, award, a)
  rates_go_by_date(y.charges, stage, award, b)
  parts_figure_alike(early_x, early_y, x, y, first_portion, date => rate_at(stage, date, award, a))
}

proof fn early_date_is_shared(
  date: Date,
  year: Int,
  award: Award,
  a: Books,
  b: Books,
  starts: Month,
) {
  require are_comparable(year, award, a, b, starts), account.year_of(date, starts) <= year
  require spends_on(date, award, a)
  claim spends_on(date, award, b)

  if a.expenses.first_where(
    expense => expense.award == award.id and refunds.proper_date(expense, a.expenses) == date
  ) is some(expense) {
    counts_on_same_date(expense, year, a, b, starts)
    prove b.expenses.has(expense)
  }
}

proof fn early_charges_are_shared(
  year: Int,
  x: [Charge],
  y: [Charge],
  award: Award,
  a: Books,
  b: Books,
  starts: Month,
) {
  require are_comparable(year, award, a, b, starts)
  require has_proper_costs(x, :final, award, a), has_proper_costs(y, :final, award, b)
  claim every charge in x {
    if account.year_of(charge.cost.date, starts) <= year {
      any other in y {
        other.cost.date == charge.cost.date and other.cost.rate == charge.cost.rate
      }
    }
  }

  prove every charge in x {
    if account.year_of(charge.cost.date, starts) <= year { has_date(charge.cost.date, y) }
  } by {
    // The date goes from a charge to an expense, to the other books, and back to a charge.
    dates_are_kept(charge.cost.date, x, :final, award, a)
    early_date_is_shared(charge.cost.date, year, award, a, b, starts)
    dates_are_kept(charge.cost.date, y, :final, award, b)
  }

  rates_go_by_date(y, :final, award, b)
}

// Whether two settlements give a year the same row, apart from its invoices.
spec fn match_in(year: Int, x: Settlement, y: Settlement, starts: Month) -> Bool {
  account.figures_in(year, x.final, starts) == account.figures_in(year, y.final, starts)
    and account.figures_in(year, x.provisional, starts)
      == account.figures_in(year, y.provisional, starts)
    and account.is_provisional_in(year, x.final.charges, starts)
      == account.is_provisional_in(year, y.final.charges, starts)
    and account.has_charge_in(year, x.final.charges, starts)
      == account.has_charge_in(year, y.final.charges, starts)
}

proof fn early_year_matches(
  early: Int,
  year: Int,
  x: Settlement,
  y: Settlement,
  award: Award,
  a: Books,
  b: Books,
  starts: Month,
) {
  require early <= year, are_comparable(year, award, a, b, starts)
  require settles(x, award, a), settles(y, award, b)
  claim match_in(early, x, y, starts)

  prove account.figures_in(early, x.final, starts)
      == account.figures_in(early, y.final, starts) by {
    cuts_agree(early, year, x.final, y.final, :final, award, a, b, starts)
    cuts_agree(early - 1, year, x.final, y.final, :final, award, a, b, starts)
  }

  prove account.figures_in(early, x.provisional, starts)
      == account.figures_in(early, y.provisional, starts) by {
    cuts_agree(early, year, x.provisional, y.provisional, :provisional, award, a, b, starts)
    cuts_agree(early - 1, year, x.provisional, y.provisional, :provisional, award, a, b, starts)
  }

  early_charges_are_shared(year, x.final.charges, y.final.charges, award, a, b, starts)
  early_charges_are_shared(year, y.final.charges, x.final.charges, award, b, a, starts)
}

proof fn row_is_kept(
  row: Year,
  before: Account,
  after: Account,
  x: Settlement,
  y: Settlement,
  invoices: [Invoice],
  starts: Month,
) {
  require account.is_account_of(before, x.provisional, x.final, invoices, starts)
  require account.is_account_of(after, y.provisional, y.final, invoices, starts)
  require before.years.has(row), match_in(row.year, x, y, starts)
  claim after.years.has(row)

  prove after.years.map(each => each.year).has(row.year)
}

proof fn rows_are_kept(
  year: Int,
  x: Settlement,
  y: Settlement,
  award: Award,
  a: Books,
  b: Books,
  starts: Month,
) {
  require are_comparable(year, award, a, b, starts), a.invoices == b.invoices
  require settles(x, award, a), settles(y, award, b)
  claim keeps_rows(year, x, y)

  if x.account is some(before) and y.account is some(after) {
    prove every row in before.years {
      if row.year <= year { after.years.has(row) }
    } by {
      early_year_matches(row.year, year, x, y, award, a, b, starts)
      row_is_kept(row, before, after, x, y, invoices_of(award, a), starts)
    }
  }
}

proof fn earlier_rows_agree(
  year: Int,
  x: [Settlement],
  y: [Settlement],
  a: Books,
  b: Books,
  starts: Month,
) {
  require agree_through(year, a, b, starts), a.invoices == b.invoices, are_valid(a), are_valid(b)
  require x.size == a.awards.size, y.size == x.size
  require every i, award in a.awards { settles(x[i], award, a) and settles(y[i], award, b) }

  claim every i, award in a.awards {
    keeps_rows(year, x[i], y[i]) and keeps_rows(year, y[i], x[i])
  } by {
    rows_are_kept(year, x[i], y[i], award, a, b, starts)
    rows_are_kept(year, y[i], x[i], award, b, a, starts)
  }
}
