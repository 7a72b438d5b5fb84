// The helpers that promises.stet is stated in. They're a part of what it promises, so they mustn't
// call the code that it judges either.

part of overhead

// ---- An award's expenses and their costs ----

spec fn changes_naming(id: Name, input: Books) -> List<Reclassification> {
  input.reclassifications.filter(change => change.expense == id)
}

// A refund that names an expense moves with it, unless only an amount is moved.
spec fn changes_to(expense: Expense, input: Books) -> List<Reclassification> {
  if expense.reverses is some(id) {
    input.reclassifications.filter(change => change.expense == id and change.amount is none)
  } else {
    changes_naming(expense.id, input)
  }
}

// An award's expenses as they were booked, or at the final stage as they're reclassified.
spec fn expenses_at(stage: Stage, award: Award, input: Books) -> List<Expense> {
  booked = input.expenses.filter(expense => expense.award == award.id)
  match stage {
    :provisional => booked
    :final => booked.flat_map(expense => reclassify.parts_of(expense, changes_to(expense, input)))
  }
}

spec fn rate_at(stage: Stage, date: Date, award: Award, input: Books) -> Applied? {
  rates.proper_rate(input.provisional_rates, input.final_rates, award.rate, stage, date)
}

// An expense keeps its id and amount, and bears the rate of the date that it counts on.
spec fn proper_cost(expense: Expense, stage: Stage, award: Award, input: Books) -> Cost? {
  treatment = try books.proper_treatment(expense, award, input.rules)
  date = refunds.proper_date(expense, input.expenses)
  rate = try rate_at(stage, date, award, input)
  Cost { expense: expense.id, date, amount: expense.amount, treatment, rate }
}

spec fn has_proper_cost_for_each(stage: Stage, award: Award, input: Books) -> Bool {
  every expense in expenses_at(stage, award, input) {
    proper_cost(expense, stage, award, input) is not none
  }
}

// Whether none of an award's expenses counts on a later day. With no expenses, that's every day.
spec fn is_ahead(day: Date, award: Award, input: Books) -> Bool {
  every expense in input.expenses {
    if expense.award == award.id { refunds.proper_date(expense, input.expenses) <= day }
  }
}

// ---- The base and reclassifications ----

spec fn is_excluded(expense: Expense, rules: Rules) -> Bool {
  rules.categories.get(expense.category) == :excluded
}

// What the books show as paid to one subcontract, or to none, in categories that aren't excluded.
spec fn eligible(expenses: [Expense], subcontract: Text?, rules: Rules) -> Int {
  expenses.sum(
    expense => if expense.subcontract == subcontract and not is_excluded(expense, rules) {
      expense.amount.units
    } else {
      0
    }
  )
}

// Whether a reclassification puts this cost in a subcontract by name, or says that it leaves one.
spec fn sends_out(change: Reclassification, expense: Expense, cost: Cost) -> Bool {
  (change.expense == expense.id or (change.expense == expense.reverses and change.amount is none))
    and cost.amount == (change.amount else expense.amount)
    and if change.subcontract is some(other) {
      cost.treatment == :subcontract(other)
    } else {
      change.leaves_subcontract
    }
}

spec fn can_reclassify(expense: Expense, award: Award, input: Books) -> Bool {
  changes = changes_to(expense, input)
  reclassify.can_split(expense, changes)
    and (every change in changes {
      reclassify.is_well_filed(change, expense, award, input.rules)
    })
    and (expense.reverses is none or changes_naming(expense.id, input).size == 0)
    and if refunds.is_named(expense.id, input.expenses) {
      reclassify.stated_total(changes) <= refunds.net_of(expense, input.expenses)
    }
}

// ---- Invoices, lines and advances ----

spec fn invoices_of(award: Award, input: Books) -> List<Invoice> {
  (input.invoices else []).filter(invoice => invoice.award == award.id)
}

spec fn lines_of(award: Str, lines: [Draft]) -> List<Draft> {
  lines.filter(line => line.award == award)
}

spec fn held_of(award: Str, held: [HeldBack]) -> List<HeldBack> {
  held.filter(rest => rest.award == award)
}

// Whether no award is there twice, and each one's years are in order, as `finalize` leaves them.
spec fn are_distinct_with_sorted_years(settlements: [Settlement]) -> Bool {
  (every j in 0..settlements.size {
    every i in 0..j { settlements[i].award != settlements[j].award }
  })
    and every settlement in settlements {
      if settlement.account is some(found) { is_by_year(found.years, row => row.year) }
    }
}

// Whether one of an award's expenses counts in this fiscal year or a later one. If none does, it's
// an advance year.
spec fn has_reached(year: Int, award: Award, input: Books) -> Bool {
  starts = input.rules.fiscal_year_starts else return false
  any expense in input.expenses {
    expense.award == award.id
      and account.year_of(refunds.proper_date(expense, input.expenses), starts) >= year
  }
}

// ---- How two sets of books compare ----

// Whether `netted` is the same books, with each expense and its refunds as one expense of their
// sum.
spec fn is_netted(netted: Books, input: Books) -> Bool {
  originals = input.expenses.filter(expense => expense.reverses is none)
  identical(netted, Books { ..input, expenses: netted.expenses })
    and netted.expenses.size == originals.size
    and every i, expense in originals {
      refunds.is_net(netted.expenses[i], expense, input.expenses)
    }
}

spec fn spent_through(year: Int, input: Books, starts: Month) -> List<Expense> {
  input.expenses.filter(
    expense => account.year_of(refunds.proper_date(expense, input.expenses), starts) <= year
  )
}

// Whether two books have the same terms, and the same expenses that count through a year, with the
// same reclassifications. Their later spending and their invoices may differ.
spec fn agree_through(year: Int, a: Books, b: Books, starts: Month) -> Bool {
  a.rules.fiscal_year_starts == starts
    and identical(b, Books {
      ..a,
      expenses: b.expenses,
      reclassifications: b.reclassifications,
      invoices: b.invoices,
    })
    and spent_through(year, a, starts) == spent_through(year, b, starts)
    and every expense in spent_through(year, a, starts) {
      changes_to(expense, a) == changes_to(expense, b)
    }
}

// Whether each year's invoices in `after` come to those in `before`, plus that year's due. So they
// can be in any order, and a due of 0.00 needs no invoice.
spec fn has_dues_entered(found: Account, before: [Invoice], after: [Invoice]) -> Bool {
  every year: Int {
    account.invoiced_for(year, after)
      == account.invoiced_for(year, before)
        + found.years.sum(row => if row.year == year { row.due.units } else { 0 })
  }
}

// Whether each award's invoices for each year in `billed` come to those in `input`, plus its line.
// So they can have any ids, and be in any order.
spec fn has_lines_entered(lines: [Draft], input: Books, billed: Books) -> Bool {
  every award in input.awards {
    every year: Int {
      account.invoiced_for(year, invoices_of(award, billed))
        == account.invoiced_for(year, invoices_of(award, input))
          + drafts.sent_for(year, lines_of(award.id, lines))
    }
  }
}
