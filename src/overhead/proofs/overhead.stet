part of overhead

spec fn is_schedule_of(schedule: Schedule, input: Books) -> Bool {
  schedule.listed_provisional == input.provisional_rates
    and schedule.listed_final == input.final_rates
}

spec fn are_grouped_by_award(
  booked: Map<Name, List<Expense>>,
  invoices: Map<Name, List<Invoice>>,
  input: Books,
) -> Bool {
  (every id: Name {
    (booked.get(id) else []) == input.expenses.filter(expense => expense.award == id)
  })
    and every id: Name {
      (invoices.get(id) else []) == (input.invoices else []).filter(invoice => invoice.award == id)
    }
}

spec fn is_refunded_of(refunded: Refunded, input: Books) -> Bool {
  books.has_valid_ids(input)
    and refunds.are_valid(input.expenses)
    and refunds.is_index_of(refunded, input.expenses, input.expenses)
}

spec fn are_changes_of(changes: Changes, input: Books) -> Bool {
  (every id: Name { (changes.all.get(id) else []) == changes_naming(id, input) })
    and every expense in input.expenses { changes.to(expense) == changes_to(expense, input) }
}

proof fn periods_are_whole(sheet: Statement, stage: Stage, award: Award, input: Books) {
  require has_proper_costs(sheet.charges, stage, award, input)
  require statement.are_lines_of(sheet.lines, sheet.charges)
  claim rounds_whole_periods(sheet)
  claim every line in sheet.lines { rate_at(stage, line.from, award, input) == line.rate }
}

proof fn costs_are_modest(
  costs: [Cost],
  expenses: [Expense],
  stage: Stage,
  award: Award,
  input: Books,
) {
  require costs.map(cost => some(cost))
    == expenses.map(expense => proper_cost(expense, stage, award, input))
  claim if is_modest(award, input) and books.gross_of(expenses) <= bounds.safe_amount.units {
    statement.are_modest(costs)
  }

  prove every i, cost in costs { proper_cost(expenses[i], stage, award, input) == cost }
}

proof fn charges_are_modest(sheet: Statement, costs: [Cost]) {
  require is_permutation(sheet.charges.map(charge => charge.cost), costs)
  claim if statement.are_modest(costs) and sheet.billing.ceiling <= bounds.safe_amount {
    account.is_modest(sheet)
  }

  permutation_sum(
    sheet.charges.map(charge => charge.cost),
    costs,
    cost => money.magnitude(cost.amount),
  )
}

spec fn amount_under(treatment: Treatment, found: Cost?) -> Int {
  if found is some(cost) and cost.treatment == treatment { cost.amount.units } else { 0 }
}

// The charges with one treatment add up to the same as the expenses that they come from.
proof fn charges_match_expenses(
  charges: [Charge],
  subcontract: Text?,
  stage: Stage,
  award: Award,
  input: Books,
) {
  spec treatment = if subcontract is some(name) {
    Treatment.subcontract(name)
  } else {
    Treatment.charged
  }

  spec expenses = expenses_at(stage, award, input)

  require has_proper_costs(charges, stage, award, input)

  claim charges.sum(charge => amount_under(treatment, charge.cost))
    == eligible(expenses, subcontract, input.rules)

  spec costs = charges.map(charge => some(charge.cost))
  spec proper = expenses.map(expense => proper_cost(expense, stage, award, input))
  permutation_sum(costs, proper, found => amount_under(treatment, found))
  permutation_all(proper, costs, found => found is not none)
  prove every i, expense in expenses {
    proper[i] is not none and proper_cost(expense, stage, award, input) is not none
  }
}

proof fn base_is_fair(sheet: Statement, stage: Stage, award: Award, input: Books) {
  spec charges = sheet.charges
  spec first_portion = award.first_portion else input.rules.first_portion

  require has_proper_costs(charges, stage, award, input), base.follows_rules(charges, first_portion)

  claim has_fair_base(sheet, stage, award, input)

  prove base.uses_portions_once(charges[..charges.size], first_portion)
  prove every name: Text {
    base.paid_to(charges, name) == eligible(expenses_at(stage, award, input), name, input.rules)
  } by {
    charges_match_expenses(charges, name, stage, award, input)
  }

  charges_match_expenses(charges, none, stage, award, input)
}

proof fn ids_are_unique(input: Books) {
  require books.has_valid_ids(input)
  claim every a in input.expenses {
    every b in input.expenses {
      if a.id == b.id { a == b }
    }
  }
}

// Whether a charge comes from one of an expense's parts.
spec fn comes_from(
  charge: Charge,
  expense: Expense,
  stage: Stage,
  award: Award,
  input: Books,
) -> Bool {
  any part in parts_at(stage, expense, input) {
    proper_cost(part, stage, award, input) == charge.cost
  }
}

spec fn parts_at(stage: Stage, expense: Expense, input: Books) -> List<Expense> {
  if stage == :final { reclassify.parts_of(expense, changes_to(expense, input)) } else { [expense] }
}

proof fn charges_have_sources(charges: [Charge], stage: Stage, award: Award, input: Books) {
  require has_proper_costs(charges, stage, award, input)
  claim every charge in charges {
    any expense in expenses_at(:provisional, award, input) {
      comes_from(charge, expense, stage, award, input)
    }
  }

  spec costs = charges.map(charge => some(charge.cost))
  spec parts = expenses_at(stage, award, input)
  spec proper = parts.map(expense => proper_cost(expense, stage, award, input))
  permutation_has_same_items(costs, proper)
  prove every i, charge in charges {
    proper.has(costs[i])
      and any part in parts { proper_cost(part, stage, award, input) == charge.cost }
  }

  prove every part in parts {
    any expense in expenses_at(:provisional, award, input) {
      parts_at(stage, expense, input).has(part)
    }
  }
}

proof fn charge_is_kept(
  charge: Charge,
  expense: Expense,
  stage: Stage,
  award: Award,
  input: Books,
) {
  require comes_from(charge, expense, stage, award, input), base.follows_treatment(charge)
  require every change in changes_to(expense, input) {
    reclassify.is_well_filed(change, expense, award, input.rules)
  }

  claim charge.cost.expense == expense.id
  claim if expense.subcontract is some(name) {
    charge.chargeable == 0
      or charge.cost.treatment == :subcontract(name)
      or (stage == :final
        and any change in input.reclassifications { sends_out(change, expense, charge.cost) })
  }
}

proof fn subcontracts_are_kept(sheet: Statement, stage: Stage, award: Award, input: Books) {
  spec changes = if stage == :final { input.reclassifications } else { [] }

  require books.has_valid_ids(input), can_settle(award, input)
  require is_statement_for(sheet, stage, award, input)

  claim keeps_subcontracts(sheet, input.expenses, changes)

  ids_are_unique(input)
  charges_have_sources(sheet.charges, stage, award, input)
  prove every charge in sheet.charges {
    every expense in input.expenses {
      if expense.id == charge.cost.expense and expense.subcontract is some(name) {
        charge.chargeable == 0
          or charge.cost.treatment == :subcontract(name)
          or any change in changes { sends_out(change, expense, charge.cost) }
      }
    }
  } by {
    if expenses_at(:provisional, award, input)
          .first_where(source => comes_from(charge, source, stage, award, input))
        is some(source) {
      charge_is_kept(charge, source, stage, award, input)
    }
  }
}

proof fn parts_are_indexed(stage: Stage, award: Award, refunded: Refunded, input: Books) {
  require is_refunded_of(refunded, input)
  claim every part in expenses_at(stage, award, input) {
    if part.reverses is some(id) { refunded.has(id) }
  }

  prove every expense in input.expenses {
    if expense.reverses is some(id) { refunds.is_named(id, input.expenses) and refunded.has(id) }
  }

  prove every part in expenses_at(stage, award, input) {
    any expense in input.expenses { part.reverses == expense.reverses }
  }
}

proof fn check_agrees(
  expense: Expense,
  award: Award,
  changes: Changes,
  refunded: Refunded,
  input: Books,
) {
  require are_changes_of(changes, input),
    is_refunded_of(refunded, input),
    input.expenses.has(expense)
  claim can_reclassify(expense, award, input)
    == (reclassify.can_split(expense, changes.to(expense))
      and reclassify.passes(expense, changes, refunded, award, input.rules))

  ids_are_unique(input)
  prove refunds.named(expense.id, input.expenses) == expense
}

proof fn checks_agree(award: Award, changes: Changes, refunded: Refunded, input: Books) {
  require are_changes_of(changes, input), is_refunded_of(refunded, input)
  claim every expense in expenses_at(:provisional, award, input) {
    can_reclassify(expense, award, input)
      == (reclassify.can_split(expense, changes.to(expense))
        and reclassify.passes(expense, changes, refunded, award, input.rules))
  } by {
    check_agrees(expense, award, changes, refunded, input)
  }
}

// The days ahead are those from the last charge on, and at least one of them has a rate.
proof fn days_ahead_start_at(since: Date, charges: [Charge], award: Award, input: Books) {
  require has_proper_costs(charges, :final, award, input)
  require every i in 1..charges.size { charges[i - 1].cost.date <= charges[i].cost.date }
  require since == (charges.last()?.cost.date else outlook.first_day)
  require rates.are_valid(input.provisional_rates, input.final_rates)
  require if award.rate is :activity(activity) {
    rates.has_activity(input.provisional_rates, activity)
  }

  claim every day: Date { is_ahead(day, award, input) == (since <= day) }
  claim any day: Date {
    since <= day and rate_at(:final, day, award, input) is not none
  }

  prove every expense in input.expenses {
    if expense.award == award.id { refunds.proper_date(expense, input.expenses) <= since }
  } by {
    dates_are_kept(refunds.proper_date(expense, input.expenses), charges, :final, award, input)
  }

  if charges.size > 0 {
    dates_are_kept(since, charges, :final, award, input)
    rates_go_by_date(charges, :final, award, input)
  }
}
