part of overhead

spec fn is_schedule_of(schedule: Schedule, input: Books) -> Bool {
  schedule.listed_provisional == input.provisional_rates
    and schedule.listed_final == input.final_rates
}

proof fn periods_are_whole(sheet: Statement, stage: Stage, award: Award, input: Books) {
  require has_proper_costs(sheet.charges, stage, award, input)
  require statement.are_lines_of(sheet.lines, sheet.charges)
  claim rounds_whole_periods(sheet)
  claim every line in sheet.lines { rate_at(stage, line.from, award, input) == line.rate }
}

spec fn amount_under(treatment: Treatment, found: Cost?) -> Int {
  if found is some(cost) and cost.treatment == treatment { cost.amount.units } else { 0 }
}

// The charges with one treatment add up to the same as the expenses that they come from.
proof fn charges_match_expenses(
  charges: [Charge],
  subcontract: Text?,
  stage: Stage,
  award: Award,
  input: Books,
) {
  spec treatment = if subcontract is some(name) {
    Treatment.subcontract(name)
  } else {
    Treatment.charged
  }

  spec expenses = expenses_at(stage, award, input)

  require has_proper_costs(charges, stage, award, input)

  claim charges.sum(charge => amount_under(treatment, charge.cost))
    == eligible(expenses, subcontract, input.rules)

  spec costs = charges.map(charge => some(charge.cost))
  spec proper = expenses.map(expense => proper_cost(expense, stage, award, input))
  permutation_sum(costs, proper, found => amount_under(treatment, found))
  permutation_all(proper, costs, found => found is not none)
  prove every i, expense in expenses {
    proper[i] is not none and proper_cost(expense, stage, award, input) is not none
  }
}

proof fn base_is_fair(sheet: Statement, stage: Stage, award: Award, input: Books) {
  spec charges = sheet.charges
  spec first_portion = award.first_portion else input.rules.first_portion

  require has_proper_costs(charges, stage, award, input), base.follows_rules(charges, first_portion)

  claim has_fair_base(sheet, stage, award, input)

  prove base.uses_portions_once(charges[..charges.size], first_portion)
  prove every name: Text {
    base.paid_to(charges, name) == eligible(expenses_at(stage, award, input), name, input.rules)
  } by {
    charges_match_expenses(charges, name, stage, award, input)
  }

  charges_match_expenses(charges, none, stage, award, input)
}
