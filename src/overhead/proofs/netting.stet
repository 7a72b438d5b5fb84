// Adding refunds into their expenses changes nothing that was spent on any day under any treatment.

part of overhead

// This is 1 if an expense, or a part of one, falls in the slot, and otherwise 0.
spec fn hits(slot: Slot, part: Expense, award: Award, input: Books) -> Int {
  if refunds.proper_date(part, input.expenses) == slot.date
      and books.proper_treatment(part, award, input.rules) == slot.treatment {
    1
  } else {
    0
  }
}

spec fn put_in(slot: Slot, part: Expense, award: Award, input: Books) -> Int {
  if hits(slot, part, award, input) == 1 { part.amount.units } else { 0 }
}

// This is 1 if a reclassification moves its part into the slot, and -1 if it moves it out.
spec fn shift(
  slot: Slot,
  expense: Expense,
  change: Reclassification,
  award: Award,
  input: Books,
) -> Int {
  hits(slot, reclassify.moved_part(expense, change), award, input)
    - hits(slot, expense, award, input)
}

spec fn whole_shift(
  slot: Slot,
  expense: Expense,
  changes: [Reclassification],
  award: Award,
  input: Books,
) -> Int {
  changes.sum(change => if change.amount is none {
    shift(slot, expense, change, award, input)
  } else {
    0
  })
}

spec fn stated_shift(
  slot: Slot,
  expense: Expense,
  changes: [Reclassification],
  award: Award,
  input: Books,
) -> Int {
  changes.sum(change => if change.amount is some(amount) {
    amount.units * shift(slot, expense, change, award, input)
  } else {
    0
  })
}

proof fn moves_are_linear(
  slot: Slot,
  expense: Expense,
  changes: [Reclassification],
  award: Award,
  input: Books,
) {
  spec moved = changes.map(change => reclassify.moved_part(expense, change))

  claim moved.sum(part => put_in(slot, part, award, input))
      - (if hits(slot, expense, award, input) == 1 { total_of(moved) } else { 0 })
    == expense.amount.units * whole_shift(slot, expense, changes, award, input)
      + stated_shift(slot, expense, changes, award, input)

  if changes.size > 0 {
    moves_are_linear(slot, expense, changes[..changes.size - 1], award, input)
  }
}

// What an expense puts in a slot is `factor` times its amount, plus `offset`. Neither of those
// depends on its amount, and a refund has its expense's factor and no offset.
spec fn factor(slot: Slot, expense: Expense, stage: Stage, award: Award, input: Books) -> Int {
  if expense.award != award.id { return 0 }

  hits(slot, expense, award, input)
    + if stage == :final {
      whole_shift(slot, expense, changes_to(expense, input), award, input)
    } else {
      0
    }
}

spec fn offset(slot: Slot, expense: Expense, stage: Stage, award: Award, input: Books) -> Int {
  if expense.award == award.id and stage == :final {
    stated_shift(slot, expense, changes_to(expense, input), award, input)
  } else {
    0
  }
}

spec fn share(slot: Slot, expense: Expense, stage: Stage, award: Award, input: Books) -> Int {
  opaque
  expense.amount.units * factor(slot, expense, stage, award, input)
    + offset(slot, expense, stage, award, input)
}

proof fn parts_make_share(slot: Slot, expense: Expense, stage: Stage, award: Award, input: Books) {
  require expense.award == award.id, reclassify.can_split(expense, changes_to(expense, input))
  claim parts_at(stage, expense, input).sum(part => put_in(slot, part, award, input))
    == share(slot, expense, stage, award, input)

  moves_are_linear(slot, expense, changes_to(expense, input), award, input)
}

spec fn amount_in(slot: Slot, found: Cost?) -> Int {
  if found is some(cost) and cost.date == slot.date {
    amount_under(slot.treatment, found)
  } else {
    0
  }
}

proof fn charges_match_parts(
  slot: Slot,
  charges: [Charge],
  stage: Stage,
  award: Award,
  input: Books,
) {
  spec parts = expenses_at(stage, award, input)

  require has_proper_costs(charges, stage, award, input),
    has_proper_cost_for_each(stage, award, input)

  claim spent_in(slot, charges) == parts.sum(part => put_in(slot, part, award, input))

  spec costs = charges.map(charge => some(charge.cost))
  prove spent_in(slot, charges) == costs.sum(found => amount_in(slot, found))
  prove every part in parts {
    amount_in(slot, proper_cost(part, stage, award, input)) == put_in(slot, part, award, input)
  }
}

proof fn parts_add_up(slot: Slot, booked: [Expense], stage: Stage, award: Award, input: Books) {
  claim booked
      .flat_map(expense => parts_at(stage, expense, input))
      .sum(part => put_in(slot, part, award, input))
    == booked.sum(
      expense => parts_at(stage, expense, input).sum(part => put_in(slot, part, award, input))
    )
}

proof fn shares_make_slot(slot: Slot, charges: [Charge], stage: Stage, award: Award, input: Books) {
  require has_proper_costs(charges, stage, award, input), can_settle(award, input)
  claim spent_in(slot, charges)
    == input.expenses.sum(expense => share(slot, expense, stage, award, input))

  spec booked = expenses_at(:provisional, award, input)
  charges_match_parts(slot, charges, stage, award, input)
  parts_add_up(slot, booked, stage, award, input)
  prove expenses_at(stage, award, input)
      == booked.flat_map(expense => parts_at(stage, expense, input)) by {
    cases stage
  }

  prove every expense in booked {
    parts_at(stage, expense, input).sum(part => put_in(slot, part, award, input))
      == share(slot, expense, stage, award, input)
  } by {
    parts_make_share(slot, expense, stage, award, input)
  }

  prove every expense in input.expenses {
    if expense.award != award.id { share(slot, expense, stage, award, input) == 0 }
  }

  filter_sum(
    input.expenses,
    expense => expense.award == award.id,
    expense => share(slot, expense, stage, award, input),
  )
}

proof fn refund_follows(
  slot: Slot,
  refund: Expense,
  expense: Expense,
  stage: Stage,
  award: Award,
  input: Books,
) {
  require refund.reverses == expense.id, expense.reverses is none
  require refunds.named(expense.id, input.expenses) == expense, refunds.can_reverse(refund, expense)
  claim share(slot, refund, stage, award, input)
    == factor(slot, expense, stage, award, input) * refund.amount.units

  prove every change in input.reclassifications {
    shift(slot, refund, change, award, input) == shift(slot, expense, change, award, input)
  }

  prove whole_shift(slot, refund, changes_to(refund, input), award, input)
    == whole_shift(slot, expense, changes_to(expense, input), award, input)
  prove stated_shift(slot, refund, changes_to(refund, input), award, input) == 0
}

spec fn refunds_share(
  slot: Slot,
  expense: Expense,
  stage: Stage,
  award: Award,
  input: Books,
) -> Int {
  input.expenses.sum(refund => if refund.reverses == expense.id {
    share(slot, refund, stage, award, input)
  } else {
    0
  })
}

proof fn net_has_both_shares(
  slot: Slot,
  net: Expense,
  expense: Expense,
  stage: Stage,
  award: Award,
  input: Books,
  netted: Books,
) {
  require books.has_valid_ids(input), refunds.are_valid(input.expenses), input.expenses.has(expense)
  require expense.reverses is none, refunds.is_net(net, expense, input.expenses)
  require identical(netted, Books { ..input, expenses: netted.expenses })
  claim share(slot, net, stage, award, netted)
    == share(slot, expense, stage, award, input) + refunds_share(slot, expense, stage, award, input)

  ids_are_unique(input)
  prove refunds.named(expense.id, input.expenses) == expense
  spec times = factor(slot, expense, stage, award, input)
  prove every refund in input.expenses {
    if refund.reverses == expense.id {
      share(slot, refund, stage, award, input) == times * refund.amount.units
    }
  } by {
    refund_follows(slot, refund, expense, stage, award, input)
  }

  sum_scaled(
    input.expenses,
    times,
    refund => if refund.reverses == expense.id { refund.amount.units } else { 0 },
    refund => if refund.reverses == expense.id {
      share(slot, refund, stage, award, input)
    } else {
      0
    },
  )
  prove every change in changes_to(expense, input) {
    shift(slot, net, change, award, netted) == shift(slot, expense, change, award, input)
  }

  prove factor(slot, net, stage, award, netted) == times
  prove offset(slot, net, stage, award, netted) == offset(slot, expense, stage, award, input)
}

// A refund is counted under just one expense, and nothing else is counted under any.
proof fn counted_once(refund: Expense, value: Int, input: Books) {
  require books.has_valid_ids(input), refunds.are_valid(input.expenses), input.expenses.has(refund)
  claim input.expenses.sum(
    expense => if expense.reverses is none and refund.reverses == expense.id { value } else { 0 }
  ) == if refund.reverses is none { 0 } else { value }

  if refund.reverses is some(id)
      and input.expenses.find_where(expense => expense.id == id) is some(at) {
    spec ids = input.expenses.map(expense => expense.id)
    prove every i, expense in input.expenses { i == at or (ids[i] != ids[at] and expense.id != id) }
    prove refunds.named(id, input.expenses) == input.expenses[at]
    prove input.expenses[at].amount >= 0
  }
}

proof fn shares_agree(slot: Slot, stage: Stage, award: Award, input: Books, netted: Books) {
  require books.has_valid_ids(input), refunds.are_valid(input.expenses), is_netted(netted, input)
  claim input.expenses.sum(expense => share(slot, expense, stage, award, input))
    == netted.expenses.sum(expense => share(slot, expense, stage, award, netted))

  spec originals = input.expenses.filter(expense => expense.reverses is none)
  prove every refund in input.expenses {
    originals.sum(expense => if refund.reverses == expense.id {
      share(slot, refund, stage, award, input)
    } else {
      0
    }) == if refund.reverses is none { 0 } else { share(slot, refund, stage, award, input) }
  } by {
    counted_once(refund, share(slot, refund, stage, award, input), input)
  }

  sum_by_rows_or_columns(
    originals,
    input.expenses,
    (expense, refund) => if refund.reverses == expense.id {
      share(slot, refund, stage, award, input)
    } else {
      0
    },
    expense => refunds_share(slot, expense, stage, award, input),
    refund => if refund.reverses is none { 0 } else { share(slot, refund, stage, award, input) },
  )
  prove every i, expense in originals {
    share(slot, netted.expenses[i], stage, award, netted)
      == share(slot, expense, stage, award, input)
        + refunds_share(slot, expense, stage, award, input)
  } by {
    net_has_both_shares(slot, netted.expenses[i], expense, stage, award, input, netted)
  }

  prove netted.expenses.map(expense => share(slot, expense, stage, award, netted)) == originals.map(
    expense => share(slot, expense, stage, award, input)
      + refunds_share(slot, expense, stage, award, input)
  )
  prove netted.expenses.sum(expense => share(slot, expense, stage, award, netted))
    == originals.sum(expense => share(slot, expense, stage, award, input))
      + originals.sum(expense => refunds_share(slot, expense, stage, award, input))
}

proof fn rates_go_by_date(charges: [Charge], stage: Stage, award: Award, input: Books) {
  require has_proper_costs(charges, stage, award, input)
  claim every charge in charges {
    rate_at(stage, charge.cost.date, award, input) == charge.cost.rate
  }
}

proof fn statements_agree(
  a: Statement,
  b: Statement,
  stage: Stage,
  award: Award,
  input: Books,
  netted: Books,
) {
  require books.has_valid_ids(input), refunds.are_valid(input.expenses), is_netted(netted, input)
  require can_settle(award, input), is_statement_for(a, stage, award, input)
  require can_settle(award, netted), is_statement_for(b, stage, award, netted)
  claim a.base == b.base and a.billing == b.billing

  prove every slot: Slot { spent_in(slot, a.charges) == spent_in(slot, b.charges) } by {
    // Each side's slot is the sum of its expenses' shares, and those sums are equal.
    shares_make_slot(slot, a.charges, stage, award, input)
    shares_make_slot(slot, b.charges, stage, award, netted)
    shares_agree(slot, stage, award, input, netted)
  }

  rates_go_by_date(a.charges, stage, award, input)
  rates_go_by_date(b.charges, stage, award, netted)
  figures_agree(
    a,
    b,
    award.ceiling,
    award.first_portion else input.rules.first_portion,
    date => rate_at(stage, date, award, input),
  )
}

proof fn settlements_agree(a: [Settlement], b: [Settlement], input: Books, netted: Books) {
  require is_netted(netted, input), are_valid(input), are_valid(netted)
  require a.size == input.awards.size, b.size == a.size
  require every i, award in input.awards {
    settles(a[i], award, input) and settles(b[i], award, netted)
  }

  claim every i, award in input.awards { have_same_figures(a[i], b[i]) } by {
    statements_agree(a[i].provisional, b[i].provisional, :provisional, award, input, netted)
    statements_agree(a[i].final, b[i].final, :final, award, input, netted)
  }
}
