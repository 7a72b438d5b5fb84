// What `finalize`, `to_send` and `held_back` promise. The numbered headings are the rules that must
// always hold, as NOTES.md numbers them. The helpers that they use are in definitions.stet.
//
// A `pub proof fn` is a promise by itself. A `spec fn` becomes one where overhead.stet claims it,
// directly or as a part of one in the first section. The spec functions mustn't call the code that
// they judge, or one slip would change both.

part of overhead

// ---- What each call returns ----

// Whether it's the settlement that the books call for. `finalize` claims this of every award.
spec fn settles(settlement: Settlement, award: Award, input: Books) -> Bool {
  settlement.award == award.id
    and is_statement_for(settlement.provisional, :provisional, award, input)
    and is_statement_for(settlement.final, :final, award, input)
    and keeps_total(settlement, award, input)
    and settlement.provisional.billing.billed + settlement.adjustment
      == settlement.final.billing.billed
    and settlement.awaits_final_rates
      == (any charge in settlement.final.charges { charge.cost.rate.source == :provisional })
    and has_proper_account(settlement, award, input)
    and money.is_most_within(
      settlement.left_for_research, settlement.latest_percent, settlement.final.billing.remaining,
    )
    and is_highest_ahead(settlement.latest_percent, award, input)
}

// Whether a statement accounts for all that an award spent, on that award's own terms.
spec fn is_statement_for(sheet: Statement, stage: Stage, award: Award, input: Books) -> Bool {
  has_proper_costs(sheet.charges, stage, award, input)
    and has_fair_base(sheet, stage, award, input)
    and rounds_whole_periods(sheet)
    and statement.is_sound(sheet, award.ceiling, award.first_portion else input.rules.first_portion)
    and keeps_locked_rate(sheet, award)
}

// Whether all of a rate period's base is rounded together. Then an expense that adds nothing to the
// base can't change the overhead, whatever its date.
spec fn rounds_whole_periods(sheet: Statement) -> Bool {
  every line in sheet.lines {
    line.base.units == sheet.charges.sum(charge => if charge.cost.rate == line.rate {
      charge.chargeable.units
    } else {
      0
    })
  }
}

// Whether it has the account that its statements and its invoices call for, or none in books that
// have no fiscal year.
spec fn has_proper_account(settlement: Settlement, award: Award, input: Books) -> Bool {
  starts = input.rules.fiscal_year_starts else return settlement.account is none
  settlement.account is some(found)
    and account.is_account_of(
      found,
      settlement.provisional,
      settlement.final,
      invoices_of(award, input),
      starts,
    )
}

// Whether the list has the lines that each account calls for, in the awards' order, and no others.
// `to_send` claims this.
spec fn is_list_for(lines: [Draft], settlements: [Settlement]) -> Bool {
  lines == settlements.flat_map(settlement => lines_of(settlement.award, lines))
    and every settlement in settlements {
      settlement.account is some(found)
        and drafts.are_drafts_of(
          lines_of(settlement.award, lines),
          found,
          settlement.final.billing.ceiling,
        )
    }
}

// Whether `held` has what `lines` leave of each account's dues, in the awards' order, and no more.
// `held_back` claims this.
spec fn is_held_list_for(held: [HeldBack], lines: [Draft], settlements: [Settlement]) -> Bool {
  held == settlements.flat_map(settlement => held_of(settlement.award, held))
    and every settlement in settlements {
      settlement.account is some(found)
        and drafts.are_held_of(
          held_of(settlement.award, held),
          lines_of(settlement.award, lines),
          found.years,
        )
    }
}

// ---- Which books are refused ----

// Whether the books have no mistake, unless it's that their amounts are too large to add up.
spec fn are_valid(input: Books) -> Bool {
  are_consistent(input) and every award in input.awards { can_settle(award, input) }
}

// Whether the books pass the checks that aren't made award by award.
spec fn are_consistent(input: Books) -> Bool {
  rates.are_valid(input.provisional_rates, input.final_rates)
    and books.has_valid_ids(input)
    and books.has_valid_invoices(input)
    and refunds.are_valid(input.expenses)
}

spec fn can_settle(award: Award, input: Books) -> Bool {
  (if award.rate is :activity(activity) { rates.has_activity(input.provisional_rates, activity) })
    and (every expense in expenses_at(:provisional, award, input) {
      can_reclassify(expense, award, input)
    })
    and has_proper_cost_for_each(:provisional, award, input)
    and has_proper_cost_for_each(:final, award, input)
}

// Whether an award is far too small to overflow: see bounds.stet.
spec fn is_modest(award: Award, input: Books) -> Bool {
  award.ceiling <= bounds.safe_amount
    and books.gross_of(expenses_at(:provisional, award, input)) <= bounds.safe_amount.units
    and account.gross_of(invoices_of(award, input)) <= bounds.safe_amount.units
    and (if award.rate is :locked(percent) { percent <= bounds.safe_percent })
    and (every rate in input.provisional_rates { rate.percent <= bounds.safe_percent })
    and (every rate in input.final_rates { rate.percent <= bounds.safe_percent })
}

// ---- Rule 1: No sponsor is billed beyond its ceiling ----

// For a statement, this is a claim on `Billing` in billing.stet, and `statement.is_sound` says that
// its ceiling is the award's. What follows is for the invoices to send.

// Books with invoices that are settled have a list to send, and it bills nobody beyond a ceiling.
pub proof fn sending_keeps_ceilings(input: Books) {
  require input.invoices is not none
  claim if finalize(input) returns settled {
    to_send(settled) returns lines
      and is_list_for(lines, settled)
      and every award in input.awards { stays_within_ceiling(award, lines, input) }
  }

  if finalize(input) returns settled { settlements_are_distinct_and_sorted(settled, input) }
}

// Whether an award that's sent a bill has then been invoiced no more than its ceiling.
spec fn stays_within_ceiling(award: Award, lines: [Draft], input: Books) -> Bool {
  own = lines_of(award.id, lines)
  invoiced = invoices_of(award, input).sum(invoice => invoice.amount.units)
  (every line in own { line.amount < 0 }) or invoiced + drafts.total_of(own) <= award.ceiling.units
}

// ---- Rule 2: What's billed and what's absorbed add up ----

// This is a claim on `Billing` too. `statement.is_sound` says that its expenses and its overhead
// are those of the statement's charges and lines.

// ---- Rule 3: A locked rate is kept ----

spec fn keeps_locked_rate(sheet: Statement, award: Award) -> Bool {
  if award.rate is :locked(percent) {
    every line in sheet.lines { line.rate == Applied { source: :locked, percent } }
  }
}

// ---- Rule 4: A first portion is used only once ----

// Whether each of the books' subcontracts has just one first portion in the base, over all years,
// and the rest of the base is just the other expenses that aren't excluded. It doesn't use
// `proper_treatment`, so that it would catch a slip there too.
spec fn has_fair_base(sheet: Statement, stage: Stage, award: Award, input: Books) -> Bool {
  expenses = expenses_at(stage, award, input)
  first_portion = award.first_portion else input.rules.first_portion
  (every name: Text {
    base.portion_used(sheet.charges, name)
      == max(0, min(eligible(expenses, name, input.rules), first_portion.units))
  }) and base.outside_subcontracts(sheet.charges) == eligible(expenses, none, input.rules)
}

// ---- Rule 5: An excluded expense bears no overhead, and any other bears its date's rate ----

// `has_fair_base`, above, keeps excluded expenses out of the base.

// Whether there's one charge for each of an award's expenses, and no other, with the treatment and
// the rate that `proper_cost` gives it.
spec fn has_proper_costs(charges: [Charge], stage: Stage, award: Award, input: Books) -> Bool {
  is_permutation(
    charges.map(charge => some(charge.cost)),
    expenses_at(stage, award, input).map(expense => proper_cost(expense, stage, award, input)),
  )
}

// ---- Rule 6: A reclassification never creates or loses money ----

// Whether both statements come to what the books show that the award spent.
spec fn keeps_total(settlement: Settlement, award: Award, input: Books) -> Bool {
  spent = total_of(expenses_at(:provisional, award, input))
  settlement.provisional.billing.direct.units == spent
    and settlement.final.billing.direct.units == spent
}

// ---- Rule 7: A subcontract's cost bears no overhead outside it ----

// Whether no cost that was booked to a subcontract bears overhead outside it, unless one of
// `changes` sends it out.
spec fn keeps_subcontracts(
  sheet: Statement,
  expenses: [Expense],
  changes: [Reclassification],
) -> Bool {
  every charge in sheet.charges {
    every expense in expenses {
      if expense.id == charge.cost.expense and expense.subcontract is some(name) {
        charge.chargeable == 0
          or charge.cost.treatment == :subcontract(name)
          or any change in changes { sends_out(change, expense, charge.cost) }
      }
    }
  }
}

// ---- Rule 8: An expense and its refunds settle as their sum ----

// An expense and the refunds that name it give the same base, overhead and bill as their sum does.
pub proof fn refunds_net_out(input: Books, netted: Books) {
  require is_netted(netted, input)
  claim if finalize(input) returns settled and finalize(netted) returns expected {
    every i in 0..input.awards.size { have_same_figures(settled[i], expected[i]) }
  }

  if finalize(input) returns settled and finalize(netted) returns expected {
    settlements_agree(settled, expected, input, netted)
  }
}

spec fn have_same_figures(a: Settlement, b: Settlement) -> Bool {
  a.provisional.base == b.provisional.base
    and a.provisional.billing == b.provisional.billing
    and a.final.base == b.final.base
    and a.final.billing == b.final.billing
    and a.adjustment == b.adjustment
}

// ---- Rule 9: The money for research fits in what remains ----

// On any day with a rate, from an award's latest expense on, the money for research and its
// unrounded overhead fit in what remains.
pub proof fn research_money_fits(input: Books, day: Date) {
  claim if finalize(input) returns settled {
    every i, award in input.awards {
      if is_ahead(day, award, input) and rate_at(:final, day, award, input) is some(rate) {
        settled[i].left_for_research.units * (money.whole + rate.percent.units)
          <= settled[i].final.billing.remaining.units * money.whole
      }
    }
  }
}

// Whether it's the highest rate that a new expense would bear, from the award's latest one on.
spec fn is_highest_ahead(percent: Percent, award: Award, input: Books) -> Bool {
  (every day: Date {
    if is_ahead(day, award, input) and rate_at(:final, day, award, input) is some(rate) {
      rate.percent <= percent
    }
  })
    and any day: Date {
      is_ahead(day, award, input)
        and rate_at(:final, day, award, input) is some(rate)
        and rate.percent == percent
    }
}

// ---- Rule 10: The years add up to the award's figures ----

// Whether an award's years add up to its own figures, to the cent.
spec fn years_add_up(settlement: Settlement) -> Bool {
  found = settlement.account else return true
  bill = settlement.final.billing
  found.years.sum(row => row.direct.units) == bill.direct.units
    and found.years.sum(row => row.overhead.units) == bill.overhead.units
    and found.years.sum(row => row.absorbed.units)
      == bill.absorbed_overhead.units + bill.absorbed_direct.units
    and found.years.sum(row => row.billable.units) == bill.billed.units
    and found.years.sum(row => row.adjustment.units) == settlement.adjustment.units
    and found.years.sum(row => row.invoiced.units) == found.invoiced.units
    and found.years.sum(row => row.due.units) == found.due.units
}

// ---- Rule 11: Later spending changes no earlier year ----

// Spending that counts in a later year never changes an earlier year's figures.
pub proof fn earlier_years_stand(year: Int, input: Books, other: Books, starts: Month) {
  require agree_through(year, input, other, starts), other.invoices == input.invoices
  claim if finalize(input) returns a and finalize(other) returns b {
    every i in 0..input.awards.size {
      keeps_rows(year, a[i], b[i]) and keeps_rows(year, b[i], a[i])
    }
  }

  if finalize(input) returns a and finalize(other) returns b {
    earlier_rows_agree(year, a, b, input, other, starts)
  }
}

// Whether `b` has each of the rows that `a` has through a year.
spec fn keeps_rows(year: Int, a: Settlement, b: Settlement) -> Bool {
  a.account is some(before)
    and b.account is some(after)
    and every row in before.years { row.year > year or after.years.has(row) }
}

// ---- Rule 12: Entering the dues clears the account ----

// Once each year's due is entered as an invoice, the award's account is cleared.
pub proof fn dues_clear_the_account(input: Books, billed: Books) {
  require identical(billed, Books { ..input, invoices: billed.invoices })
  claim if finalize(input) returns before and finalize(billed) returns after {
    every i, award in input.awards {
      if before[i].account is some(found)
          and has_dues_entered(found, invoices_of(award, input), invoices_of(award, billed)) {
        is_cleared(after[i], award, billed)
      }
    }
  }

  if finalize(input) returns before and finalize(billed) returns after {
    accounts_are_cleared(before, after, input, billed)
  }
}

// Whether nothing is due, and the sponsor has been invoiced just the final bill.
spec fn is_cleared(settlement: Settlement, award: Award, input: Books) -> Bool {
  found = settlement.account else return false
  invoiced = invoices_of(award, input).sum(invoice => invoice.amount.units)
  (every row in found.years { row.due == 0 })
    and found.due == 0
    and not found.over_ceiling
    and invoiced == settlement.final.billing.billed.units
    and invoiced <= award.ceiling.units
}

// ---- Rule 13: Nothing is sent for a year that awaits final rates, or for an advance year ----

// `is_list_for` rules out both, by `drafts.is_due` and `drafts.is_advance`. Those go by the
// account's rows, so the second is also stated here from the books.

// Nobody is billed or credited for a year that the award's spending hasn't reached.
pub proof fn advances_are_not_sent(input: Books) {
  claim if finalize(input) returns settled and to_send(settled) returns lines {
    every award in input.awards {
      every line in lines_of(award.id, lines) { has_reached(line.fiscal_year, award, input) }
    }
  }

  if finalize(input) returns settled and to_send(settled) returns lines and input.awards.size > 0 {
    settlements_are_distinct_and_sorted(settled, input)
    lines_are_reached(lines, settled, input)
  }
}

// ---- Rule 14: A year's invoice and what's held back add up to its due ----

// That the invoice goes the same way as the due, and is no larger, is `drafts.is_due`, which is a
// part of `is_list_for`.

// For every year that isn't flagged, its line and what's held back add up to its due.
pub proof fn every_due_is_accounted_for(input: Books) {
  require input.invoices is not none
  claim if finalize(input) returns settled {
    to_send(settled) returns lines
      and held_back(settled) returns held
      and is_held_list_for(held, lines, settled)
  }

  if finalize(input) returns settled { settlements_are_distinct_and_sorted(settled, input) }
}

// ---- Rule 15: Entering the invoices leaves nothing to send ----

// Once the lines are entered as invoices, there's nothing left to send.
pub proof fn sending_leaves_nothing(input: Books, billed: Books) {
  require identical(billed, Books { ..input, invoices: billed.invoices })
  claim if finalize(input) returns before
      and to_send(before) returns lines
      and has_lines_entered(lines, input, billed)
      and finalize(billed) returns after {
    to_send(after) returns rest and rest.is_empty()
  }

  if finalize(input) returns before
      and to_send(before) returns lines
      and has_lines_entered(lines, input, billed)
      and finalize(billed) returns after {
    if input.awards.size > 0 {
      prove before[0].account is not none
      settlements_are_distinct_and_sorted(before, input)
      settlements_are_distinct_and_sorted(after, billed)
      if to_send(after) returns rest { list_is_empty(rest, lines, before, after, input, billed) }
    }
  }
}
