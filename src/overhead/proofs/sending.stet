// The list to send is made of each award's own lines, and entering them leaves nothing to send.

part of overhead

// A list that's grouped by award stays so when a new award's items are added to its end, and each
// award keeps just its own.
proof fn one_more_group<T: Exact>(
  all: [T],
  own: [T],
  award_of: fn(T) -> Text,
  done: [Settlement],
  next: Settlement,
) {
  require all == done.flat_map(earlier => all.filter(item => award_of(item) == earlier.award))
  require every earlier in done { earlier.award != next.award }
  require every item in own { award_of(item) == next.award }

  spec both = all + own

  claim both.filter(item => award_of(item) == next.award) == own
  claim every earlier in done {
    both.filter(item => award_of(item) == earlier.award)
      == all.filter(item => award_of(item) == earlier.award)
  }

  claim all == done.flat_map(earlier => both.filter(item => award_of(item) == earlier.award))

  prove every item in all { award_of(item) != next.award }
  prove every earlier in done {
    both.filter(item => award_of(item) == earlier.award)
      == all.filter(item => award_of(item) == earlier.award)
  }
}

proof fn one_more_award(all: Listing, own: Listing, settlements: [Settlement], at: Int) {
  require 0 <= at < settlements.size

  spec next = settlements[at]
  spec done = settlements[..at]
  spec lines = all.lines + own.lines

  require every line in own.lines { line.award == next.award }
  require every rest in own.held { rest.award == next.award }
  require if are_distinct_with_sorted_years(settlements) {
    is_list_for(all.lines, done)
      and is_held_list_for(all.held, all.lines, done)
      and next.account is some(found)
      and drafts.are_drafts_of(own.lines, found, next.final.billing.ceiling)
      and drafts.are_held_of(own.held, own.lines, found.years)
  }

  claim if are_distinct_with_sorted_years(settlements) {
    is_list_for(lines, settlements[..at + 1])
      and is_held_list_for(all.held + own.held, lines, settlements[..at + 1])
  }

  if are_distinct_with_sorted_years(settlements) {
    one_more_group(all.lines, own.lines, line => line.award, done, next)
    one_more_group(all.held, own.held, rest => rest.award, done, next)
  }
}

proof fn settlements_are_distinct_and_sorted(settled: [Settlement], input: Books) {
  require are_valid(input), input.invoices is not none, settled.size == input.awards.size
  require every i, award in input.awards { settles(settled[i], award, input) }
  claim are_distinct_with_sorted_years(settled)
  claim every settlement in settled { settlement.account is not none }
}

// The rows and the books agree on which years are advances.
proof fn advances_match_books(
  year: Int,
  found: Account,
  settlement: Settlement,
  award: Award,
  input: Books,
) {
  require settles(settlement, award, input), settlement.account == found
  claim drafts.is_advance(year, found.years) == not has_reached(year, award, input)

  spec charges = settlement.final.charges
  if input.rules.fiscal_year_starts is some(starts) {
    if charges.first_where(charge => account.year_of(charge.cost.date, starts) >= year)
        is some(charge) {
      dates_are_kept(charge.cost.date, charges, :final, award, input)
      prove found.years.map(row => row.year).has(account.year_of(charge.cost.date, starts))
      prove not drafts.is_advance(year, found.years)
    } else {
      prove every expense in input.expenses {
        if expense.award == award.id {
          account.year_of(refunds.proper_date(expense, input.expenses), starts) < year
        }
      } by {
        dates_are_kept(refunds.proper_date(expense, input.expenses), charges, :final, award, input)
      }
    }
  }
}

proof fn lines_are_reached(lines: [Draft], settled: [Settlement], input: Books) {
  require is_list_for(lines, settled), settled.size == input.awards.size
  require every i, award in input.awards { settles(settled[i], award, input) }
  claim every i, award in input.awards {
    every line in lines_of(award.id, lines) { has_reached(line.fiscal_year, award, input) }
  } by {
    if settled[i].account is some(found) {
      advances_match_books(line.fiscal_year, found, settled[i], award, input)
    }
  }
}

// The same sum for each year gives the same sum over all years.
proof fn lines_add_to_invoices(own: [Draft], before: [Invoice], after: [Invoice]) {
  require every year: Int {
    account.invoiced_for(year, after)
      == account.invoiced_for(year, before) + drafts.sent_for(year, own)
  }

  claim after.sum(invoice => invoice.amount.units)
    == before.sum(invoice => invoice.amount.units) + drafts.total_of(own)

  spec entered = before.map(invoice => (invoice.fiscal_year, invoice.amount))
    + own.map(line => (line.fiscal_year, line.amount))
  totals_agree(
    after.map(invoice => (invoice.fiscal_year, invoice.amount)),
    entered,
    entry => entry.0,
    entry => entry.1.units,
    _ => true,
  )
}

// Advances aside, a final year is only left with a due if that's a bill, and the ceiling has been
// reached.
proof fn only_cut_bills_remain(
  row: Year,
  own: [Draft],
  found: Account,
  later: Account,
  before: Settlement,
  after: Settlement,
  invoices: [Invoice],
  entered: [Invoice],
  ceiling: Limit,
  starts: Month,
) {
  require account.is_account_of(found, before.provisional, before.final, invoices, starts)
  require account.is_account_of(later, after.provisional, after.final, entered, starts)
  require drafts.are_drafts_of(own, found, ceiling)
  require later.years.has(row),
    not row.awaits_final_rates,
    not drafts.is_advance(row.year, found.years),
    match_in(row.year, before, after, starts)
  require account.invoiced_for(row.year, entered)
    == account.invoiced_for(row.year, invoices) + drafts.sent_for(row.year, own)
  claim row.due == 0
    or (row.due > 0 and found.invoiced.units + drafts.total_of(own) >= ceiling.units)

  if found.years.first_where(each => each.year == row.year) is some(earlier) {
    prove drafts.sent_for(row.year, own) <= max(earlier.due.units, 0) by {
      if own.find_where(line => line.fiscal_year == row.year) is some(at) {
        prove drafts.sent_for(row.year, own) == own[at].amount.units
      }
    }
  } else {
    due_is_the_rest(row.year, found, before, invoices, starts)
    prove every line in own { line.fiscal_year != row.year }
  }
}

proof fn award_has_nothing_left(
  rest: [Draft],
  own: [Draft],
  before: Settlement,
  after: Settlement,
  award: Award,
  input: Books,
  billed: Books,
) {
  require identical(billed, Books { ..input, invoices: billed.invoices })
  require are_valid(input), are_valid(billed), can_settle(award, input), can_settle(award, billed)
  require settles(before, award, input), settles(after, award, billed)
  require before.account is some(found) and drafts.are_drafts_of(own, found, award.ceiling)
  require after.account is some(later) and drafts.are_drafts_of(rest, later, award.ceiling)
  require every year: Int {
    account.invoiced_for(year, invoices_of(award, billed))
      == account.invoiced_for(year, invoices_of(award, input)) + drafts.sent_for(year, own)
  }

  claim rest.is_empty()

  if input.rules.fiscal_year_starts is some(starts)
      and before.account is some(found)
      and after.account is some(later) {
    spec invoices = invoices_of(award, input)
    spec entered = invoices_of(award, billed)
    lines_add_to_invoices(own, invoices, entered)
    prove every row in later.years {
      if not row.awaits_final_rates and not drafts.is_advance(row.year, later.years) {
        row.due == 0 or (row.due > 0 and later.invoiced >= award.ceiling)
      }
    } by {
      advances_match_books(row.year, found, before, award, input)
      advances_match_books(row.year, later, after, award, billed)
      early_year_matches(row.year, row.year, before, after, award, input, billed, starts)
      only_cut_bills_remain(
        row, own, found, later, before, after, invoices, entered, award.ceiling, starts,
      )
    }

    // Any line that's left would be a bill with no room for it.
    prove every line in rest { line.amount > 0 and later.invoiced >= award.ceiling }
  }
}

proof fn list_is_empty(
  rest: [Draft],
  lines: [Draft],
  before: [Settlement],
  after: [Settlement],
  input: Books,
  billed: Books,
) {
  require identical(billed, Books { ..input, invoices: billed.invoices })
  require are_valid(input), are_valid(billed), has_lines_entered(lines, input, billed)
  require before.size == input.awards.size, after.size == before.size
  require every i, award in input.awards {
    settles(before[i], award, input) and settles(after[i], award, billed)
  }

  require is_list_for(lines, before), is_list_for(rest, after)
  claim rest.is_empty()

  prove every i, award in input.awards { lines_of(award.id, rest).is_empty() } by {
    award_has_nothing_left(
      lines_of(award.id, rest),
      lines_of(award.id, lines),
      before[i],
      after[i],
      award,
      input,
      billed,
    )
  }
}
