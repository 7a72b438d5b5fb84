// Replaces a university's provisional overhead rates with final ones. This is the module to import:
// fill in a `Books`, and pass it to `finalize`. Then `to_send` lists the invoices to send, and
// `held_back` what it leaves out.

pub module

part definitions
part promises
part proofs/dues
part proofs/earlier
part proofs/figures
part proofs/netting
part proofs/overhead
part proofs/sending
part proofs/years

import json { Json }
import time { Date }
import ./account { is_by_year }
import ./base { base_at }
import ./billing
import ./books { total_of }
import ./bounds
import ./drafts { Listing }
import ./money
import ./outlook { Outlook }
import ./rates { Schedule }
import ./reclassify { Changes }
import ./refunds { Refunded }
import ./statement

pub type Money = money.Money
pub type Limit = money.Limit
pub type Percent = money.Percent

// What goes in.
pub type Books = books.Books
pub type Name = books.Name
pub type Rules = books.Rules
pub type CategoryRule = books.CategoryRule
pub type Rate = rates.Rate
pub type Award = books.Award
pub type AwardRate = rates.AwardRate
pub type Expense = books.Expense
pub type Reclassification = books.Reclassification
pub type Invoice = books.Invoice
pub type Month = books.Month

// What comes out.
pub type Statement = statement.Statement
pub type Billing = billing.Billing
pub type Line = statement.Line
pub type Charge = base.Charge
pub type Cost = base.Cost
pub type Treatment = base.Treatment
pub type Applied = rates.Applied
pub type Source = rates.Source
pub type Account = account.Account
pub type Year = account.Year
pub type Draft = drafts.Draft
pub type HeldBack = drafts.HeldBack
pub type Reason = drafts.Reason

// What's refused.
pub type Mistake = books.Mistake
pub type RefundProblem = books.RefundProblem
pub type ReclassificationProblem = books.ReclassificationProblem
pub type RateProblem = rates.RateProblem
pub type Stage = rates.Stage

pub data Settlement {
  award: Text,
  provisional: Statement,    // The expenses as they were booked, at the provisional rates.
  final: Statement,          // The expenses as they're reclassified, at the final rates.
  adjustment: Money,         // The final bill less the provisional one, over the award's life.
  awaits_final_rates: Bool,  // Some of its expenses are still at a provisional rate.

  // What the remaining budget buys if all of it bears overhead at `latest_percent`, which is the
  // award's locked rate, or else the highest for its activity from its latest expense on.
  left_for_research: Money,
  latest_percent: Percent,

  account: Account? = none,  // It has one if the books have `invoices`.
}

pub Settlement is Json

// Returns a settlement for each award, in the awards' order. If the books have a mistake anywhere,
// it fails with the first that it finds, and settles nothing.
pub fn finalize(input: Books) -> List<Settlement> fails Mistake | RateProblem {
  claim never panics
  claim terminates
  claim if are_valid(input) { succeeds or fails Mistake.too_large(_) } else { fails }
  claim if are_valid(input) and (every award in input.awards { is_modest(award, input) }) {
    succeeds
  }

  claim if succeeds {
    result.size == input.awards.size
      and every i, award in input.awards { settles(result[i], award, input) }
  }

  claim if succeeds {
    every settlement in result {
      keeps_subcontracts(settlement.provisional, input.expenses, [])
        and keeps_subcontracts(settlement.final, input.expenses, input.reclassifications)
    }
  }

  claim if succeeds {
    every settlement in result { years_add_up(settlement) }
  }

  indexed = IndexedBooks(input)
  var settlements = List<Settlement>()
  for at, award in input.awards {
    invariant settlements.size == at
    invariant every i in 0..at { can_settle(input.awards[i], input) }
    invariant every i in 0..at { settles(settlements[i], input.awards[i], input) }

    settlement = indexed.settle(award) catch money.TooLarge {} { fail Mistake.too_large(award.id) }
    settlements.push(settlement)
  }

  prove every i, award in input.awards {
    keeps_subcontracts(settlements[i].provisional, input.expenses, [])
      and keeps_subcontracts(settlements[i].final, input.expenses, input.reclassifications)
  } by {
    subcontracts_are_kept(settlements[i].provisional, :provisional, award, input)

    // Only the final statement has the reclassifications.
    subcontracts_are_kept(settlements[i].final, :final, award, input)
  }

  prove every i, award in input.awards { years_add_up(settlements[i]) } by {
    years_are_complete(settlements[i], award, input)
  }

  settlements
}

// A settlement came from books without `invoices`, so there's no telling what's due.
pub data NoAccount { award: Text }

NoAccount is Shown {
  fn text(self) -> Text {
    "award {@award} has no account, since the books have no invoices"
  }
}

// Returns the invoices to send now, for the dues of the years that don't await final rates and
// aren't after their award's last spending. They're in the settlements' order, and then by year. A
// bill is cut if it would pass its award's ceiling.
pub fn to_send(settlements: [Settlement]) -> List<Draft> fails NoAccount {
  claim never panics
  claim terminates
  claim succeeds == every settlement in settlements { settlement.account is not none }
  claim if succeeds and are_distinct_with_sorted_years(settlements) {
    is_list_for(result, settlements)
  }

  listing_for(settlements).lines
}

// Returns what `to_send` leaves of each due, for the years that don't await final rates, and why.
// The rows are in the same order as its lines.
pub fn held_back(settlements: [Settlement]) -> List<HeldBack> fails NoAccount {
  claim never panics
  claim terminates
  claim succeeds == every settlement in settlements { settlement.account is not none }
  claim if succeeds
      and are_distinct_with_sorted_years(settlements)
      and to_send(settlements) returns lines {
    is_held_list_for(result, lines, settlements)
  }

  listing_for(settlements).held
}

fn listing_for(settlements: [Settlement]) -> Listing {
  spec is_sorted = are_distinct_with_sorted_years(settlements)

  claim succeeds == every settlement in settlements { settlement.account is not none }
  claim if succeeds and is_sorted { is_list_for(result.lines, settlements) }
  claim if succeeds and is_sorted { is_held_list_for(result.held, result.lines, settlements) }

  var all = Listing {}
  for at, settlement in settlements {
    // No award comes twice, so later rows leave the earlier awards' own rows as they are.
    invariant if is_sorted { is_list_for(all.lines, settlements[..at]) }

    // The same goes for what's held back.
    invariant if is_sorted { is_held_list_for(all.held, all.lines, settlements[..at]) }

    found = settlement.account else fail NoAccount { award: settlement.award }
    own = drafts.for_account(settlement.award, found, settlement.final.billing.ceiling)
    proof one_more_award(all, own, settlements, at)
    all.lines.append(own.lines)
    all.held.append(own.held)
  }

  all
}

// The books, with all that's worked out from them once and then used for every award.
type IndexedBooks {
  input: read Books,
  outlook: Outlook,
  booked: Map<Name, List<Expense>>,    // By award.
  invoices: Map<Name, List<Invoice>>,  // By award.
  refunded: Refunded,
  changes: Changes,
}
  claim is_schedule_of(@outlook.schedule, @input)
  claim are_grouped_by_award(@booked, @invoices, @input)
  claim is_refunded_of(@refunded, @input)
  claim are_changes_of(@changes, @input)

// The checks' order decides which mistake is named.
fn IndexedBooks.new(input: Books) -> IndexedBooks {
  claim succeeds == are_consistent(input)
  claim if succeeds { identical(result.input, input) }

  schedule = Schedule(input.provisional_rates, input.final_rates)
  input.check_ids()
  input.check_invoices()
  refunded = refunds.deduct(input.expenses)
  IndexedBooks {
    input,
    outlook: Outlook(schedule),
    booked: input.expenses.group_by(expense => expense.award),
    invoices: (input.invoices else []).group_by(invoice => invoice.award),
    changes: Changes(input.reclassifications, refunded),
    refunded,
  }
}

fn IndexedBooks.settle(self, award: Award) -> Settlement {
  claim if can_settle(award, @input) { succeeds or fails money.TooLarge {} } else { fails }
  claim if can_settle(award, @input) and is_modest(award, @input) { succeeds }
  claim if succeeds { settles(result, award, @input) }

  if not @outlook.schedule.knows(award.rate) { fail Mistake.unknown_activity(award.id) }

  booked: [Expense] = @booked.get(award.id) else []
  invoices: [Invoice] = @invoices.get(award.id) else []
  restated = reclassify.restate(booked, @changes)

  // Without these steps, the proof takes a long search.
  prove booked == expenses_at(:provisional, award, @input)
  prove restated == expenses_at(:final, award, @input)

  provisional = @statement_at(:provisional, award, booked)
  proof checks_agree(award, @changes, @refunded, @input)
  reclassify.check(booked, @changes, @refunded, award, @input.rules)
  final = @statement_at(:final, award, restated)
  since = final.charges.last()?.cost.date else outlook.first_day
  proof days_ahead_start_at(since, final.charges, award, @input)
  latest_percent = @outlook.highest_percent(award.rate, since)
    else panic("an expense's own day has a rate, and so does some day of each activity")
  Settlement {
    award: award.id,
    adjustment: money.subtract(final.billing.billed, provisional.billing.billed),
    awaits_final_rates: final.lines.any(line => line.rate.source == :provisional),
    left_for_research: money.most_within(latest_percent, final.billing.remaining),
    latest_percent,
    account: @input.rules.fiscal_year_starts.map(
      month => Account(provisional, final, invoices, month)
    ),
    provisional,
    final,
  }
}

fn IndexedBooks.statement_at(self, stage: Stage, award: Award, expenses: [Expense]) -> Statement {
  proved require expenses == expenses_at(stage, award, @input)
  claim if has_proper_cost_for_each(stage, award, @input) {
    succeeds or fails money.TooLarge {}
  } else {
    fails
  }

  claim if has_proper_cost_for_each(stage, award, @input)
      and is_modest(award, @input)
      and books.gross_of(expenses) <= bounds.safe_amount.units {
    succeeds
      and money.magnitude(result.billing.billed) <= bounds.safe_bill
      and account.is_modest(result)
  }

  claim if succeeds { is_statement_for(result, stage, award, @input) }
  claim if succeeds { result.billing.direct.units == total_of(expenses) }

  proof parts_are_indexed(stage, award, @refunded, @input)
  costs = expenses.map(expense => @cost_of(expense, stage, award))
  spec unsorted = costs
  proof costs_are_modest(costs, expenses, stage, award, @input)
  sheet = Statement(costs, award.ceiling, @input.rules.first_portion_for(award))
  proof permutation_map(sheet.charges.map(charge => charge.cost), unsorted, cost => some(cost))
  prove sheet.charges.map(charge => charge.cost).map(cost => some(cost))
    == sheet.charges.map(charge => some(charge.cost))
  proof base_is_fair(sheet, stage, award, @input)
  proof charges_are_modest(sheet, unsorted)
  proof periods_are_whole(sheet, stage, award, @input)
  sheet
}

fn IndexedBooks.cost_of(self, expense: Expense, stage: Stage, award: Award) -> Cost {
  proved require if expense.reverses is some(id) { @refunded.has(id) }
  claim if proper_cost(expense, stage, award, @input) is some(proper) {
    succeeds and result == proper
  } else {
    fails
  }

  // A refund takes the date of the expense that it names, so a date with no rate is that one's
  // fault.
  date = if expense.reverses is some(id) { @refunded[id].date } else { expense.date }
  Cost {
    expense: expense.id,
    date,
    amount: expense.amount,
    treatment: @input.rules.treatment(award, expense),
    rate: @outlook.schedule.rate_on(award.rate, stage, date)
      else fail Mistake.no_rate(expense.reverses else expense.id, date),
  }
}
