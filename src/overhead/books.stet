// What a university gives the library, and the mistakes in it that are refused.

import json { Json }
import time { Date }
import ./base { Treatment }
import ./money { Limit, Money }
import ./rates { AwardRate, Rate }

// An export that writes "" for "no subcontract" would otherwise make one of all such expenses.
pub type Name = Text where not it.is_blank(), "can't be blank"

pub data Books {
  rules: Rules,
  provisional_rates: List<Rate> = [],
  final_rates: List<Rate> = [],
  awards: List<Award>,
  expenses: List<Expense>,
  reclassifications: List<Reclassification> = [],
  invoices: List<Invoice>? = none,  // An empty list says that nothing has been billed yet.
}

pub Books is Json

// Every category has to be listed, so that a misspelled "equipment" isn't charged overhead.
pub data Rules {
  categories: Map<Text, CategoryRule>,
  first_portion: Limit,
  fiscal_year_starts: Month? = none,  // The books have either this and `invoices`, or neither.
}

pub type Month = Int where 1 <= it <= 12

// An expense in a `subcontract` category has to name its subcontract.
pub type CategoryRule = charged | excluded | subcontract

pub data Award {
  id: Name,
  ceiling: Limit,  // The most that the sponsor pays over the award's life, overhead included.
  rate: AwardRate,
  // They're listed so that a misspelled one doesn't get a second first portion.
  subcontracts: Set<Name> = Set(),
  first_portion: Limit? = none,  // In place of the one in the rules.
}

// A refund has a negative amount.
pub data Expense {
  id: Name,
  award: Name,
  date: Date,
  amount: Money,
  category: Name,
  subcontract: Name? = none,
  reverses: Name? = none,  // The expense that a refund gives back some or all of.
}

// Moves an expense, or a part of it, to another category and subcontract, or to no subcontract.
// With no amount, it also moves the refunds that name the expense.
pub data Reclassification {
  expense: Name,
  amount: Money? = none,  // How much to move, if not all. A part of a refund is negative.
  category: Name,
  subcontract: Name? = none,
  leaves_subcontract: Bool = false,  // What's moved leaves the subcontract it was booked to.
}

// What a sponsor was billed for a fiscal year, whenever it was sent. A credit is negative.
pub data Invoice { id: Name, award: Name, amount: Money, fiscal_year: Int }

pub spec fn total_of(expenses: [Expense]) -> Int { expenses.sum(expense => expense.amount.units) }

// What the expenses come to if refunds are counted as spending.
pub spec fn gross_of(expenses: [Expense]) -> Int {
  expenses.sum(expense => money.magnitude(expense.amount))
}

pub type Mistake =
  | repeated_award(award: Text)
  | repeated_expense(expense: Text)
  | unknown_activity(award: Text)
  | unknown_award(expense: Text, award: Text)
  | unknown_category(expense: Text, category: Text)
  | unknown_subcontract(expense: Text, subcontract: Text)
  | unnamed_subcontract(expense: Text)
  | no_rate(expense: Text, date: Date)
  | unknown_expense(expense: Text)
  | moves_too_much(expense: Text)
  | bad_refund(refund: Text, expense: Text, problem: RefundProblem)
  | bad_reclassification(expense: Text, problem: ReclassificationProblem)
  | too_large(award: Text)
  | invoices_without_fiscal_year
  | fiscal_year_without_invoices
  | repeated_invoice(invoice: Text)
  | unknown_invoiced_award(invoice: Text, award: Text)

pub type RefundProblem =
  | unknown_expense
  | not_negative
  | reverses_refund
  | too_early
  | other_award
  | other_category
  | other_subcontract
  | too_much

pub type ReclassificationProblem =
  | unknown_category(category: Text)
  | unknown_subcontract(subcontract: Text)
  | unnamed_subcontract
  | might_leave(subcontract: Text)
  | leaves_and_names(subcontract: Text)
  | moves_refunded_part
  | moves_refund(reversed: Text)

Mistake is Shown {
  fn text(self) -> Text {
    match self {
      :repeated_award(award) => "award {award} is listed twice"
      :repeated_expense(expense) => "expense {expense} is listed twice"
      :unknown_activity(award) => "award {award}: its activity has no provisional rate"
      :unknown_award(expense, award) => "expense {expense}: there's no award {award}"
      :unknown_category(expense, category) =>
        "expense {expense}: the rules have no category {category}"
      :unknown_subcontract(expense, name) =>
        "expense {expense}: its award has no subcontract {name}"
      :unnamed_subcontract(expense) => "expense {expense}: its category needs a subcontract"
      :no_rate(expense, date) => "expense {expense}: no provisional rate covers {date}"
      :unknown_expense(expense) => "there's no expense {expense} to reclassify"
      :moves_too_much(expense) => "expense {expense}: its reclassifications need the same sign as it, and can't add up to more"
      :bad_refund(refund, expense, problem) => "refund {refund} of expense {expense}: {problem}"
      :bad_reclassification(expense, problem) => "reclassification of expense {expense}: {problem}"
      :too_large(award) => "award {award}: its amounts are too large to add up"
      :invoices_without_fiscal_year =>
        "the books have \"invoices\", so their rules need \"fiscal_year_starts\""
      :fiscal_year_without_invoices =>
        "the rules have \"fiscal_year_starts\", so the books need \"invoices\", even if it's empty"
      :repeated_invoice(invoice) => "invoice {invoice} is listed twice"
      :unknown_invoiced_award(invoice, award) => "invoice {invoice}: there's no award {award}"
    }
  }
}

RefundProblem is Shown {
  fn text(self) -> Text {
    match self {
      :unknown_expense => "there's no such expense"
      :not_negative => "its amount has to be negative"
      :reverses_refund => "it can't reverse itself or another refund"
      :too_early => "its date can't be earlier than the expense's"
      :other_award => "it needs the same award as the expense"
      :other_category => "it needs the same category as the expense"
      :other_subcontract => "it needs the same subcontract as the expense, or none if that has none"
      :too_much => "the expense's refunds can't add up to more than it"
    }
  }
}

ReclassificationProblem is Shown {
  fn text(self) -> Text {
    match self {
      :unknown_category(category) => "the rules have no category {category}"
      :unknown_subcontract(name) => "its award has no subcontract {name}"
      :unnamed_subcontract => "its category needs a subcontract"
      :might_leave(name) => "it was booked to subcontract {name}, so either name a \"subcontract\" or say \"leaves_subcontract\": true"
      :leaves_and_names(name) =>
        "it can't both name subcontract {name} and say \"leaves_subcontract\": true"
      :moves_refunded_part =>
        "the amounts that are moved can't add up to more than the expense less its refunds"
      :moves_refund(reversed) => "it's a refund, so reclassify its expense {reversed} instead"
    }
  }
}

pub spec fn are_distinct(ids: [Text]) -> Bool {
  every j in 0..ids.size {
    every i in 0..j { ids[i] != ids[j] }
  }
}

pub spec fn has_valid_ids(input: Books) -> Bool {
  awards = input.awards.map(award => award.id)
  expenses = input.expenses.map(expense => expense.id)
  are_distinct(awards)
    and are_distinct(expenses)
    and (every expense in input.expenses { awards.has(expense.award) })
    and (every change in input.reclassifications { expenses.has(change.expense) })
}

// Checks that no id is used twice, and that each one that's referred to exists.
internal fn Books.check_ids(self) {
  claim succeeds == has_valid_ids(self)

  var awards = Set<Text>(), expenses = Set<Text>()
  spec award_ids = @awards.map(award => award.id)
  spec expense_ids = @expenses.map(expense => expense.id)
  for at, award in @awards {
    invariant are_distinct(award_ids[..at])
    invariant every id: Name { awards.has(id) == award_ids[..at].has(id) }

    if not awards.add(award.id) { fail Mistake.repeated_award(award.id) }
  }

  for at, expense in @expenses {
    invariant are_distinct(expense_ids[..at])
    invariant every id: Name { expenses.has(id) == expense_ids[..at].has(id) }
    invariant every done in @expenses[..at] { award_ids.has(done.award) }

    if not expenses.add(expense.id) { fail Mistake.repeated_expense(expense.id) }
    if not awards.has(expense.award) { fail Mistake.unknown_award(expense.id, expense.award) }
  }

  for change in @reclassifications {
    if not expenses.has(change.expense) { fail Mistake.unknown_expense(change.expense) }
  }
}

pub spec fn has_valid_invoices(input: Books) -> Bool {
  invoices = input.invoices else return input.rules.fiscal_year_starts is none
  input.rules.fiscal_year_starts is not none
    and are_distinct(invoices.map(invoice => invoice.id))
    and every invoice in invoices { input.awards.map(award => award.id).has(invoice.award) }
}

// Checks that invoices come with a fiscal year, and that each has its own id and a known award.
internal fn Books.check_invoices(self) {
  claim succeeds == has_valid_invoices(self)

  invoices = @invoices else {
    if @rules.fiscal_year_starts is not none { fail Mistake.fiscal_year_without_invoices }
    return
  }

  if @rules.fiscal_year_starts is none { fail Mistake.invoices_without_fiscal_year }

  awards = Set<Name>.of(@awards.map(award => award.id))
  var ids = Set<Name>()
  spec invoice_ids = invoices.map(invoice => invoice.id)
  for at, invoice in invoices {
    invariant are_distinct(invoice_ids[..at])
    invariant every id: Name { ids.has(id) == invoice_ids[..at].has(id) }

    if not ids.add(invoice.id) { fail Mistake.repeated_invoice(invoice.id) }
    if not awards.has(invoice.award) {
      fail Mistake.unknown_invoiced_award(invoice.id, invoice.award)
    }
  }
}

internal fn Rules.first_portion_for(self, award: Award) -> Limit {
  award.first_portion else @first_portion
}

// This is none if the expense's category or subcontract is a mistake.
pub spec fn proper_treatment(expense: Expense, award: Award, rules: Rules) -> Treatment? {
  rule = try rules.categories.get(expense.category)
  if expense.subcontract is some(name) {
    if not award.subcontracts.has(name) { return none }
    if rule == :excluded { :excluded } else { :subcontract(name) }
  } else {
    match rule {
      :charged => :charged
      :excluded => :excluded
      :subcontract => none
    }
  }
}

// An expense that names a subcontract counts toward its first portion in any category that isn't
// excluded, so the choice of a category can't get around that limit.
internal fn Rules.treatment(self, award: Award, expense: Expense) -> Treatment {
  claim if proper_treatment(expense, award, self) is some(proper) {
    succeeds and result == proper
  } else {
    fails
  }

  rule = @categories.get(expense.category)
    else fail Mistake.unknown_category(expense.id, expense.category)
  if expense.subcontract is some(name) and not award.subcontracts.has(name) {
    fail Mistake.unknown_subcontract(expense.id, name)
  }

  match (rule, expense.subcontract) {
    (:excluded, _) => :excluded
    (:charged | :subcontract, some(name)) => :subcontract(name)
    (:charged, none) => :charged
    (:subcontract, none) => fail Mistake.unnamed_subcontract(expense.id)
  }
}
