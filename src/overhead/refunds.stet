// Ties each refund that names an expense to that expense.

import time { Date }
import ./books { Expense, Mistake, Name, RefundProblem }

// Each expense that a refund names, by its id, with its amount less its refunds.
pub type Refunded = Map<Name, Expense>

pub spec fn is_named(id: Name, expenses: [Expense]) -> Bool {
  any refund in expenses { refund.reverses == id }
}

// An expense's amount less the refunds that name it, in cents.
pub spec fn net_of(expense: Expense, expenses: [Expense]) -> Int {
  expense.amount.units
    + expenses.sum(refund => if refund.reverses == expense.id { refund.amount.units } else { 0 })
}

pub spec fn can_reverse(refund: Expense, expense: Expense) -> Bool {
  refund.amount < 0
    and refund.date >= expense.date
    and refund.award == expense.award
    and refund.category == expense.category
    and refund.subcontract == expense.subcontract
}

pub spec fn named(id: Name, expenses: [Expense]) -> Expense? {
  expenses.first_where(expense => expense.id == id)
}

pub spec fn are_valid(expenses: [Expense]) -> Bool {
  every refund in expenses {
    if refund.reverses is some(id) {
      named(id, expenses) is some(expense)
        and can_reverse(refund, expense)
        and net_of(expense, expenses) >= 0
    }
  }
}

// The date that an expense counts on, which for a refund is that of any expense that it names.
pub spec fn proper_date(expense: Expense, expenses: [Expense]) -> Date {
  if expense.reverses is some(id) and named(id, expenses) is some(reversed) {
    reversed.date
  } else {
    expense.date
  }
}

// Whether `found` is the expense less its refunds among `listed`.
pub spec fn is_net(found: Expense, expense: Expense, listed: [Expense]) -> Bool {
  found == Expense { ..expense, amount: found.amount }
    and found.amount.units == net_of(expense, listed)
}

// Whether `refunded` has each of the expenses that's named, less its refunds among `listed`.
pub spec fn is_index_of(refunded: Refunded, expenses: [Expense], listed: [Expense]) -> Bool {
  every id: Name {
    if is_named(id, expenses) and named(id, expenses) is some(expense) {
      refunded.get(id) is some(found) and is_net(found, expense, listed)
    } else {
      not refunded.has(id)
    }
  }
}

// Checks each refund against the expense that it names, which may be anywhere in the list.
pub fn deduct(expenses: [Expense]) -> Refunded {
  claim succeeds == are_valid(expenses)
  claim if succeeds { is_index_of(result, expenses, expenses) }

  var refunded = named_expenses(expenses)
  for at, refund in expenses {
    invariant is_index_of(refunded, expenses, expenses[..at])
    invariant every done in expenses[..at] {
      if done.reverses is some(id) {
        named(id, expenses) is some(expense)
          and can_reverse(done, expense)
          and net_of(expense, expenses[..at]) >= 0
      }
    }

    id = refund.reverses else continue
    edit rest = refunded.get(id) else fail Mistake.bad_refund(refund.id, id, :unknown_expense)
    if problem_with(refund, rest) is some(problem) {
      fail Mistake.bad_refund(refund.id, id, problem)
    }

    rest.amount += refund.amount
  }

  refunded
}

fn named_expenses(expenses: [Expense]) -> Refunded {
  claim is_index_of(result, expenses, [])

  ids = Set<Name>.of(expenses.filter_map(refund => refund.reverses))
  var found = Refunded()
  for at, expense in expenses {
    invariant every id: Name {
      found.get(id) == if ids.has(id) { named(id, expenses[..at]) } else { none }
    }

    if ids.has(expense.id) and not found.has(expense.id) { found[expense.id] = expense }
  }

  found
}

// `rest` is the refund's expense, less the refunds that are listed before this one.
fn problem_with(refund: Expense, rest: Expense) -> RefundProblem? {
  if refund.amount >= 0 { return :not_negative }
  if rest.amount < 0 { return :reverses_refund }
  if refund.date < rest.date { return :too_early }
  if refund.award != rest.award { return :other_award }
  if refund.category != rest.category { return :other_category }
  if refund.subcontract != rest.subcontract { return :other_subcontract }
  if rest.amount + refund.amount < 0 { :too_much } else { none }
}
