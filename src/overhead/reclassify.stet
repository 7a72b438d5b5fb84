// Restates expenses as they should have been booked.

import ./books { Expense, Mistake, Name, Reclassification }

// Whether `part` could be some or all of `whole`, under any category and subcontract.
pub spec fn is_part_of(part: Expense, whole: Expense) -> Bool {
  part.id == whole.id
    and part.award == whole.award
    and part.date == whole.date
    and min(whole.amount, 0) <= part.amount <= max(whole.amount, 0)
}

// `changes` has each expense's reclassifications, by its id.
pub fn restate(expenses: [Expense], changes: Map<Name, List<Reclassification>>) -> List<Expense> {
  // A reclassification never creates or loses money.
  claim if succeeds { books.total_of(result) == books.total_of(expenses) }

  var restated = List<Expense>()
  for expense in expenses {
    restated.append(split(expense, changes.get(expense.id) else []))
  }

  restated
}

// Each change takes its part from the expense as it was booked, so their order doesn't matter.
fn split(expense: Expense, changes: [Reclassification]) -> List<Expense> {
  claim if succeeds { books.total_of(result) == expense.amount.units }
  claim if succeeds {
    every part in result { is_part_of(part, expense) }
  }

  var parts = List<Expense>(), rest = expense
  for change in changes {
    invariant books.total_of(parts) + rest.amount.units == expense.amount.units
    invariant is_part_of(rest, expense) and every part in parts { is_part_of(part, expense) }

    amount = change.amount else expense.amount
    if not (min(rest.amount, 0) <= amount <= max(rest.amount, 0)) {
      fail Mistake.moves_too_much(expense.id)
    }

    rest.amount -= amount
    parts.push(Expense {
      ..expense,
      amount,
      category: change.category,
      subcontract: change.subcontract,
    })
  }

  if rest.amount != 0 or changes.is_empty() { parts.push(rest) }
  parts
}
