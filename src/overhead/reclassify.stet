// Restates expenses as they should have been booked.

import ./books { Expense, Mistake, Name, Reclassification, ReclassificationProblem, Rules }
import ./money { Money }

// Whether `part` could be some or all of `whole`, under any category and subcontract.
pub spec fn is_part_of(part: Expense, whole: Expense) -> Bool {
  part.id == whole.id
    and part.award == whole.award
    and part.date == whole.date
    and min(whole.amount, 0) <= part.amount <= max(whole.amount, 0)
}

pub spec fn moved_part(expense: Expense, change: Reclassification) -> Expense {
  Expense {
    id: expense.id,
    award: expense.award,
    date: expense.date,
    amount: change.amount else expense.amount,
    category: change.category,
    subcontract: change.subcontract,
  }
}

// Whether the parts that are moved have the expense's sign, and add up to no more than it.
pub spec fn can_split(expense: Expense, changes: [Reclassification]) -> Bool {
  moved = changes.map(change => moved_part(expense, change))
  (every part in moved { is_part_of(part, expense) })
    and min(expense.amount.units, 0) <= books.total_of(moved) <= max(expense.amount.units, 0)
}

// The part that each of an expense's reclassifications moves, and then any that stays as booked.
pub spec fn parts_of(expense: Expense, changes: [Reclassification]) -> List<Expense> {
  if changes.size == 0 { return [expense] }

  moved = changes.map(change => moved_part(expense, change))
  booked = expense.amount.units
  rest = booked - books.total_of(moved)
  if 0 < rest <= booked or booked <= rest < 0 {
    moved + [Expense { ..expense, amount: Money.units(rest) }]
  } else {
    moved
  }
}

// Whether a reclassification leaves no doubt about the subcontract that its part ends up in.
pub spec fn is_clear(change: Reclassification, expense: Expense, rules: Rules) -> Bool {
  if change.subcontract is not none {
    not change.leaves_subcontract
  } else {
    change.leaves_subcontract
      or expense.subcontract is none
      or rules.categories.get(change.category) != :charged
  }
}

// Checks where each reclassification of these expenses sends its part.
pub fn check(expenses: [Expense], changes: Map<Name, List<Reclassification>>, rules: Rules) {
  claim succeeds == every expense in expenses {
    every change in changes.get(expense.id) else [] { is_clear(change, expense, rules) }
  }

  for expense in expenses {
    for change in changes.get(expense.id) else [] {
      if problem_with(change, expense, rules) is some(problem) {
        fail Mistake.bad_reclassification(expense.id, problem)
      }
    }
  }
}

fn problem_with(
  change: Reclassification,
  expense: Expense,
  rules: Rules,
) -> ReclassificationProblem? {
  rule = rules.categories.get(change.category)
  match (change.subcontract, expense.subcontract) {
    (some(name), _) if change.leaves_subcontract => :leaves_and_names(name)
    // A name that was only forgotten would put all of the cost in the base.
    (none, some(name)) if rule == :charged and not change.leaves_subcontract => :might_leave(name)
    else => none
  }
}

// `changes` has each expense's reclassifications, by its id.
pub fn restate(expenses: [Expense], changes: Map<Name, List<Reclassification>>) -> List<Expense> {
  claim succeeds
    == every expense in expenses { can_split(expense, changes.get(expense.id) else []) }

  // A reclassification never creates or loses money.
  claim if succeeds { books.total_of(result) == books.total_of(expenses) }
  claim if succeeds { books.gross_of(result) == books.gross_of(expenses) }
  claim if succeeds {
    result == expenses.flat_map(expense => parts_of(expense, changes.get(expense.id) else []))
  }

  var restated = List<Expense>()
  for expense in expenses {
    restated.append(split(expense, changes.get(expense.id) else []))
  }

  restated
}

// Each change takes its part from the expense as it was booked, so their order doesn't matter.
fn split(expense: Expense, changes: [Reclassification]) -> List<Expense> {
  claim succeeds == can_split(expense, changes)
  claim if succeeds { result == parts_of(expense, changes) }
  claim if succeeds { books.total_of(result) == expense.amount.units }
  claim if succeeds { books.gross_of(result) == money.magnitude(expense.amount) }
  claim if succeeds {
    every part in result { is_part_of(part, expense) }
  }

  var parts = List<Expense>(), rest = expense
  for at, change in changes {
    invariant parts == changes[..at].map(done => moved_part(expense, done))
    invariant books.total_of(parts) + rest.amount.units == expense.amount.units
    invariant books.gross_of(parts) + money.magnitude(rest.amount)
      == money.magnitude(expense.amount)
    invariant is_part_of(rest, expense) and every part in parts { is_part_of(part, expense) }

    amount = change.amount else expense.amount
    if not (min(rest.amount, 0) <= amount <= max(rest.amount, 0)) {
      fail Mistake.moves_too_much(expense.id)
    }

    rest.amount -= amount
    parts.push(Expense {
      ..expense,
      amount,
      category: change.category,
      subcontract: change.subcontract,
    })
  }

  if rest.amount != 0 or changes.is_empty() { parts.push(rest) }
  parts
}
