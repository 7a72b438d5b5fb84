// Restates expenses as they should have been booked.

import ./books { Award, Expense, Mistake, Name, Reclassification, ReclassificationProblem, Rules }
import ./money { Money }
import ./refunds { Refunded }

// The reclassifications, by the id of the expense that they name.
pub data Changes {
  all: Map<Name, List<Reclassification>>,
  whole: Map<Name, List<Reclassification>>,  // Those that take some refunds along.
}

pub fn Changes.new(listed: [Reclassification], refunded: Refunded) -> Changes {
  claim every id: Name {
    (result.all.get(id) else []) == listed.filter(change => change.expense == id)
  }

  claim every id: Name {
    if refunded.has(id) {
      (result.whole.get(id) else [])
        == listed.filter(change => change.expense == id and change.amount is none)
    }
  }

  whole = listed.filter(change => change.amount is none and refunded.has(change.expense))
  prove every id: Name {
    if refunded.has(id) {
      whole.filter(change => change.expense == id)
        == listed.filter(change => change.expense == id and change.amount is none)
    }
  }

  Changes {
    all: listed.group_by(change => change.expense),
    whole: whole.group_by(change => change.expense),
  }
}

// Returns those that move some or all of an expense, or of a refund.
pub fn Changes.to(self, expense: Expense) -> [Reclassification] {
  if expense.reverses is some(id) { @whole.get(id) else [] } else { @all.get(expense.id) else [] }
}

// Whether `part` could be some or all of `whole`, under any category and subcontract.
pub spec fn is_part_of(part: Expense, whole: Expense) -> Bool {
  part.id == whole.id
    and part.award == whole.award
    and part.date == whole.date
    and part.reverses == whole.reverses
    and min(whole.amount, 0) <= part.amount <= max(whole.amount, 0)
}

pub spec fn moved_part(expense: Expense, change: Reclassification) -> Expense {
  Expense {
    id: expense.id,
    award: expense.award,
    date: expense.date,
    amount: change.amount else expense.amount,
    category: change.category,
    subcontract: change.subcontract,
    reverses: expense.reverses,
  }
}

// Whether the parts that are moved have the expense's sign, and add up to no more than it.
pub spec fn can_split(expense: Expense, changes: [Reclassification]) -> Bool {
  moved = changes.map(change => moved_part(expense, change))
  (every part in moved { is_part_of(part, expense) })
    and min(expense.amount.units, 0) <= books.total_of(moved) <= max(expense.amount.units, 0)
}

// The part that each of an expense's reclassifications moves, and then any that stays as booked.
pub spec fn parts_of(expense: Expense, changes: [Reclassification]) -> List<Expense> {
  if changes.size == 0 { return [expense] }

  moved = changes.map(change => moved_part(expense, change))
  booked = expense.amount.units
  rest = booked - books.total_of(moved)
  if 0 < rest <= booked or booked <= rest < 0 {
    moved + [Expense { ..expense, amount: Money.units(rest) }]
  } else {
    moved
  }
}

// Whether a reclassification gives its part a proper category and subcontract, and leaves no doubt
// about whether it stays in the one that it was booked to.
pub spec fn is_well_filed(
  change: Reclassification,
  expense: Expense,
  award: Award,
  rules: Rules,
) -> Bool {
  if books.proper_treatment(moved_part(expense, change), award, rules) is none { return false }

  if change.subcontract is not none {
    not change.leaves_subcontract
  } else {
    change.leaves_subcontract
      or expense.subcontract is none
      or rules.categories.get(change.category) != :charged
  }
}

// What some reclassifications give as their amounts, in cents.
pub spec fn stated_total(changes: [Reclassification]) -> Int {
  changes.sum(change => (change.amount else 0).units)
}

// Whether an expense's reclassifications have no mistake that `check` looks for.
pub spec fn passes(
  expense: Expense,
  changes: Changes,
  refunded: Refunded,
  award: Award,
  rules: Rules,
) -> Bool {
  (expense.reverses is none or (changes.all.get(expense.id) else []).size == 0)
    and (if refunded.get(expense.id) is some(rest) {
      stated_total(changes.to(expense)) <= rest.amount.units
    })
    and every change in changes.to(expense) { is_well_filed(change, expense, award, rules) }
}

// Checks each reclassification of an award's expenses against their refunds and the rules. Once
// they're restated, a mistake would look like the expense's own.
pub fn check(
  expenses: [Expense],
  changes: Changes,
  refunded: Refunded,
  award: Award,
  rules: Rules,
) {
  claim succeeds == every expense in expenses { passes(expense, changes, refunded, award, rules) }

  for expense in expenses {
    if expense.reverses is some(reversed) and (changes.all.get(expense.id) else []).size > 0 {
      fail Mistake.bad_reclassification(expense.id, :moves_refund(reversed))
    }

    moves = changes.to(expense)
    if refunded.get(expense.id) is some(rest)
        and moves.sum(change => i128((change.amount else 0).units)) > rest.amount.units {
      fail Mistake.bad_reclassification(expense.id, :moves_refunded_part)
    }

    for change in moves {
      if problem_with(change, expense, award, rules) is some(problem) {
        fail Mistake.bad_reclassification(change.expense, problem)
      }
    }
  }
}

fn problem_with(
  change: Reclassification,
  expense: Expense,
  award: Award,
  rules: Rules,
) -> ReclassificationProblem? {
  rule = rules.categories.get(change.category) else return :unknown_category(change.category)
  match (change.subcontract, expense.subcontract) {
    (some(name), _) if change.leaves_subcontract => :leaves_and_names(name)
    (some(name), _) if not award.subcontracts.has(name) => :unknown_subcontract(name)
    (none, _) if rule == :subcontract => :unnamed_subcontract
    // A name that was only forgotten would put all of the cost in the base.
    (none, some(name)) if rule == :charged and not change.leaves_subcontract => :might_leave(name)
    else => none
  }
}

pub fn restate(expenses: [Expense], changes: Changes) -> List<Expense> {
  claim succeeds == every expense in expenses { can_split(expense, changes.to(expense)) }

  // A reclassification never creates or loses money.
  claim if succeeds { books.total_of(result) == books.total_of(expenses) }
  claim if succeeds { books.gross_of(result) == books.gross_of(expenses) }
  claim if succeeds {
    result == expenses.flat_map(expense => parts_of(expense, changes.to(expense)))
  }

  var restated = List<Expense>()
  for expense in expenses { restated.append(split(expense, changes.to(expense))) }

  restated
}

// Each change takes its part from the expense as it was booked, so their order doesn't matter.
fn split(expense: Expense, changes: [Reclassification]) -> List<Expense> {
  claim succeeds == can_split(expense, changes)
  claim if succeeds { result == parts_of(expense, changes) }
  claim if succeeds { books.total_of(result) == expense.amount.units }
  claim if succeeds { books.gross_of(result) == money.magnitude(expense.amount) }
  claim if succeeds {
    every part in result { is_part_of(part, expense) }
  }

  var parts = List<Expense>(), rest = expense
  for at, change in changes {
    invariant parts == changes[..at].map(done => moved_part(expense, done))
    invariant books.total_of(parts) + rest.amount.units == expense.amount.units
    invariant books.gross_of(parts) + money.magnitude(rest.amount)
      == money.magnitude(expense.amount)
    invariant is_part_of(rest, expense) and every part in parts { is_part_of(part, expense) }

    amount = change.amount else expense.amount
    if not (min(rest.amount, 0) <= amount <= max(rest.amount, 0)) {
      fail Mistake.moves_too_much(change.expense)
    }

    rest.amount -= amount
    parts.push(Expense {
      ..expense,
      amount,
      category: change.category,
      subcontract: change.subcontract,
    })
  }

  if rest.amount != 0 or changes.is_empty() { parts.push(rest) }
  parts
}
