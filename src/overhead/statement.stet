// Prices an award's costs, at one stage: their base, their overhead and who pays.

part proofs/statement

import time { Date }
import ./base { Charge, Cost }
import ./billing { Billing }
import ./bounds { overhead_multiple, safe_amount }
import ./money { Limit, Money, magnitude }
import ./rates { Applied }

// All of the costs that bear one period's rate. Overhead is rounded once for each line, and not for
// each cost, so it doesn't depend on how finely the ledger is kept. A provisional line's dates can
// surround a final line's.
pub data Line {
  from: Date,     // The date of its first cost.
  through: Date,  // The date of its last.
  rate: Applied,
  direct: Money = 0,
  base: Money = 0,
  overhead: Money = 0,
}

pub data Statement { charges: List<Charge>, lines: List<Line>, base: Money, billing: Billing }

pub spec fn is_in(charge: Charge, line: Line) -> Bool { charge.cost.rate == line.rate }

// Whether a line adds up all of the charges that bear its rate, and runs from the first one's date
// to the last one's.
pub spec fn sums_up(line: Line, charges: [Charge]) -> Bool {
  (any charge in charges { is_in(charge, line) and charge.cost.date == line.from })
    and (any charge in charges { is_in(charge, line) and charge.cost.date == line.through })
    and (every charge in charges {
      if is_in(charge, line) { line.from <= charge.cost.date <= line.through }
    })
    and line.direct.units
      == charges.sum(charge => if is_in(charge, line) { charge.cost.amount.units } else { 0 })
    and line.base.units
      == charges.sum(charge => if is_in(charge, line) { charge.chargeable.units } else { 0 })
}

// Whether each charge is in just one line, and the lines are in order of their first dates.
pub spec fn are_lines_of(lines: [Line], charges: [Charge]) -> Bool {
  (every line in lines { sums_up(line, charges) })
    and (every charge in charges {
      any line in lines { is_in(charge, line) }
    })
    and every j in 0..lines.size {
      every i in 0..j {
        lines[i].rate != lines[j].rate and lines[i].from <= lines[j].from
      }
    }
}

pub spec fn is_priced(line: Line) -> Bool {
  money.is_percent_of(line.overhead, line.rate.percent, line.base)
}

// Whether each figure follows from the charges, and those from the rules.
pub spec fn is_sound(statement: Statement, ceiling: Limit, first_portion: Limit) -> Bool {
  base.follows_rules(statement.charges, first_portion)
    and are_lines_of(statement.lines, statement.charges)
    and (every line in statement.lines { is_priced(line) })
    and statement.base == statement.charges.sum(charge => charge.chargeable)
    and statement.billing.direct == statement.charges.sum(charge => charge.cost.amount)
    and statement.billing.overhead == statement.lines.sum(line => line.overhead)
    and statement.billing.ceiling == ceiling
}

// What the charges come to if refunds are counted as spending.
pub spec fn gross_of(charges: [Charge]) -> Int {
  charges.sum(charge => magnitude(charge.cost.amount))
}

// Whether the costs and their rates are too small for any sum or product to overflow.
pub spec fn are_modest(costs: [Cost]) -> Bool {
  base.gross_of(costs) <= safe_amount.units
    and every cost in costs { cost.rate.percent <= bounds.safe_percent }
}

internal fn Statement.new(
  take costs: List<Cost>,
  ceiling: Limit,
  first_portion: Limit,
) -> Statement {
  claim if succeeds {
    is_permutation(result.charges.map(charge => charge.cost), old costs)
  }

  claim if succeeds { is_sound(result, ceiling, first_portion) }
  claim if succeeds {
    result.billing.direct == (old costs).sum(cost => cost.amount)
  }

  claim if are_modest(old costs) and ceiling <= safe_amount {
    succeeds and magnitude(result.billing.billed) <= bounds.safe_bill
  }

  charges = base.charges_for(costs, first_portion)
  proof permutation_sum(charges.map(charge => charge.cost), old costs, cost => cost.amount.units)
  proof permutation_sum(
    charges.map(charge => charge.cost),
    old costs,
    cost => magnitude(cost.amount),
  )
  lines = lines_for(charges)
  direct = money.total(charges, charge => charge.cost.amount)
  overhead = money.total(lines, line => line.overhead)
  chargeable = money.total(charges, charge => charge.chargeable)
  Statement { charges, lines, base: chargeable, billing: Billing(ceiling, direct, overhead) }
}

fn lines_for(charges: [Charge]) -> List<Line> {
  proved require every i in 1..charges.size { charges[i - 1].cost.date <= charges[i].cost.date }
  proved require every charge in charges { base.follows_treatment(charge) }
  claim if succeeds { are_lines_of(result, charges) }
  claim if succeeds {
    every line in result { is_priced(line) }
  }

  claim if are_modest(charges.map(charge => charge.cost)) {
    succeeds and result.sum(line => magnitude(line.overhead)) <= bounds.safe_overhead
  }

  prove gross_of(charges) == base.gross_of(charges.map(charge => charge.cost))
  var lines = Map<Applied, Line>()
  for at, charge in charges {
    invariant every rate, line in lines { line.rate == rate }
    invariant are_lines_of(lines.values(), charges[..at])
    invariant are_no_larger(lines.values(), charges[..at])

    cost = charge.cost
    spec before = lines.values()
    prove every earlier in charges[..at] { earlier.cost.date <= cost.date }
    prove gross_of(charges[..at]) + magnitude(cost.amount) <= gross_of(charges)
    edit line =
      lines.get_or_insert(cost.rate, Line { from: cost.date, through: cost.date, rate: cost.rate })
    line.through = cost.date
    line.direct = money.add(line.direct, cost.amount)
    line.base = money.add(line.base, charge.chargeable)
    proof one_more_charge(before, lines.values(), charges[..at], charge)
    prove charges[..at] + [charge] == charges[..at + 1]
  }

  priced = lines.values()
    .map(line => Line { ..line, overhead: money.percent_of(line.rate.percent, line.base) })
  prove if are_modest(charges.map(charge => charge.cost)) {
    priced.sum(line => magnitude(line.overhead))
      <= overhead_multiple * lines.values().sum(line => magnitude(line.base))
  } by {
    overhead_is_bounded(lines.values(), priced)
  }

  priced
}
