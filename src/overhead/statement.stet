// Prices an award's costs, at one stage: their base, their overhead and who pays.

part proofs/statement

import time { Date }
import ./base { Charge, Cost }
import ./billing { Billing }
import ./money { Limit, Money }
import ./rates { Applied }

// A run of costs that bear one rate. Overhead is rounded once for each line, and not for each cost,
// so it doesn't depend on how finely the ledger is kept.
pub data Line {
  from: Date,     // The date of its first cost.
  through: Date,  // The date of its last.
  rate: Applied,
  direct: Money = 0,
  base: Money = 0,
  overhead: Money = 0,
}

pub data Statement { charges: List<Charge>, lines: List<Line>, base: Money, billing: Billing }

// Whether the lines hold all of the base, each part of it under the rate that its cost bears.
pub spec fn groups_by_rate(lines: [Line], charges: [Charge]) -> Bool {
  (every line in lines {
    any charge in charges { charge.cost.rate == line.rate }
  })
    and every rate: Applied {
      lines.sum(line => if line.rate == rate { line.base.units } else { 0 })
        == charges.sum(charge => if charge.cost.rate == rate { charge.chargeable.units } else { 0 })
    }
}

pub spec fn spans(line: Line, charge: Charge) -> Bool {
  line.from <= charge.cost.date <= line.through
}

// Whether a line runs from one charge's date to another's, and adds up the charges on those dates
// and between them, all of which bear its rate.
pub spec fn sums_up(line: Line, charges: [Charge]) -> Bool {
  line.from <= line.through
    and (any charge in charges { charge.cost.date == line.from })
    and (any charge in charges { charge.cost.date == line.through })
    and (every charge in charges {
      if spans(line, charge) { charge.cost.rate == line.rate }
    })
    and line.direct.units
      == charges.sum(charge => if spans(line, charge) { charge.cost.amount.units } else { 0 })
    and line.base.units
      == charges.sum(charge => if spans(line, charge) { charge.chargeable.units } else { 0 })
}

// Whether each charge is in just one line, and a new line only starts where the rate changes.
pub spec fn are_runs_of(lines: [Line], charges: [Charge]) -> Bool {
  (every line in lines { sums_up(line, charges) })
    and (every charge in charges {
      any line in lines { spans(line, charge) }
    })
    and (every j in 0..lines.size {
      every i in 0..j { lines[i].through < lines[j].from }
    })
    and (every i in 1..lines.size { lines[i - 1].rate != lines[i].rate })
}

pub spec fn has_one_rate_a_day(costs: [Cost]) -> Bool {
  every a in costs {
    every b in costs {
      if a.date == b.date { a.rate == b.rate }
    }
  }
}

pub spec fn is_priced(line: Line) -> Bool {
  money.is_percent_of(line.overhead, line.rate.percent, line.base)
}

// Whether each figure follows from the charges, and those from the rules.
pub spec fn is_sound(statement: Statement, ceiling: Limit, first_portion: Limit) -> Bool {
  base.follows_rules(statement.charges, first_portion)
    and groups_by_rate(statement.lines, statement.charges)
    and are_runs_of(statement.lines, statement.charges)
    and (every line in statement.lines { is_priced(line) })
    and statement.base == statement.charges.sum(charge => charge.chargeable)
    and statement.billing.direct == statement.charges.sum(charge => charge.cost.amount)
    and statement.billing.overhead == statement.lines.sum(line => line.overhead)
    and statement.billing.ceiling == ceiling
}

internal fn Statement.new(
  take costs: List<Cost>,
  ceiling: Limit,
  first_portion: Limit,
) -> Statement {
  proved require has_one_rate_a_day(costs)
  claim if succeeds {
    is_permutation(result.charges.map(charge => charge.cost), old costs)
  }

  claim if succeeds { is_sound(result, ceiling, first_portion) }
  claim if succeeds {
    result.billing.direct == (old costs).sum(cost => cost.amount)
  }

  charges = base.charges_for(costs, first_portion)
  proof permutation_sum(charges.map(charge => charge.cost), old costs, cost => cost.amount.units)
  lines = lines_for(charges)
  direct = money.total(charges, charge => charge.cost.amount)
  overhead = money.total(lines, line => line.overhead)
  chargeable = money.total(charges, charge => charge.chargeable)
  Statement { charges, lines, base: chargeable, billing: Billing(ceiling, direct, overhead) }
}

fn lines_for(charges: [Charge]) -> List<Line> {
  proved require every i in 1..charges.size { charges[i - 1].cost.date <= charges[i].cost.date }
  proved require has_one_rate_a_day(charges.map(charge => charge.cost))
  claim if succeeds { groups_by_rate(result, charges) }
  claim if succeeds { are_runs_of(result, charges) }
  claim if succeeds {
    every line in result { is_priced(line) }
  }

  var lines = List<Line>()
  for at, charge in charges {
    invariant groups_by_rate(lines, charges[..at])
    invariant are_runs_of(lines, charges[..at])

    cost = charge.cost
    spec before = lines
    prove every earlier in charges[..at] { earlier.cost.date <= cost.date }
    prove every earlier in charges[..at] {
      if earlier.cost.date == cost.date { earlier.cost.rate == cost.rate }
    }

    if lines.last()?.rate != cost.rate {
      lines.push(Line { from: cost.date, through: cost.date, rate: cost.rate })
    }

    edit line = lines[lines.size - 1]
    line.through = cost.date
    line.direct = money.add(line.direct, cost.amount)
    line.base = money.add(line.base, charge.chargeable)
    proof one_more_charge(before, lines, charges[..at], charge)
    prove charges[..at] + [charge] == charges[..at + 1]
  }

  lines.map(line => Line { ..line, overhead: money.percent_of(line.rate.percent, line.base) })
}
