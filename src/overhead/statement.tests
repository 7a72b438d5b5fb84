import ./base { Treatment }
import ./helpers { day }

const rate_2023 = Applied { source: :final, percent: 50, from: day("2023-01-01") }
const rate_2024 = Applied { source: :provisional, percent: 60, from: day("2024-01-01") }

fn cost(date: Str, amount: Money, treatment: Treatment = :charged) -> Cost {
  rate = if date.starts_with("2023") { rate_2023 } else { rate_2024 }
  Cost { expense: "E", date: day(date), amount, treatment, rate }
}

test "each rate has a line, and a first portion is shared between them" {
  costs: List<Cost> = [
    cost("2024-03-01", 400, :subcontract("lab")),
    cost("2023-09-01", 200, :subcontract("lab")),
    cost("2023-05-01", 700, :excluded),
    cost("2023-02-01", 1000),
  ]

  statement = Statement(costs, ceiling: 2900, first_portion: 250)
  expect statement.lines.map(line => (line.rate, line.direct, line.base, line.overhead))
    == [(rate_2023, 1900, 1200, 600), (rate_2024, 400, 50, 30)]
  expect statement.lines[0].from == day("2023-02-01")
  expect statement.lines[0].through == day("2023-09-01")
  expect statement.base == 1250
  expect statement.billing == Billing(ceiling: 2900, direct: 2300, overhead: 630)
}

test "overhead is rounded once for a line" {
  pennies = List.filled(100, cost("2023-01-01", 0.01))
  expect Statement(pennies, ceiling: 9, first_portion: 0).billing.overhead == 0.50
}

test "an award with no costs has all of its budget" {
  statement = Statement([], ceiling: 900, first_portion: 0)
  expect statement.lines.is_empty() and statement.billing.remaining == 900
}
