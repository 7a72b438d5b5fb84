part of overhead

proof fn lines_bear_their_dates_rates(sheet: Statement, stage: Stage, award: Award, input: Books) {
  require has_proper_costs(sheet.charges, stage, award, input)
  require statement.are_runs_of(sheet.lines, sheet.charges)
  claim every line in sheet.lines { rate_at(stage, line.from, award, input) == line.rate }

  spec costs = sheet.charges.map(charge => some(charge.cost))
  spec proper =
    expenses_at(stage, award, input).map(expense => proper_cost(expense, stage, award, input))
  permutation_all(costs, proper, found => if found is some(cost) {
    rate_at(stage, cost.date, award, input) == cost.rate
  } else {
    true
  })

  prove every i, charge in sheet.charges {
    costs[i] == charge.cost and rate_at(stage, charge.cost.date, award, input) == charge.cost.rate
  }
}

proof fn periods_have_one_line(
  sheet: Statement,
  stage: Stage,
  award: Award,
  input: Books,
  schedule: Schedule,
) {
  spec lines = sheet.lines

  require has_proper_costs(sheet.charges, stage, award, input)
  require statement.are_runs_of(lines, sheet.charges), is_schedule_of(schedule, input)

  claim rounds_once(lines, stage)

  lines_bear_their_dates_rates(sheet, stage, award, input)
  prove every j in 0..lines.size {
    every i in 0..j {
      if lines[i].rate == lines[j].rate {
        stage == :final
          and lines[i].rate.source == :provisional
          and lines[i + 1].rate.source == :final
      }
    }
  } by {
    prove lines[i].from <= lines[i + 1].from <= lines[j].from
    rates.period_is_unbroken(
      schedule,
      award.rate,
      stage,
      lines[i].from,
      lines[i + 1].from,
      lines[j].from,
    )
  }
}
