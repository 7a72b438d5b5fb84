import ./helpers { books_of, day, each_march, research, spent }

// The final rates fall from 55% in 2023 to 48% in 2024, where those of `books_of` rise. The
// provisional base is 120,000 in 2023 and 55,000 in 2024, and the expenses are 240,000.
fn falling_rates() -> Books {
  var input = books_of([
    spent("1", "2023-03-01", 100_000, "supplies"),
    spent("2", "2023-04-01", 40_000, "equipment"),
    spent("3", "2023-05-01", 20_000, "subcontracts", "lab"),
    spent("4", "2024-05-01", 30_000, "subcontracts", "lab"),
    spent("5", "2024-06-01", 50_000, "supplies"),
  ])

  input.final_rates[0].percent = 55
  input.final_rates[1].percent = 48
  input.awards[0].ceiling = 400_000
  input
}

// Returns the first award's adjustment, its remaining budget and the overhead that's absorbed.
fn outcome(input: Books) -> List<Money> {
  settlement = finalize(input)[0]
  [
    settlement.adjustment,
    settlement.final.billing.remaining,
    settlement.final.billing.absorbed_overhead,
  ]
}

test "each year's final rate replaces the provisional one" {
  expect outcome(falling_rates()) == [4900, 67_600, 0]
}

test "a lower final rate pays the sponsor back" {
  expect outcome(Books { ..falling_rates(), final_rates: [research("2023-01-01", "", 40)] })
    == [-17_500, 90_000, 0]
}

test "with no final rates, nothing changes" {
  expect outcome(Books { ..falling_rates(), final_rates: [] }) == [0, 72_500, 0]
}

test "a settlement says whether it still rests on a provisional rate" {
  var input = falling_rates()
  expect not finalize(input)[0].awaits_final_rates
  input.final_rates.truncate(1)
  expect finalize(input)[0].awaits_final_rates
}

test "what's left for research leaves room for overhead at the highest rate ahead" {
  var input = falling_rates()
  expect finalize(input)[0].left_for_research == 45_066.66
  input.expenses.push(spent("6", "2025-01-01", 45_066.66, "supplies"))
  expect outcome(input) == [4900, 0.01, 0]
}

fn for_research(input: Books) -> (Money, Percent) {
  settlement = finalize(input)[0]
  (settlement.left_for_research, settlement.latest_percent)
}

// It spends 100,000 in 2024, and its only final rate runs through 2030.
fn final_for_years(percent: Percent) -> Books {
  Books {
    ..books_of(each_march([2024], 100_000)),
    final_rates: [research("2023-01-01", "2030-12-31", percent)],
  }
}

test "what's left for research allows for a final rate that's still in force" {
  expect finalize(final_for_years(60))[0].final.billing.remaining == 340_000
  expect for_research(final_for_years(60)) == (212_500, 60)
}

test "what's left for research allows for a provisional rate that outlasts a lower final one" {
  var input = final_for_years(45)
  expect finalize(input)[0].final.billing.remaining == 355_000
  expect for_research(input) == (236_666.66, 50)
  input.provisional_rates[0].through = day("2030-12-31")
  expect for_research(input) == (244_827.58, 45)
}

test "what's left for research goes by the days from the latest expense on" {
  expect for_research(books_of([])) == (322_580.64, 55)
  expect for_research(books_of([spent("E", "2025-01-01", 100_000, "supplies")])) == (233_333.33, 50)

  last = spent("E", "2024-12-31", 100_000, "supplies")
  expect for_research(books_of([last])) == (222_580.64, 55)
  refund = Expense { ..spent("R", "2025-02-01", -10_000, "supplies"), reverses: "E" }
  expect for_research(books_of([last, refund])) == (232_580.64, 55)
}

test "what's left for research starts from an excluded expense, or a refund that names nothing" {
  for (last, remaining, left) in [
    (spent("Q", "2025-03-01", 1000, "equipment"), Money(344_000), Money(229_333.33)),
    (spent("R", "2025-03-01", -1000, "supplies"), Money(346_500), Money(231_000)),
  ] {
    input = books_of(each_march([2024], 100_000) + [last])
    expect finalize(input)[0].awaits_final_rates
    expect finalize(input)[0].final.billing.remaining == remaining
    expect for_research(input) == (left, 50)
  }
}

test "what's left for research counts a day with only a final rate, where an expense is refused" {
  var input = books_of(each_march([2024], 100_000))
  input.provisional_rates[0].through = day("2025-12-31")
  input.final_rates.push(research("2030-01-01", "2030-12-31", 70))
  expect finalize(input)[0].final.billing.remaining == 345_000
  expect for_research(input) == (202_941.17, 70)
  input.expenses.push(spent("F", "2030-03-01", 1, "supplies"))
  expect helpers.refusal(input) == "expense F: no provisional rate covers 2030-03-01"
}

test "equal rates can give an adjustment, if their periods are cut differently" {
  var input = books_of(each_march([2023, 2024], 100.01))
  for edit rate in input.final_rates { rate.percent = 50 }
  expect finalize(input)[0].adjustment == 0.01
}

test "a period is rounded once, even if a final one cuts it in two" {
  var input = Books {
    ..falling_rates(),
    final_rates: [research("2024-01-01", "2024-12-31", 48)],
    expenses: [
      spent("1", "2023-12-31", 0.01, "supplies"),
      spent("2", "2025-01-01", 0.01, "supplies"),
    ],
  }

  expect finalize(input)[0].final.lines.map(line => line.overhead) == [0.01]
  input.expenses.push(spent("3", "2024-06-01", 100, "supplies"))
  expect finalize(input)[0].final.lines.map(line => line.overhead) == [0.01, 48]
}

test "buying equipment in a year with a final rate adds no overhead to the years around it" {
  input = Books {
    ..falling_rates(),
    final_rates: [research("2024-01-01", "2024-12-31", 48)],
    expenses: [
      spent("1", "2023-12-31", 100.01, "supplies"),
      spent("2", "2024-06-01", 5000, "equipment"),
      spent("3", "2025-01-01", 100.01, "supplies"),
    ],
  }

  settlement = finalize(input)[0]
  expect settlement.final.billing.overhead == 100.01
  expect settlement.adjustment == 0
}

test "a ceiling limits the adjustment" {
  var input = falling_rates()
  input.awards[0].ceiling = 330_000
  expect outcome(input) == [2500, 0, 2400]
}

test "a lower rate shrinks what's absorbed before it pays the sponsor back" {
  var input = Books { ..falling_rates(), final_rates: [research("2023-01-01", "", 40)] }
  input.awards[0].ceiling = 315_000
  expect outcome(input) == [-5000, 5000, 0]
}

test "a locked rate is kept, whether the final one is higher or lower" {
  var input = falling_rates()
  input.awards[0].rate = :locked(52)
  expect outcome(input) == [0, 69_000, 0]
}

test "an award can have its own first portion" {
  var input = falling_rates()
  input.awards[0].first_portion = 50_000
  expect finalize(input)[0].final.base == 200_000
}

test "a subcontract's expenses share its first portion in any category that isn't excluded" {
  var input = falling_rates()
  input.expenses[3].category = "supplies"
  expect finalize(input)[0].final.base == 175_000
  input.expenses[2].category = "equipment"
  expect finalize(input)[0].final.lines.map(line => line.base) == [100_000, 75_000]
}

test "the same subcontract under two awards gets two first portions" {
  var input = books_of([
    spent("1", "2023-03-01", 30_000, "supplies", "lab"),
    Expense { ..spent("2", "2024-03-01", 30_000, "supplies", "lab"), award: "B" },
  ])

  input.awards.push(Award { ..input.awards[0], id: "B" })
  expect finalize(input).map(settlement => (settlement.final.base, settlement.adjustment))
    == [(25_000, -500), (25_000, 1250)]
}

fn finalize_with(extra: Expense) -> List<Settlement> {
  var input = falling_rates()
  input.expenses.push(extra)
  finalize(input)
}

test "a mistake in an expense is refused" {
  good = spent("6", "2023-01-01", 1, "supplies")
  expect finalize_with(good).size == 1
  expect finalize_with(Expense { ..good, id: "5" }) fails Mistake.repeated_expense("5")
  expect finalize_with(Expense { ..good, award: "B" }) fails Mistake.unknown_award("6", "B")
  expect finalize_with(Expense { ..good, category: "Supplies" }) fails Mistake.unknown_category(
    "6",
    "Supplies",
  )
  expect finalize_with(Expense {
    ..good,
    category: "subcontracts",
  }) fails Mistake.unnamed_subcontract("6")

  expect finalize_with(Expense { ..good, subcontract: "Lab" }) fails Mistake.unknown_subcontract(
    "6",
    "Lab",
  )
  expect finalize_with(Expense { ..good, date: day("2022-12-31") }) fails Mistake.no_rate("6", _)
  expect finalize_with(Expense {
    ..good,
    amount: Money.units(Int.max_value()),
  }) fails Mistake.too_large("A")
}

// Past `bounds.safe_amount`, the claims on `finalize` allow it to refuse any books as too large.
test "books are only too large once a total doesn't fit" {
  largest = Money.units(Int.max_value())
  var input = Books {
    ..falling_rates(),
    expenses: [spent("1", "2023-03-01", 50_000_000_000_000_000, "supplies")],
  }

  input.awards[0].ceiling = largest
  expect outcome(input) == [2_500_000_000_000_000, largest - 77_500_000_000_000_000, 0]
  input.expenses.push(spent("2", "2023-03-01", largest - 77_500_000_000_000_000, "equipment"))
  expect outcome(input) == [2_500_000_000_000_000, 0, 0]
  input.expenses.push(spent("3", "2023-03-01", 0.01, "equipment"))
  expect finalize(input) fails Mistake.too_large("A")
}

test "an unknown activity is refused, even before anything is spent" {
  var input = Books { ..falling_rates(), expenses: [] }
  input.awards[0].rate = :activity("reserch")
  expect finalize(input) fails Mistake.unknown_activity("A")
}

test "an award that's listed twice is refused" {
  input = falling_rates()
  expect finalize(Books {
    ..input,
    awards: input.awards + input.awards,
  }) fails Mistake.repeated_award("A")
}

fn reclassified(changes: [Reclassification]) -> Books {
  Books { ..falling_rates(), reclassifications: changes }
}

test "a reclassification changes the final base, and not what was billed before" {
  input = reclassified([Reclassification { expense: "2", category: "supplies" }])
  expect finalize(input)[0].provisional == finalize(falling_rates())[0].provisional
  expect outcome(input) == [26_900, 45_600, 0]
}

test "an expense can be split between categories" {
  input = reclassified([
    Reclassification { expense: "1", amount: 8000, category: "equipment" },
    Reclassification { expense: "1", amount: 3000, category: "subcontracts", subcontract: "lab" },
  ])

  expect finalize(input)[0].final.lines.map(line => line.base) == [112_000, 52_000]
}

test "taking an expense out of a subcontract passes its first portion on to a later year" {
  input = reclassified([Reclassification { expense: "3", category: "equipment" }])
  expect finalize(input)[0].final.lines.map(line => line.base) == [100_000, 75_000]
}

test "a locked rate applies to the rebuilt base" {
  var input = reclassified([Reclassification { expense: "5", category: "equipment" }])
  input.awards[0].rate = :locked(10)
  expect outcome(input) == [-5000, 147_500, 0]
}

test "no more can be moved than an expense has" {
  all = Reclassification { expense: "2", category: "supplies" }
  cent = Reclassification { ..all, amount: 0.01 }
  expect finalize(reclassified([all, cent])) fails Mistake.moves_too_much("2")
  expect finalize(reclassified([cent, all])) fails Mistake.moves_too_much("2")
  expect finalize(reclassified([
    Reclassification { ..all, amount: each(40_000.01, -0.01) },
  ])) fails Mistake.moves_too_much("2")
}

test "a reclassification has to name a known expense, category and subcontract" {
  expect finalize(reclassified([
    Reclassification { expense: "9", category: "supplies" },
  ])) fails Mistake.unknown_expense("9")
  expect finalize(reclassified([
    Reclassification { expense: "2", category: "toys" },
  ])) fails Mistake.bad_reclassification("2", :unknown_category("toys"))
  expect finalize(reclassified([
    Reclassification { expense: "2", category: "supplies", subcontract: "lbo" },
  ])) fails Mistake.bad_reclassification("2", :unknown_subcontract("lbo"))
  expect finalize(reclassified([
    Reclassification {
      expense: "3",
      category: "subcontracts",
      leaves_subcontract: each(false, true),
    },
  ])) fails Mistake.bad_reclassification("3", :unnamed_subcontract)
}
