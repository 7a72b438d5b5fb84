import ./books { Award, Reclassification }
import ./helpers { base_and_adjustment, books_of, day, spent }
import ./overhead { finalize }

fn purchase() -> Expense { spent("P", "2023-03-01", 10_000, "supplies") }

fn refund() -> Expense {
  Expense { ..spent("R", "2024-03-01", -10_000, "supplies"), reverses: "P" }
}

const to_equipment = Reclassification { expense: "P", category: "equipment" }

test "a purchase that's refunded in a later year costs nothing" {
  input = books_of([purchase(), refund()])
  expect base_and_adjustment(input) == [0, 0]
  expect finalize(input)[0].final.billing.remaining == 500_000
}

test "a refunded purchase costs nothing when it's moved to equipment" {
  input = books_of([purchase(), refund()], [to_equipment])
  expect base_and_adjustment(input) == [0, 0]
  expect finalize(input)[0].final.billing.remaining == 500_000
}

test "a refund that names nothing keeps its own date and category" {
  expenses: List<Expense> = [purchase(), Expense { ..refund(), reverses: none }]
  expect base_and_adjustment(books_of(expenses)) == [0, -700]
  expect base_and_adjustment(books_of(expenses, [to_equipment])) == [-10_000, -5500]
}

// A tenth of the purchase is refunded, and the refund is listed first.
fn partly_refunded(moved: [overhead.Money]) -> books.Books {
  books_of(
    [Expense { ..refund(), amount: -1000 }, purchase()],
    moved.map(amount => Reclassification { ..to_equipment, amount }),
  )
}

test "moving an amount leaves the refunds as booked" {
  settlement = finalize(partly_refunded([6000]))[0]
  expect settlement.provisional.billing.overhead == 4500
  expect settlement.final.billing.overhead == 1440
  expect base_and_adjustment(partly_refunded([6000])) == [3000, -3060]
  expect base_and_adjustment(partly_refunded([9000])) == [0, -4500]
}

test "a subcontract's refund frees its first portion from its expense's date" {
  settlement = finalize(books_of([
    spent("S1", "2023-03-01", 25_000, "subcontracts", "lab"),
    spent("S3", "2024-03-01", 20_000, "subcontracts", "lab"),
    Expense { ..spent("R", "2025-02-01", -10_000, "subcontracts", "lab"), reverses: "S1" },
  ]))[0]

  expect settlement.final.lines.map(line => line.base) == [15_000, 10_000]
  expect settlement.final.lines.map(line => line.rate.percent) == [48, 55]
  expect settlement.adjustment == 200
  expect not settlement.awaits_final_rates
}

test "a refund's charge has its own id and amount, and its expense's date" {
  var input = books_of([purchase(), refund()])
  input.provisional_rates[0].through = day("2023-12-31")  // So the refund's own date has no rate.
  settlement = finalize(input)[0]
  for statement in [settlement.provisional, settlement.final] {
    cost = statement.charges[1].cost
    expect cost.expense == "R" and cost.amount == -10_000 and cost.date == day("2023-03-01")
  }
}

test "an expense with no rate is named, and not its refund" {
  input = books_of([refund(), Expense { ..purchase(), date: day("2022-12-31") }])
  expect finalize(input) fails Mistake.no_rate("P", day("2022-12-31"))
}

fn problem_of(changed: Expense) -> RefundProblem? {
  var input = books_of([purchase(), changed])
  input.awards.push(Award { ..input.awards[0], id: "B" })
  _ = finalize(input) catch Mistake.bad_refund("R", _, problem) { return problem }
  none
}

test "a refund has to match the expense that it names" {
  expect problem_of(Expense { ..refund(), date: purchase().date }) == none
  expect problem_of(Expense { ..refund(), reverses: "Q" }) == :unknown_expense
  expect problem_of(Expense { ..refund(), reverses: "R" }) == :reverses_refund
  expect problem_of(Expense { ..refund(), amount: each(10_000, 0) }) == :not_negative
  expect problem_of(Expense { ..refund(), date: day("2023-02-28") }) == :too_early
  expect problem_of(Expense { ..refund(), category: "equipment" }) == :other_category
  expect problem_of(Expense { ..refund(), subcontract: "lab" }) == :other_subcontract
  expect problem_of(Expense { ..refund(), award: "B" }) == :other_award
  expect problem_of(Expense {
    ..refund(),
    amount: each(-10_000.01, overhead.Money.units(Int.min_value())),
  }) == :too_much
}

test "refunds can't add up to more than their expense, or reverse each other" {
  cent = Expense { ..refund(), id: "R2", amount: -0.01 }
  expect finalize(books_of([purchase(), refund(), cent])) fails Mistake.bad_refund(
    "R2",
    "P",
    :too_much,
  )
  expect finalize(books_of([
    purchase(),
    refund(),
    Expense { ..cent, reverses: "R" },
  ])) fails Mistake.bad_refund("R2", "R", :reverses_refund)
}

test "what has been refunded can't be moved" {
  expect finalize(partly_refunded([9000.01])) fails Mistake.bad_reclassification(
    "P",
    :moves_refunded_part,
  )
  expect finalize(partly_refunded([10_000])) fails Mistake.bad_reclassification(
    "P",
    :moves_refunded_part,
  )
  expect finalize(partly_refunded([6000, 3000.01])) fails Mistake.bad_reclassification(
    "P",
    :moves_refunded_part,
  )
}

test "an expense and its refunds can only be moved once" {
  again = Reclassification { ..to_equipment, amount: each(none, 0.01) }
  expect finalize(
    books_of([refund(), purchase()], [to_equipment, again])
  ) fails Mistake.moves_too_much("P")
}

test "a refund that names its expense can't be reclassified by itself" {
  change = Reclassification { expense: "R", category: "equipment", amount: each(none, -1, 1) }
  expect finalize(books_of([purchase(), refund()], [change])) fails Mistake.bad_reclassification(
    "R",
    :moves_refund("P"),
  )
}
