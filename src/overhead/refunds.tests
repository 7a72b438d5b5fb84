import ./books { Expense, Reclassification }
import ./helpers { base_and_adjustment, books_of, day, spent }
import ./overhead { finalize }

fn purchase() -> Expense { spent("P", "2023-03-01", 10_000, "supplies") }

fn refund() -> Expense {
  Expense { ..spent("R", "2024-03-01", -10_000, "supplies"), reverses: "P" }
}

const to_equipment = Reclassification { expense: "P", category: "equipment" }

test "a purchase that's refunded in a later year costs nothing" {
  input = books_of([purchase(), refund()])
  expect base_and_adjustment(input) == [0, 0]
  expect finalize(input)[0].final.billing.remaining == 500_000
}

test "a refunded purchase costs nothing when it's moved to equipment" {
  input = books_of([purchase(), refund()], [to_equipment])
  expect base_and_adjustment(input) == [0, 0]
  expect finalize(input)[0].final.billing.remaining == 500_000
}

test "a refund that names nothing keeps its own date and category" {
  expenses: List<Expense> = [purchase(), Expense { ..refund(), reverses: none }]
  expect base_and_adjustment(books_of(expenses)) == [0, -700]
  expect base_and_adjustment(books_of(expenses, [to_equipment])) == [-10_000, -5500]
}

// A tenth of the purchase is refunded, and the refund is listed first.
fn partly_refunded(moved: [overhead.Money]) -> books.Books {
  books_of(
    [Expense { ..refund(), amount: -1000 }, purchase()],
    moved.map(amount => Reclassification { ..to_equipment, amount }),
  )
}

test "moving an amount leaves the refunds as booked" {
  settlement = finalize(partly_refunded([6000]))[0]
  expect settlement.provisional.billing.overhead == 4500
  expect settlement.final.billing.overhead == 1440
  expect base_and_adjustment(partly_refunded([6000])) == [3000, -3060]
  expect base_and_adjustment(partly_refunded([9000])) == [0, -4500]
}

test "a subcontract's refund frees its first portion from its expense's date" {
  settlement = finalize(books_of([
    spent("S1", "2023-03-01", 25_000, "subcontracts", "lab"),
    spent("S3", "2024-03-01", 20_000, "subcontracts", "lab"),
    Expense { ..spent("R", "2025-02-01", -10_000, "subcontracts", "lab"), reverses: "S1" },
  ]))[0]

  expect settlement.final.lines.map(line => line.base) == [15_000, 10_000]
  expect settlement.final.lines.map(line => line.rate.percent) == [48, 55]
  expect settlement.adjustment == 200
  expect not settlement.awaits_final_rates
}

test "a refund's charge has its own id and amount, and its expense's date" {
  var input = books_of([purchase(), refund()])
  input.provisional_rates[0].through = day("2023-12-31")  // So the refund's own date has no rate.
  settlement = finalize(input)[0]
  for statement in [settlement.provisional, settlement.final] {
    cost = statement.charges[1].cost
    expect cost.expense == "R" and cost.amount == -10_000 and cost.date == day("2023-03-01")
  }
}
