import ./books { Award, Books, Mistake, Reclassification }
import ./helpers {
  books_of, each_march, invoiced, near, partly_final, research, spent, with_invoices,
}
import ./overhead
import ./worlds { Day, Entry, Invoicing, World, busy }

fn account_of(input: Books) -> Account {
  overhead.finalize(input)[0].account else panic("books with invoices have accounts")
}

test "books without invoices have no accounts" {
  expect overhead.finalize(books_of(each_march([2023], 100)))[0].account is none
}

// 2023's credit has been entered, after the later years' invoices.
fn credited() -> Books { with_invoices(partly_final(), [(2023, -2000)]) }

test "each year is due what's billable for it, less its invoices" {
  found = account_of(credited())
  expect found.years.map(row => (row.year, row.billable, row.adjustment, row.due))
    == [(2023, 148_000, -2000, 0), (2024, 155_000, 5000, 5000), (2025, 150_000, 0, 30_000)]
  expect found.years.map(row => row.awaits_final_rates) == [false, false, true]
  expect (found.invoiced, found.due) == (418_000, 35_000)
}

test "invoicing what's due clears it, and leaves the adjustment and the budget alone" {
  cleared = with_invoices(credited(), [(2024, 5000), (2025, 30_000)])
  expect account_of(cleared).years.map(row => row.due) == [0, 0, 0]
  expect account_of(cleared).due == 0
  for input in [credited(), cleared] {
    settlement = overhead.finalize(input)[0]
    expect (settlement.adjustment, settlement.final.billing.remaining) == (3000, 47_000)
  }
}

test "the earliest years use up the ceiling" {
  found = account_of(near(300_000))
  expect found.years.map(row => (row.overhead, row.absorbed, row.billable, row.adjustment, row.due))
    == [(55_000, 0, 155_000, 5000, 5000), (50_000, 5000, 145_000, -5000, -5000)]
  expect found.due == 0 and not found.over_ceiling
}

test "an award that's invoiced beyond its ceiling is settled, and marked" {
  found = account_of(with_invoices(near(300_000), [(2025, 0.01)]))
  expect found.due == -0.01 and found.over_ceiling
}

test "a fiscal year is named for the calendar year in which it ends" {
  dates = ["2023-06-30", "2023-07-01", "2024-06-30", "2024-07-01"]
  expenses = dates.map(date => spent(date, date, 10_000, "supplies"))
  years = account_of(invoiced(expenses, starts: 7)).years
  expect years.map(row => (row.year, row.billable, row.due))
    == [(2023, 14_800, 14_800), (2024, 30_300, 30_300), (2025, 15_500, 15_500)]
  expect not years.any(row => row.awaits_final_rates)
}

test "a rate period that spans two years is rounded once" {
  var input = invoiced(each_march([2023, 2024], 100.05))
  input.awards[0].rate = :locked(10)
  expect account_of(input).years.map(row => (row.overhead, row.billable))
    == [(10.01, 110.06), (10.00, 110.05)]
}

test "a period is rounded once, even if a year with a final rate cuts it in two" {
  var input = invoiced(each_march([2023, 2024, 2025], 0.01))
  input.final_rates = [research("2024-01-01", "2024-12-31", 55)]
  expect account_of(input).years.map(row => (row.overhead, row.awaits_final_rates))
    == [(0.01, true), (0.01, false), (0, true)]
}

test "a refund counts in the year of the expense that it names, and otherwise in its own" {
  var input = invoiced([
    spent("S1", "2023-03-01", 25_000, "subcontracts", "lab"),
    spent("S3", "2024-03-01", 20_000, "subcontracts", "lab"),
    spent("R", "2025-02-01", -10_000, "subcontracts", "lab"),
  ])

  years = account_of(input).years
  expect years.map(row => (row.year, row.direct, row.overhead))
    == [(2023, 25_000, 12_000), (2024, 20_000, 0), (2025, -10_000, 0)]
  expect years[2].awaits_final_rates and years[2].due == -10_000

  input.expenses[2].reverses = "S1"
  expect account_of(input).years.map(row => (row.year, row.direct, row.overhead))
    == [(2023, 15_000, 7200), (2024, 20_000, 5500)]
}

test "a later refund takes back what an earlier year absorbed" {
  var input = invoiced(each_march([2023], 1000) + each_march([2024], -500))
  input.awards[0].ceiling = 900
  expect account_of(input).years.map(row => (row.absorbed, row.billable))
    == [(580, 900), (-580, -195)]
}

test "a locked award has an account, with a row for a year that was only invoiced" {
  var input = invoiced([spent("E", "2024-05-01", 20_000, "supplies")], [(2022, 700)])
  input.awards[0] = Award { id: "A", ceiling: 50_000, rate: :locked(10) }
  input.reclassifications = [Reclassification { expense: "E", amount: 5000, category: "equipment" }]
  expect account_of(input).years.map(row => (row.year, row.billable, row.adjustment, row.due))
    == [(2022, 0, 0, -700), (2024, 21_500, -500, 21_500)]
}

test "an advance keeps its row and its due, and has no expenses" {
  expect account_of(helpers.invoiced_ahead()).years
      .map(row => (row.year, row.due, row.awaits_final_rates, row.has_expenses))
    == [(2024, 5000, false, true), (2026, -80_000, false, false)]
}

test "an award with no expenses and no invoices has no years" {
  expect account_of(invoiced([])) == Account { invoiced: 0, due: 0, over_ceiling: false, years: [] }
}

test "an invoice can name any year" {
  bills: List<(Int, Money)> = [(Int.max_value(), 1), (Int.min_value(), 2), (0, 0)]
  expect account_of(invoiced(each_march([9999], 100), bills, starts: 2)).years
      .map(row => (row.year, row.due))
    == [(Int.min_value(), -2), (0, 0), (10_000, 150), (Int.max_value(), -1)]
}

test "invoices that are too large to add up are refused" {
  largest = Money.units(Int.max_value())
  expenses = each_march([2023], 100)
  expect account_of(invoiced(expenses, [(2023, largest)])).due == 148 - largest
  expect account_of(invoiced(expenses, [
    (2023, largest),
    (each(2023, 2024), 0.01),
  ])) fails Mistake.too_large("A")
  expect account_of(invoiced(expenses, [(2023, -largest)])) fails Mistake.too_large("A")
}

test "once each year's due is invoiced, the sponsor has been billed just the final bill" (
  world: World,
  entries: [Entry; 12],
  invoicing: Invoicing,
) {
  var input = busy(world, entries, invoicing).books()
  var invoices = input.invoices else panic("the world has invoices")
  for row in account_of(input).years {
    invoices.push(Invoice { id: "{row.year}", award: "A0", amount: row.due, fiscal_year: row.year })
  }

  input.invoices = invoices
  found = account_of(input)
  expect found.years.all(row => row.due == 0) and found.due == 0 and not found.over_ceiling
  total = invoices.filter(invoice => invoice.award == "A0").sum(invoice => invoice.amount)
  expect total == overhead.finalize(input)[0].final.billing.billed
  expect total <= input.awards[0].ceiling
}

test "an award's years add up to its own figures" (
  world: World,
  entries: [Entry; 12],
  invoicing: Invoicing,
) {
  input = busy(world, entries, invoicing).books()
  settlement = overhead.finalize(input)[0]
  bill = settlement.final.billing
  years = account_of(input).years
  expect years.sum(row => row.direct) == bill.direct
  expect years.sum(row => row.overhead) == bill.overhead
  expect years.sum(row => row.absorbed) == bill.absorbed_overhead + bill.absorbed_direct
  expect years.sum(row => row.billable) == bill.billed
  expect years.sum(row => row.adjustment) == settlement.adjustment
}

test "later spending changes no earlier year" (
  world: World,
  entries: [Entry; 12],
  invoicing: Invoicing,
  day: Day,
) {
  year = invoicing.year_of(worlds.date(day))
  whole = busy(world, entries, invoicing)
  expect account_of(whole.books()).years.filter(row => row.year <= year)
    == account_of(whole.through(year, invoicing).books()).years.filter(row => row.year <= year)
}

test "invoices change nothing outside the account" (world: World, invoicing: Invoicing) {
  expect overhead.finalize(World { ..world, invoicing }.books())
      .map(settlement => overhead.Settlement { ..settlement, account: none })
    == overhead.finalize(World { ..world, invoicing: none }.books())
}
