import time { Date }
import ./books { Award, Books, Expense, Invoice, Month, Name, Reclassification, Rules }
import ./money { Limit, Money, Percent }
import ./overhead
import ./rates { Rate }

pub fn day(text: Str) -> Date { Date.read(text) else panic("a test's date is valid") }

// A rate for the activity "research". If `through` is empty, it has no end.
pub fn research(from: Str, through: Str, percent: Percent) -> Rate {
  Rate {
    activity: "research",
    from: day(from),
    through: if through.is_empty() { none } else { day(through) },
    percent,
  }
}

pub fn spent(
  id: Str,
  date: Str,
  amount: Money,
  category: Str,
  subcontract: Str? = none,
) -> Expense {
  Expense { id, award: "A", date: day(date), amount, category, subcontract }
}

// Award A was billed at 50%, and its final rates are 48% for 2023 and 55% for 2024.
pub fn books_of(expenses: [Expense], reclassifications: [Reclassification] = []) -> Books {
  Books {
    rules: Rules {
      categories: Map.of_pairs([
        ("supplies", :charged),
        ("equipment", :excluded),
        ("subcontracts", :subcontract),
      ]),
      first_portion: 25_000,
    },
    provisional_rates: [research("2023-01-01", "", 50)],
    final_rates: [
      research("2023-01-01", "2023-12-31", 48),
      research("2024-01-01", "2024-12-31", 55),
    ],
    awards: [
      Award {
        id: "A",
        ceiling: 500_000,
        rate: :activity("research"),
        subcontracts: Set<Name>.of(["lab"]),
      },
    ],
    expenses,
    reclassifications,
  }
}

// Enters more invoices for an award. Each bill is a fiscal year and an amount.
pub fn with_invoices(take input: Books, bills: [(Int, Money)], award: Str = "A") -> Books {
  edit invoices = input.invoices else panic("the books have invoices")
  for (fiscal_year, amount) in bills {
    invoices.push(Invoice { id: "I{invoices.size}", award, fiscal_year, amount })
  }

  input
}

pub fn invoiced(expenses: [Expense], bills: [(Int, Money)] = [], starts: Month = 1) -> Books {
  var input = Books { ..books_of(expenses), invoices: [] }
  input.rules.fiscal_year_starts = starts
  with_invoices(input, bills)
}

pub fn each_march(years: [Int], amount: Money) -> List<Expense> {
  years.map(year => spent("E{year}", "{year}-03-01", amount, "supplies"))
}

pub const locked_b = Award { id: "B", ceiling: 50_000, rate: :locked(10) }

pub fn spent_by_b(date: Str, amount: Money) -> Expense {
  Expense { ..spent("B {date}", date, amount, "supplies"), award: "B" }
}

// 2023 is final and due -2,000, and 2024 is final and due 5,000. 2025 is flagged, and due 30,000.
pub fn partly_final() -> Books {
  invoiced(each_march([2023, 2024, 2025], 100_000), [
    (2023, 150_000),
    (2024, 150_000),
    (2025, 120_000),
  ])
}

// 2024 is final and due 5,000, and 2025 is flagged. Each was invoiced 150,000.
pub fn near(ceiling: Limit) -> Books {
  var input = invoiced(each_march([2024, 2025], 100_000), [(2024, 150_000), (2025, 150_000)])
  input.awards[0].ceiling = ceiling
  input
}

// 2024 is final and due 5,000, and 80,000 was invoiced ahead for 2026.
pub fn invoiced_ahead() -> Books {
  invoiced(each_march([2024], 100_000), [(2024, 150_000), (2026, 80_000)])
}

// A has no expenses. B is locked, and was invoiced both before and after its only spending.
pub fn with_advances() -> Books {
  var input = invoiced([spent_by_b("2025-03-01", 20_000)], [(2023, 10_000)])
  input.awards.push(locked_b)
  with_invoices(input, [(2022, 700), (2026, 5000)], award: "B")
}

// The only expense was invoiced for 2024, and was given back in 2025.
pub fn all_refunded() -> Books {
  refund = Expense { ..spent("R", "2025-03-01", -10_000, "supplies"), reverses: "E2024" }
  invoiced(each_march([2024], 10_000) + [refund], [(2024, 15_500)])
}

pub fn base_and_adjustment(input: Books) -> List<Money> {
  settlement = overhead.finalize(input)[0]
  [settlement.final.base, settlement.adjustment]
}

// Returns the message that the books are refused with, or "none".
pub fn refusal(input: Books) -> Text {
  _ = overhead.finalize(input) catch e { return "{e}" }
  "none"
}
